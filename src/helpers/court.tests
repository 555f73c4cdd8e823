// The people and the case that most scenes start from.
import calls { Edit, ExportCall, Seen }
import server/scenarios { TestClient, wait }
import ../../share/findings { Amount, Answer }
import ../../share/setup { Count, Needs, Question, Setup }
import ../../share/vote { Round }
import ../ballots { Sheet }
import ../cases { CaseFile }
import ../drafts
import ../voting
import ./users { invited }

pub type Court { pub clerk: TestClient, pub judges: List<TestClient>, pub judge_ids: List<Text> }

// Ann is the clerk.
pub fn court(judge_names: [Str] = ["Bo", "Cy", "Di"]) -> Court {
  judges = judge_names.map(name => invited(name))
  Court {
    clerk: invited("Ann", :clerk).0,
    judges: judges.map(judge => judge.0),
    judge_ids: judges.map(judge => judge.1),
  }
}

pub fn ferry_case(panel: List<Text>, needs: Needs = :all_of, governs: Count = :by_judge) -> Setup {
  Setup {
    title: "Marsh v. Tern",
    facts: "The ferry never came.",
    questions: [Question { id: 1, text: "A contract?" }, Question { id: 2, text: "A breach?" }],
    needs,
    panel,
    governs,
  }
}

// Returns the id of a draft that seats all of the judges.
pub fn Court.draft(self, needs: Needs = :all_of, governs: Count = :by_judge) -> Text {
  @clerk.send(Server.drafts.create(ferry_case(@judge_ids, needs, governs)))
}

// Returns the id of a case that takes ballots for a day.
pub fn Court.open(self, needs: Needs = :all_of, governs: Count = :by_judge) -> Text {
  @open_case(ferry_case(@judge_ids, needs, governs))
}

// The same for a case with any questions.
pub fn Court.open_case(self, setup: Setup) -> Text {
  id = @clerk.send(Server.drafts.create(setup))
  @open_draft(id)
  id
}

pub fn Court.open_draft(self, id: Str) {
  @clerk.send(Server.drafts.open(id, Seen.of(@file(id).setup), Clock.now() + 24h))
}

// The case as its clerk sees it.
pub fn Court.file(self, id: Str) -> CaseFile { @clerk.send(Server.cases.file(id)) }

pub fn Court.closing(self, id: Str) -> ExportCall<()> {
  file = @file(id)
  Server.voting.close(id, Seen.of(file.latest.seats), round: file.latest.round)
}

pub fn Court.close(self, id: Str) { @clerk.send(@closing(id)) }

pub fn Court.closing_time(self, id: Str) -> Moment {
  :open(closes_at) = @file(id).latest.stage else panic("it's open")
  closes_at
}

// Lets a vote close by itself, which is the only way that it closes with a ballot missing.
pub fn Court.wait_out(self, id: Str) { wait(@closing_time(id) - Clock.now() + 5s) }

pub type Ending = by_clerk | on_time | withdrawn | no_quorum

// Ends the vote that's open. For no quorum, all but the first judge step aside.
pub fn Court.end(self, id: Str, ending: Ending) {
  round = @file(id).latest.round
  if ending is :no_quorum {
    for judge in @judges[1..] {
      judge.send(Server.ballots.step_aside(id, is_warned: true, round: round))
    }
  }

  match ending {
    :by_clerk | :no_quorum => @close(id)
    :on_time => @wait_out(id)
    :withdrawn => @clerk.send(Server.voting.withdraw(id, round: round))
  }
}

// Reads a ballot such as "yn", which is yes to the first question and no to the second. Any other
// letter leaves its question blank.
pub fn sheet(letters: Str, amount: Amount? = none, note: Str = "") -> Sheet {
  answers: List<Answer?> = letters.bytes.map(letter => match letter {
    'y' => some(Answer.yes)
    'n' => some(Answer.no)
    else => none
  })

  Sheet { answers, amount, note }
}

// A ballot from a blank form, which has a place for each of its answers.
pub fn casting(id: Str, ballot: Sheet, round: Round = 1) -> ExportCall<Sheet> {
  blank = Sheet { answers: ballot.answers.map(_ => none) }
  Server.ballots.cast(id, Edit.of(blank, ballot), round: round)
}

// Each of the first judges casts one of these ballots.
pub fn Court.vote(self, id: Str, ballots: [Sheet], round: Round = 1) {
  for at, ballot in ballots { _ = @judges[at].send(casting(id, ballot, round)) }
}

// If the appeal needs both questions, both counts allow it, Di dissents and the award is 500.
pub fn usual_votes() -> List<Sheet> { [sheet("yy", 900), sheet("yy", 500), sheet("yn")] }

// If the appeal needs both questions, each of them carries, and most judges would dismiss it.
pub fn split() -> List<Sheet> { [sheet("yy", 900), sheet("yn"), sheet("ny")] }

// Returns the id of a case whose first vote has closed on the split.
pub fn Court.divided(self) -> Text {
  id = @open()
  @vote(id, split())
  @close(id)
  id
}

pub fn reopening(id: Str) -> ExportCall<()> { Server.voting.open_second(id, Clock.now() + 24h) }

pub fn Court.open_second(self, id: Str) { @clerk.send(reopening(id)) }

// For a scene in two_worlds, which can't make up these calls by itself.
pub fn try_to_open(id: Str, outsiders: [TestClient]) {
  opening = Server.drafts.open(id, Seen.of(ferry_case([])), Clock.now() + 24h)
  for outsider in outsiders {
    expect outsider.send(opening) fails _
    expect outsider.send(reopening(id)) fails _
  }
}
