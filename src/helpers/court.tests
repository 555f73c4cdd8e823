// The people and the case that most scenes start from.
import calls { Edit, ExportCall, Seen }
import server/scenarios { TestClient, wait }
import ../../share/findings { Amount, Answer }
import ../../share/setup { Count, Needs, Question, Setup }
import ../../share/vote { Round }
import ../ballots { Sheet }
import ../cases { CaseFile }
import ../drafts
import ../voting
import ./users { invited }

pub type Court { pub clerk: TestClient, pub judges: List<TestClient>, pub judge_ids: List<Text> }

// Ann is the clerk.
pub fn court(judge_names: [Str] = ["Bo", "Cy", "Di"]) -> Court {
  judges = judge_names.map(name => invited(name))
  Court {
    clerk: invited("Ann", :clerk).0,
    judges: judges.map(judge => judge.0),
    judge_ids: judges.map(judge => judge.1),
  }
}

pub fn ferry_case(panel: List<Text>, needs: Needs = :all_of, governs: Count = :by_judge) -> Setup {
  Setup {
    title: "Marsh v. Tern",
    facts: "The ferry never came.",
    questions: [Question { id: 1, text: "A contract?" }, Question { id: 2, text: "A breach?" }],
    needs,
    panel,
    governs,
  }
}

// Returns the id of a draft that seats all of the judges.
pub fn Court.draft(self, needs: Needs = :all_of, governs: Count = :by_judge) -> Text {
  @clerk.send(Server.drafts.create(ferry_case(@judge_ids, needs, governs)))
}

// Returns the id of a case that takes votes for a day.
pub fn Court.open(self, needs: Needs = :all_of, governs: Count = :by_judge) -> Text {
  id = @draft(needs, governs)
  @open_draft(id)
  id
}

pub fn Court.open_draft(self, id: Str) {
  @clerk.send(Server.drafts.open(id, Seen.of(@file(id).setup), Clock.now() + 24h))
}

// The case as its clerk sees it.
pub fn Court.file(self, id: Str) -> CaseFile { @clerk.send(Server.cases.file(id)) }

pub fn Court.closing(self, id: Str) -> ExportCall<()> {
  file = @file(id)
  Server.voting.close(id, Seen.of(file.latest.seats), round: file.latest.round)
}

pub fn Court.close(self, id: Str) { @clerk.send(@closing(id)) }

pub fn Court.closing_time(self, id: Str) -> Moment {
  :open(closes_at) = @file(id).latest.stage else panic("it's open")
  closes_at
}

// Lets a case close by itself, which is the only way that it closes with a vote missing.
pub fn Court.wait_out(self, id: Str) { wait(@closing_time(id) - Clock.now() + 5s) }

// Reads a vote such as "yn", which is yes to the first question and no to the second. Any other
// letter leaves its question blank.
pub fn sheet(letters: Str, amount: Amount? = none, note: Str = "") -> Sheet {
  answers: List<Answer?> = letters.bytes.map(letter => match letter {
    'y' => some(Answer.yes)
    'n' => some(Answer.no)
    else => none
  })

  Sheet { answers, amount, note }
}

// A vote from a blank form.
pub fn casting(id: Str, vote: Sheet, round: Round = 1) -> ExportCall<Sheet> {
  Server.ballots.cast(id, Edit.of(sheet("--"), vote), round: round)
}

// Each of the first judges casts one of these votes.
pub fn Court.vote(self, id: Str, votes: [Sheet], round: Round = 1) {
  for at, vote in votes { _ = @judges[at].send(casting(id, vote, round)) }
}

// If the appeal needs both questions, both counts allow it, Di dissents and the award is 500.
pub fn usual_votes() -> List<Sheet> { [sheet("yy", 900), sheet("yy", 500), sheet("yn")] }

// If the appeal needs both questions, each of them carries, and most judges would dismiss it.
pub fn split() -> List<Sheet> { [sheet("yy", 900), sheet("yn"), sheet("ny")] }

// Returns the id of a case whose first vote has closed on the split.
pub fn Court.divided(self) -> Text {
  id = @open()
  @vote(id, split())
  @close(id)
  id
}

pub fn reopening(id: Str) -> ExportCall<()> { Server.voting.open_second(id, Clock.now() + 24h) }

pub fn Court.open_second(self, id: Str) { @clerk.send(reopening(id)) }

// For a scene in two_worlds, which can't make up these calls by itself.
pub fn try_to_open(id: Str, outsiders: [TestClient]) {
  opening = Server.drafts.open(id, Seen.of(ferry_case([])), Clock.now() + 24h)
  for outsider in outsiders {
    expect outsider.send(opening) fails _
    expect outsider.send(reopening(id)) fails _
  }
}
