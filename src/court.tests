// The people and the case that most scenes start from.
import calls { Seen }
import server/scenarios { TestClient }
import ../share/setup { Needs, Question, Setup }
import ./people { invited }
import ./cases { CaseFile }
import ./drafts

pub type Court { pub clerk: TestClient, pub judges: List<TestClient>, pub judge_ids: List<Text> }

// Ann is the clerk.
pub fn court(judge_names: [Str] = ["Bo", "Cy", "Di"]) -> Court {
  judges = judge_names.map(name => invited(name))
  Court {
    clerk: invited("Ann", :clerk).0,
    judges: judges.map(judge => judge.0),
    judge_ids: judges.map(judge => judge.1),
  }
}

pub fn ferry_case(panel: List<Text>, needs: Needs = :all_of) -> Setup {
  Setup {
    title: "Marsh v. Tern",
    facts: "The ferry never came.",
    questions: [Question { id: 1, text: "A contract?" }, Question { id: 2, text: "A breach?" }],
    needs,
    panel,
  }
}

// Returns the id of a draft that seats all of the judges.
pub fn Court.draft(self, needs: Needs = :all_of) -> Text {
  @clerk.send(Server.drafts.create(ferry_case(@judge_ids, needs)))
}

// Returns the id of a case that takes votes for a day.
pub fn Court.open(self, needs: Needs = :all_of) -> Text {
  id = @draft(needs)
  @clerk.send(Server.drafts.open(id, Seen.of(@file(id).setup), Clock.now() + 24h))
  id
}

// The case as its clerk sees it.
pub fn Court.file(self, id: Str) -> CaseFile { @clerk.send(Server.cases.file(id)) }
