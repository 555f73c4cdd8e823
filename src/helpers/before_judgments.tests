// What was saved by the release before there were judgments, when a case had just one vote.
import server/private_rows { Private }
import server/saved_state
import server/store
import ../../share/findings { Findings }
import ../../share/setup { Currency, Needs, Question }
import ../case { Stage }
import ./court { Court, ferry_case }
import ./upgrade { upgraded_court }

data OldSetup {
  title: Text,
  facts: Text,
  questions: List<Question>,
  needs: Needs,
  currency: Currency,
  panel: List<Text>,
}

data OldCase { clerk_id: Text, setup: OldSetup, created_at: Moment, stage: Stage }

data OldBallot { vote: Findings, note: Text }

type OldState {
  names: store.Table<Text, Text> = store.Table(),
  cases: store.Table<Text, OldCase> = store.Table(),
  ballots: store.Table<(Text, Text), Private<OldBallot>> = store.Table(),
  recusals: store.Table<(Text, Text), Moment> = store.Table(),
  lockouts: store.Table<(Text, Text), Moment> = store.Table(),
}

OldState is store.Tables

OldState is saved_state.Stored {
  keeps_members = true
  keeps_jobs = true

  fn rules(_before: OldState, _after: OldState, edit _tx: saved_state.Tx) {}
}

// Restarts the server on the cases "draft", "open" and "closed". Ed has stepped aside from the last
// two, and Cy was locked out of the closed one.
pub fn court_from_before_judgments() -> Court {
  judges: [Str] = ["Bo", "Cy", "Di", "Ed"]
  upgraded_court(saved_state.Database<OldState>.new(), judges, (db, tx, panel, clerk_id) => {
    for at, judge_id in panel { db.names.insert(judge_id, judges[at]) }
    db.names.insert(clerk_id, "Ann")
    add_cases(edit db, panel, clerk_id, tx.now)
  })
}

fn add_cases(edit db: OldState, panel: [Text], clerk_id: Str, now: Moment) {
  cases: List<(Text, Needs, Stage)> = [
    ("draft", :all_of, :draft),
    ("open", :all_of, :open(now + 24h)),
    ("closed", :any_of, :closed(now)),
  ]

  for (id, needs, stage) in cases {
    questions = ferry_case(panel).questions
    setup = OldSetup { title: id, facts: "", questions, needs, currency: :usd, panel }
    db.cases.insert(id, OldCase { clerk_id, setup, created_at: now, stage })
    if stage is not :draft { db.recusals.insert((id, panel[3]), now) }
  }

  db.lockouts.insert(("closed", panel[1]), now)
  for at, vote in [
    Findings { answers: [:yes, :no], amount: 900 },
    Findings { answers: [:no, :yes], amount: 500 },
    Findings { answers: [:no, :no] },
  ] {
    db.ballots.insert(("closed", panel[at]), Private(panel[at], OldBallot { vote, note: "" }))
  }
}
