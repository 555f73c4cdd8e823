// What was saved by the release before there were seated names, or any limit on a name's
// characters.
import server/members
import server/password_reset
import server/private_rows { Private }
import server/saved_state
import server/store
import ../../share/findings { Findings }
import ../../share/vote { Round }
import ../ballots { Sheet }
import ../case { Case, Cases, SeatKey }
import ./court { Court, ferry_case, sheet, split, usual_votes }
import ./upgrade { upgraded_court }

data OldBallot { vote: Findings, note: Text }

type OldState {
  names: store.Table<Text, Text> = store.Table(),
  cases: Cases = store.Table(),
  ballots: store.Table<SeatKey, Private<OldBallot>> = store.Table(),
  recusals: store.Table<SeatKey, Moment> = store.Table(),
  lockouts: store.Table<SeatKey, Moment> = store.Table(),
  former_names: store.Table<SeatKey, Text> = store.Table(),
}

OldState is store.Tables {
  ballots as store.key_version(2, by: in_first_vote)
  recusals as store.key_version(2, by: in_first_vote)
  lockouts as store.key_version(2, by: in_first_vote)
}

fn in_first_vote(old: (Text, Text)) -> SeatKey? { (old.0, 1, old.1) }

OldState is saved_state.Stored {
  keeps_members = true
  keeps_jobs = true

  fn rules(_before: OldState, _after: OldState, edit _tx: saved_state.Tx) {}
}

const old_database = saved_state.Database<OldState>.new()

// Restarts the server on four cases, where Bo, Cy, Di and Ann now have these names. Di was called
// "Bo" as the first vote ended in "disguised", which gave judgment, and in "divided", which didn't.
// Cy changed her mind in the second vote of "twice". Nobody has voted in "open". Ed has only been
// invited, under the same name as Cy.
pub fn court_from_before_seated_names(names: [Str] = ["Bo", "Cy", "Di", "Ann"]) -> Court {
  upgraded_court(old_database, ["Bo", "Cy", "Di"], (db, tx, panel, clerk_id) => {
    for at, judge_id in panel { db.names.insert(judge_id, names[at]) }
    db.names.insert(clerk_id, names[3])
    ed = password_reset.invite(edit tx, "ed@example.com", members.allowed_by_app(), old_database)
    db.names.insert(ed.id, names[1])
    add_cases(edit db, panel, clerk_id, tx.now)
  })
}

fn add_cases(edit db: OldState, panel: [Text], clerk_id: Str, now: Moment) {
  setup = ferry_case(panel)
  closed = Case { clerk_id, setup, created_at: now, stage: :closed(now), gives_judgment: true }
  db.cases.insert("open", Case { ..closed, stage: :open(now + 24h) })
  db.cases.insert("twice", Case { ..closed, first_closed_at: now })
  for id in ["disguised", "divided"] {
    db.cases.insert(id, closed)
    db.former_names.insert((id, 1, panel[2]), "Bo")
  }

  votes: List<(Text, Round, List<Sheet>)> = [
    ("disguised", 1, usual_votes()),
    ("divided", 1, split()),
    ("twice", 1, split()),
    ("twice", 2, [sheet("yy", 900), sheet("yy", 1250, "On reflection."), sheet("ny")]),
  ]

  for (id, round, sheets) in votes {
    for at, given in sheets {
      vote = Findings { answers: given.answers.filter_map(it => it), amount: given.amount else 0 }
      ballot = OldBallot { vote, note: given.note }
      db.ballots.insert((id, round, panel[at]), Private(panel[at], ballot))
    }
  }
}
