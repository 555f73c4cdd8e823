// Putting it on a vote that one of its judges couldn't sign in while it was open.
import server/backend { Tx }
import server/rules
import server/store
import ../share/vote { Round }
import ./case { Case, SeatKey }
import ./record
import ./state { State, database }

// Call this in the change that locks the judge out. It returns nothing and can't fail, so it tells
// the admin nothing about the judge's cases.
pub fn note(edit db: State, judge_id: Str, now: Moment) fails nothing {
  claim record.adds_lockout(old db, db, judge_id, now)
  claim only_adds_marks(old db, db, now)
  claim identical(db, State { ..old db, lockouts: db.lockouts })

  ids = db.cases.all_with_key(it => it.person, judge_id).keys()
  for done, id in ids {
    invariant only_adds_marks(old db, db, now)
    invariant every case_id: Text {
      every round: Round {
        every other_id: Text {
          record.was_locked_out(db, case_id, round, other_id)
            == (record.was_locked_out(old db, case_id, round, other_id)
              or (other_id == judge_id
                and ids[..done].has(case_id)
                and record.may_vote(old db, case_id, round, judge_id, now)))
        }
      }
    }

    note_on(edit db, id, 1, judge_id, now)
    note_on(edit db, id, 2, judge_id, now)
  }
}

fn note_on(edit db: State, id: Str, round: Round, judge_id: Str, now: Moment) {
  if db.may_vote(id, round, judge_id, now) and not db.lockouts.has((id, round, judge_id)) {
    db.lockouts.insert((id, round, judge_id), now)
  }
}

// Whether any marks that differ are new ones, on judges who could have voted.
spec fn only_adds_marks(before: State, after: State, now: Moment) -> Bool {
  every key: SeatKey {
    after.lockouts.row(key) == before.lockouts.row(key)
      or (before.lockouts.row(key) is none and before.may_vote(key.0, key.1, key.2, now))
  }
}

// Call this in the change that opens a case's second vote.
pub fn note_on_second_vote(edit db: State, tx: Tx, id: Str, panel: [Text]) fails nothing {
  judges = kept_from_second_vote(db, tx, id, panel)
  mark_second_vote(edit db.lockouts, id, judges, tx.now)
}

pub fn kept_from_second_vote(db: State, tx: Tx, id: Str, panel: [Text]) -> List<Text> {
  panel.filter(judge_id => is_locked_out(tx, judge_id) and not db.is_aside(id, 2, judge_id))
}

// For the proofs about leaks: two states mark the same judges if the same ones have stepped aside.
pub proof fn keeps_out_alike(first: State, second: State, tx: Tx, id: Str, panel: [Text]) {
  require every judge_id: Text {
    first.is_aside(id, 2, judge_id) == second.is_aside(id, 2, judge_id)
  }

  claim identical(
    kept_from_second_vote(first, tx, id, panel),
    kept_from_second_vote(second, tx, id, panel),
  )

  filter_same(
    panel,
    judge_id => is_locked_out(tx, judge_id) and not first.is_aside(id, 2, judge_id),
    judge_id => is_locked_out(tx, judge_id) and not second.is_aside(id, 2, judge_id),
  )
}

fn mark_second_vote(
  edit marks: store.Table<SeatKey, Moment>,
  id: Str,
  judges: [Text],
  now: Moment,
) {
  claim has_marked(old marks, marks, id, judges, now)

  for done, judge_id in judges {
    invariant has_marked(old marks, marks, id, judges[..done], now)

    if not marks.has((id, 2, judge_id)) { marks.insert((id, 2, judge_id), now) }
  }
}

spec fn has_marked(
  before: store.Table<SeatKey, Moment>,
  after: store.Table<SeatKey, Moment>,
  id: Str,
  judges: [Text],
  now: Moment,
) -> Bool {
  every key: SeatKey {
    is_new = key.0 == id and key.1 == 2 and judges.has(key.2) and before.row(key) is none
    after.row(key) == if is_new { some(now) } else { before.row(key) }
  }
}

// A withdrawn invitation leaves a name with no account.
fn is_locked_out(tx: Tx, person_id: Str) -> Bool { tx.members.get(person_id)?.disabled != false }

// Earlier releases noted no lockouts, so a start notes those that are still in force.
pub fn note_those_in_force() {
  database.change(rules.no_caller(), (db, tx) => {
    spec before = db
    for person_id in db.names.all().keys() {
      invariant only_adds_marks(before, db, tx.now)

      if is_locked_out(tx, person_id) { note(edit db, person_id, tx.now) }
    }
  })
}

pub fn on_vote(db: State, id: Str, round: Round, saved: Case) -> List<Text> {
  saved.setup.panel.filter(judge_id => db.lockouts.has((id, round, judge_id)))
}
