// Putting it on a vote that one of its judges couldn't sign in while it was open.
import server/backend { Tx }
import server/rules
import ../share/vote { Round }
import ./case { Case }
import ./record
import ./state { State, database }

// Call this in the change that locks the judge out. It returns nothing and can't fail, so it tells
// the admin nothing about the judge's cases.
pub fn note(edit db: State, judge_id: Str, now: Moment) fails nothing {
  claim record.adds_lockout(old db, db, judge_id, now)
  claim identical(db, State { ..old db, lockouts: db.lockouts })

  ids = db.cases.all_with_key(it => it.person, judge_id).keys()
  for done, id in ids {
    invariant every case_id: Text {
      every round: Round {
        every other_id: Text {
          record.was_locked_out(db, case_id, round, other_id)
            == (record.was_locked_out(old db, case_id, round, other_id)
              or (other_id == judge_id
                and ids[..done].has(case_id)
                and record.may_vote(old db, case_id, round, judge_id, now)))
        }
      }
    }

    note_on(edit db, id, 1, judge_id, now)
    note_on(edit db, id, 2, judge_id, now)
  }
}

fn note_on(edit db: State, id: Str, round: Round, judge_id: Str, now: Moment) {
  if db.may_vote(id, round, judge_id, now) and not db.lockouts.has((id, round, judge_id)) {
    db.lockouts.insert((id, round, judge_id), now)
  }
}

// Call this in the change that opens a case's second vote.
pub fn note_on_second_vote(edit db: State, tx: Tx, id: Str, panel: [Text]) fails nothing {
  for judge_id in panel {
    if is_locked_out(tx, judge_id) { note_on(edit db, id, 2, judge_id, tx.now) }
  }
}

// A withdrawn invitation leaves a name with no account.
fn is_locked_out(tx: Tx, person_id: Str) -> Bool { tx.members.get(person_id)?.disabled != false }

// Earlier releases noted no lockouts, so a start notes those that are still in force.
pub fn note_those_in_force() {
  database.change(rules.no_caller(), (db, tx) => {
    for person_id in db.names.all().keys() {
      if is_locked_out(tx, person_id) { note(edit db, person_id, tx.now) }
    }
  })
}

pub fn on_vote(db: State, id: Str, round: Round, saved: Case) -> List<Text> {
  saved.setup.panel.filter(judge_id => db.lockouts.has((id, round, judge_id)))
}
