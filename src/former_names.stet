// The names on votes that have ended. A case only holds its people's ids, so someone who changes
// their name leaves the old one on each such vote. A judge also leaves it on each vote that has yet
// to end, as the name that they were seated under. Nothing is saved for anyone else, so in a case
// that an earlier release opened, a judge is seated under the name that they had at the upgrade.
import server/store
import ../share/names { JudgeName }
import ../share/vote { Round }
import ./account { UserName }
import ./case { Case, Cases, SeatKey }
import ./state { State }

type FormerNames = store.Table<SeatKey, UserName>

// Call this with the name that the person is giving up. It's given just these two tables, so no
// ballot makes a difference to it.
pub fn keep(edit kept: FormerNames, cases: Cases, person_id: Str, name: UserName) fails nothing {
  claim every key: SeatKey {
    is_theirs = key.2 == person_id and cases.row(key.0)?.is_shown_to(person_id) == true
    kept.row(key)
      == if is_theirs and is_due(old kept, cases, key) { some(name) } else { (old kept).row(key) }
  }

  ids = cases.all_with_key(it => it.person, person_id).keys()
  for done, id in ids {
    invariant every key: SeatKey {
      is_done = key.2 == person_id and ids[..done].has(key.0)
      kept.row(key)
        == if is_done and is_due(old kept, cases, key) { some(name) } else { (old kept).row(key) }
    }

    saved = cases.get(id) else panic("a case that's indexed is there")
    if saved.has_ended(1) and not kept.has((id, 1, person_id)) {
      kept.insert((id, 1, person_id), name)
    }

    if saved.has_ended(2) and not kept.has((id, 2, person_id)) {
      kept.insert((id, 2, person_id), name)
    }
  }
}

spec fn is_due(kept: FormerNames, cases: Cases, key: SeatKey) -> Bool {
  kept.row(key) is none and cases.row(key.0)?.has_ended(key.1) == true
}

// Call this with that name too. Only the first that a judge gives up after a case opens is kept.
pub fn keep_seated(edit kept: FormerNames, cases: Cases, judge_id: Str, name: UserName)
    fails nothing {
  claim every key: SeatKey {
    kept.row(key)
      == if key.2 == judge_id and is_first(old kept, cases, key) {
        some(name)
      } else {
        (old kept).row(key)
      }
  }

  ids = cases.all_with_key(it => it.person, judge_id).keys()
  for done, id in ids {
    invariant every key: SeatKey {
      is_done = key.2 == judge_id and ids[..done].has(key.0)
      kept.row(key)
        == if is_done and is_first(old kept, cases, key) { some(name) } else { (old kept).row(key) }
    }

    saved = cases.get(id) else panic("a case that's indexed is there")
    if saved.has_yet_to_name(1, judge_id) and not kept.has((id, 1, judge_id)) {
      kept.insert((id, 1, judge_id), name)
    }

    if saved.has_yet_to_name(2, judge_id) and not kept.has((id, 2, judge_id)) {
      kept.insert((id, 2, judge_id), name)
    }
  }
}

spec fn is_first(kept: FormerNames, cases: Cases, key: SeatKey) -> Bool {
  kept.row(key) is none and cases.row(key.0)?.has_yet_to_name(key.1, key.2) == true
}

fn on_vote(db: State, id: Str, round: Round, saved: Case, person_id: Str) -> Text {
  if saved.has_ended(round) and db.former_names.get((id, round, person_id)) is some(name) {
    return name
  }

  account.name_of(db, person_id)
}

pub fn of_judge(db: State, id: Str, round: Round, saved: Case, judge_id: Str) -> JudgeName {
  called = on_vote(db, id, round, saved, judge_id)
  if saved.has_ended(round)
      and db.seated_names.get((id, round, judge_id)) is some(seated)
      and seated != called {
    return JudgeName { called, seated_as: seated }
  }

  JudgeName { called }
}

// A case keeps its clerk's name only once no vote can follow.
pub fn of_clerk(db: State, id: Str, saved: Case, needs_second_vote: Bool) -> Text {
  if needs_second_vote { return account.name_of(db, saved.clerk_id) }
  on_vote(db, id, saved.round(), saved, saved.clerk_id)
}
