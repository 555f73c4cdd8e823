// The names that a vote keeps. A case only holds its people's ids, so someone who changes their
// name leaves the old one on their votes. Nothing is saved for anyone else, so in a case that an
// earlier release opened, a judge is seated under the name that they had at the upgrade.
import server/store
import ../share/names { JudgeName }
import ../share/vote { Round }
import ./account { UserName }
import ./case { Case, Cases, SeatKey }
import ./state { State }

// A former name is the one that a judge or a clerk had as a vote ended. A seated name is the one
// that a judge had as the case opened. Each kind has its own table.
pub type Kind = former | seated

type KeptNames = store.Table<SeatKey, UserName>

// Call this for each kind, with the name that the person is giving up. A vote keeps only the first
// of each. It's given just these two tables, so no ballot makes a difference to it.
pub fn keep(kind: Kind, edit kept: KeptNames, cases: Cases, person_id: Str, name: UserName)
    fails nothing {
  claim every key: SeatKey {
    is_left_here = key.2 == person_id and is_missing_name(kind, old kept, cases, key)
    kept.row(key) == if is_left_here { some(name) } else { (old kept).row(key) }
  }

  ids = cases.all_with_key(it => it.person, person_id).keys()
  for done, id in ids {
    invariant every key: SeatKey {
      is_left_here = key.2 == person_id
        and ids[..done].has(key.0)
        and is_missing_name(kind, old kept, cases, key)
      kept.row(key) == if is_left_here { some(name) } else { (old kept).row(key) }
    }

    saved = cases.get(id) else panic("a case that's indexed is there")
    keep_on(kind, edit kept, saved, id, 1, person_id, name)
    keep_on(kind, edit kept, saved, id, 2, person_id, name)
  }
}

fn keep_on(
  kind: Kind,
  edit kept: KeptNames,
  saved: Case,
  id: Str,
  round: Round,
  person_id: Str,
  name: UserName,
) {
  belongs_here = match kind {
    :former => saved.has_ended(round)
    // That includes a second vote which may never be held.
    :seated => saved.has_seated(person_id) and not saved.has_ended(round)
  }

  if belongs_here and not kept.has((id, round, person_id)) {
    kept.insert((id, round, person_id), name)
  }
}

// Whether this vote should keep such a name for this person, and has none yet.
spec fn is_missing_name(kind: Kind, kept: KeptNames, cases: Cases, key: SeatKey) -> Bool {
  (id, round, person_id) = key
  kept.row(key) is none and cases.row(id) is some(saved) and match kind {
    :former => saved.is_shown_to(person_id) and saved.has_ended(round)
    :seated => saved.has_seated(person_id) and not saved.has_ended(round)
  }
}

fn on_vote(db: State, id: Str, round: Round, saved: Case, person_id: Str) -> Text {
  if saved.has_ended(round) and db.former_names.get((id, round, person_id)) is some(name) {
    return name
  }

  account.name_of(db, person_id)
}

pub fn of_judge(db: State, id: Str, round: Round, saved: Case, judge_id: Str) -> JudgeName {
  called = on_vote(db, id, round, saved, judge_id)
  if saved.has_ended(round)
      and db.seated_names.get((id, round, judge_id)) is some(seated)
      and seated != called {
    return JudgeName { called, seated_as: seated }
  }

  JudgeName { called }
}

// A case keeps its clerk's name only once no vote can follow.
pub fn of_clerk(db: State, id: Str, saved: Case, needs_second_vote: Bool) -> Text {
  if needs_second_vote { return account.name_of(db, saved.clerk_id) }
  on_vote(db, id, saved.round(), saved, saved.clerk_id)
}
