// The names on votes that have ended. A case only holds its people's ids, so someone who changes
// their name leaves the old one on each such vote.
import ../share/vote { Round }
import ./account
import ./case { Case }
import ./state { State }

// Call this just before the person's name changes.
pub fn keep(edit db: State, person_id: Str) fails nothing {
  name = db.names.get(person_id) else return
  for id in db.cases.all_with_key(it => it.person, person_id).keys() {
    if db.lacks_former_name(id, 1, person_id) { db.former_names.insert((id, 1, person_id), name) }
    if db.lacks_former_name(id, 2, person_id) { db.former_names.insert((id, 2, person_id), name) }
  }
}

pub fn on_vote(db: State, id: Str, round: Round, saved: Case, person_id: Str) -> Text {
  if saved.has_ended(round) and db.former_names.get((id, round, person_id)) is some(name) {
    return name
  }

  account.name_of(db, person_id)
}

// A case keeps its clerk's name only once no vote can follow.
pub fn of_clerk(db: State, id: Str, saved: Case, needs_second_vote: Bool) -> Text {
  if needs_second_vote { return account.name_of(db, saved.clerk_id) }
  on_vote(db, id, saved.round(), saved, saved.clerk_id)
}
