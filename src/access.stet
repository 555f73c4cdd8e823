// Who may see and do what. Queries and mutations get their rows from these functions, and don't
// test the user themselves.
import calls
import server/backend { User }
import ./case { Case }
import ./roles { Role }
import ./state { State }

// Every case that the user may see, with its id.
pub fn cases(db: State, user: User) -> List<(Text, Case)> {
  db.cases.all_with_key(it => it.person, user.id).map(row => (row.key(), row.value()))
}

// Someone who has no part in a case can't tell whether it exists.
pub fn case(db: State, user: User, id: Str) -> Case {
  if db.cases.get(id) is some(found) and found.is_shown_to(user.id) { return found }
  fail calls.not_found("There's no such case on your docket.")
}

pub fn is_clerk(user: User) -> Bool { user.role >= Role.clerk.rank() }

pub fn check_is_clerk(user: User) {
  if not is_clerk(user) { fail calls.forbidden("Only a clerk can set out a case.") }
}

pub fn may_run(user: User, saved: Case) -> Bool { is_clerk(user) and saved.clerk_id == user.id }

pub fn case_to_run(db: State, user: User, id: Str) -> Case {
  found = case(db, user, id)
  if not may_run(user, found) { fail calls.forbidden("Only this case's clerk can do that.") }
  found
}
