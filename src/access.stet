// Who may see and do what. Queries and mutations get their rows from these functions, and don't
// test the user themselves.
import server/backend { User }
import ./case { Case }
import ./state { State }

// Every case that the user may see, with its id.
pub fn cases(db: State, user: User) -> List<(Text, Case)> {
  db.cases.all_with_key(it => it.person, user.id).map(row => (row.key(), row.value()))
}
