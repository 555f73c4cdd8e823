// The list of a person's cases.
import fields
import server/backend { User }
import ./access
import ./account
import ./state { State }

pub data Entry { key id: Text, title: Text, clerk: Text, date: Moment }

pub Entry is fields.Fields

export query list(user: User, db: State) -> List<Entry> {
  access.cases(db, user).map(((id, case)) => Entry {
    id,
    title: case.setup.title,
    clerk: account.name_of(db, case.clerk_id),
    date: case.created_at,
  })
}
