// Starting today's server on what an earlier release saved. Each such release has a file here, with
// its layout and some cases.
import error
import io
import server/marks
import server/members
import server/rules
import server/saved_state { Database, Stored, Tx }
import server/scenarios { kill, main_host, start }
import ../roles { Role }
import ../state
import ./court { Court }
import ./users { id_of, signed_in }

// Replaces the server's data with accounts for these judges and for Ann, their clerk. `add_rows`
// saves everything else, and is given the judges' ids and then Ann's.
pub fn upgraded_court<S: Stored>(
  old_database: Database<S>,
  judges: [Str],
  add_rows: pure fn(edit S, edit Tx, [Text], Str) fails error.Error allowing marks.Rows,
) -> Court {
  kill()
  main_host().run_function(() => {
    io.remove_tree("data")
    with saved_state.Store = old_database.open(state.store_options) {
      password = members.hash_password("a-password", old_database)
      old_database.change(rules.no_caller(), (db, tx) => {
        var panel = List<Text>()
        for name in judges {
          panel.push(add_account(edit tx, name, password, old_database))
        }

        clerk_id = add_account(edit tx, "Ann", password, old_database)
        members.set_role(
          edit tx,
          clerk_id,
          Role.clerk.rank(),
          members.allowed_by_app(),
          old_database,
        )
        add_rows(edit db, edit tx, panel, clerk_id)
      })

      old_database.close()
    }
  })

  start([])
  clerk = signed_in("Ann")
  Court {
    clerk,
    judges: judges.map(name => signed_in(name)),
    judge_ids: judges.map(name => id_of(clerk, name)),
  }
}

fn add_account<S: Stored>(
  edit tx: Tx,
  name: Str,
  password: members.PasswordHash,
  old_database: Database<S>,
) -> Text {
  address = "{name.lower_ascii()}@example.com"
  id = members.add_account(edit tx, address, password, old_database).id
  members.confirm_address(edit tx, id, address, members.allowed_by_app(), old_database)
  id
}
