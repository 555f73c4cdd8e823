// What a case's own screen shows.
import server/backend { User }
import ../share/setup { Setup }
import ./access
import ./account
import ./case { Stage }
import ./state { State }

pub data Seat { key id: Text, name: Text }

pub data CaseFile {
  id: Text,
  setup: Setup,
  stage: Stage,
  clerk: Text,
  seats: List<Seat>,
  may_run: Bool,
}

export query file(user: User, db: State, id: Text) -> CaseFile {
  saved = access.case(db, user, id)
  CaseFile {
    id,
    setup: saved.setup,
    stage: saved.stage,
    clerk: account.name_of(db, saved.clerk_id),
    seats: saved.setup.panel.map(judge_id => Seat {
      id: judge_id,
      name: account.name_of(db, judge_id),
    }),
    may_run: access.may_run(user, saved),
  }
}
