// What a case's own screen shows.
import server/backend { User }
import ../share/setup { Setup }
import ./access
import ./account
import ./ballots { Sheet }
import ./case { Case, Stage }
import ./judgment { Judgment }
import ./state { State }

pub type Standing = awaited | voted | aside

pub data Seat { key id: Text, name: Text, standing: Standing, is_mine: Bool }

// `sheet` is the user's own vote, which is there while they may cast or change it.
pub data CaseFile {
  id: Text,
  setup: Setup,
  stage: Stage,
  clerk: Text,
  seats: List<Seat>,
  may_run: Bool,
  sheet: Sheet?,
  judgment: Judgment?,
}

export query file(user: User, db: State, id: Text) -> CaseFile {
  saved = access.case(db, user, id)
  panel = seats(db, user, id, saved)
  may_vote =
    saved.stage is :open(_) and panel.any(seat => seat.is_mine and seat.standing is not :aside)
  CaseFile {
    id,
    setup: saved.setup,
    stage: saved.stage,
    clerk: account.name_of(db, saved.clerk_id),
    seats: panel,
    may_run: access.may_run(user, saved),
    sheet: if may_vote { ballots.own_sheet(db, user, id, saved.setup) } else { none },
    judgment: judgment.of(db, user, id, saved),
  }
}

pub fn seats(db: State, user: User, id: Str, saved: Case) -> List<Seat> {
  saved.setup.panel.map(judge_id => Seat {
    id: judge_id,
    name: account.name_of(db, judge_id),
    standing: standing(db, id, judge_id),
    is_mine: judge_id == user.id,
  })
}

fn standing(db: State, id: Str, judge_id: Str) -> Standing {
  if db.recusals.has((id, judge_id)) { return :aside }
  if db.ballots.has((id, judge_id)) { :voted } else { :awaited }
}
