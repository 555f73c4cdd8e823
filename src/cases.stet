// What a case's own screen shows.
import server/backend { User }
import ../share/counted_vote { CountedVote }
import ../share/judgment { Decision }
import ../share/setup { Setup }
import ../share/vote { Round, Seat, Standing }
import ./access
import ./ballots { Sheet }
import ./case { Case, Stage }
import ./counting
import ./kept_names
import ./lockouts
import ./record
import ./state { State }

// A first vote as it stood when it closed, for a case that has gone to a second.
pub data FirstVote {
  closed_at: Moment,
  seats: List<Seat>,
  locked_out: List<Text>,
  counted: CountedVote,
}

// From `round` to `counted`, the fields are about the latest vote.
// `sheet` is the user's own ballot, which is there while they may cast or change it. `locked_out`
// has the ids of the judges who were locked out during the voting. A case that has the old rules
// has no governing count, whatever its setup says.
pub data CaseFile {
  id: Text,
  setup: Setup,
  has_old_rules: Bool,
  clerk: Text,
  may_run: Bool,
  round: Round,
  stage: Stage,
  seats: List<Seat>,
  locked_out: List<Text>,
  sheet: Sheet?,
  counted: CountedVote?,
  first_vote: FirstVote?,
  decision: Decision?,
}

export query file(user: User, db: State, id: Text) -> CaseFile {
  claim succeeds == record.has_part_in(db, id, user.id)
  claim if succeeds and db.cases.row(id) is some(stored) {
    result.setup == stored.setup
      and result.has_old_rules == (stored.stage is not :draft and not stored.gives_judgment)
      and result.round == record.latest(stored)
      and result.stage == stored.stage
      and result.clerk == record.clerk_name(db, id, stored)
      and result.seats.map(seat => seat.id) == stored.setup.panel
      and (every seat in result.seats { is_faithful(seat, db, id, result.round) })
  }

  claim if succeeds and db.cases.row(id) is some(stored) {
    result.locked_out == stored.setup.panel.filter(
      judge_id => record.was_locked_out(db, id, result.round, judge_id)
    )
  }

  claim if succeeds and result.sheet is some(sheet) {
    identical(sheet, ballots.own_sheet(db, user, id, result.round, result.setup))
  }

  claim if succeeds and result.stage is :open(_) and result.setup.panel.has(user.id) {
    (result.sheet is none) == record.is_aside(db, id, result.round, user.id)
  }

  // A judge's form holds the ballot that they've saved, and is blank if there's none.
  claim if succeeds and result.sheet is some(sheet) {
    match record.ballot(db, id, result.round, user.id) {
      some(own) => sheet.shows(own)
      none =>
        sheet.answers.all(answer => answer is none) and sheet.amount is none and sheet.note == ""
    }
  }

  // There's a result exactly when the latest vote has closed, and it's that of the saved ballots.
  claim if succeeds {
    (result.counted is not none) == record.has_closed(db, id, result.round)
  }

  claim if succeeds and result.counted is some(counted) and db.cases.row(id) is some(stored) {
    counting.is_faithful(counted, db, id, result.round, stored)
  }

  // Once there's a second vote, the first is sent too, from its own rows.
  claim if succeeds { (result.first_vote is not none) == (result.round == 2) }
  claim if succeeds and result.first_vote is some(first) and db.cases.row(id) is some(stored) {
    record.stage(db, id, 1) == :closed(first.closed_at)
      and counting.is_faithful(first.counted, db, id, 1, stored)
      and first.seats.map(seat => seat.id) == stored.setup.panel
      and (every seat in first.seats { is_faithful(seat, db, id, 1) })
      and first.locked_out
        == stored.setup.panel.filter(judge_id => record.was_locked_out(db, id, 1, judge_id))
  }

  claim if succeeds and db.cases.row(id) is some(stored) {
    counting.is_due(result.decision, result.counted, db, id, stored)
  }

  saved = access.case(db, user, id)
  round = saved.round()
  panel = seats(db, user, id, round, saved)
  may_vote =
    saved.stage is :open(_) and panel.any(seat => seat.is_mine and seat.standing is not :aside)
  counted = counting.of(db, user, id, round, saved)
  decision = counting.decision(saved, counted)
  CaseFile {
    id,
    setup: saved.setup,
    has_old_rules: saved.stage is not :draft and not saved.gives_judgment,
    round,
    stage: saved.stage,
    clerk: kept_names.of_clerk(db, id, saved, decision == :needs_second_vote),
    seats: panel,
    locked_out: lockouts.on_vote(db, id, round, saved),
    may_run: access.may_run(user, saved),
    sheet: if may_vote { ballots.own_sheet(db, user, id, round, saved.setup) } else { none },
    counted,
    first_vote: first_vote(db, user, id, saved),
    decision,
  }
}

pub fn first_vote(db: State, user: User, id: Str, saved: Case) -> FirstVote? {
  FirstVote {
    closed_at: try saved.first_closed_at,
    seats: seats(db, user, id, 1, saved),
    locked_out: lockouts.on_vote(db, id, 1, saved),
    counted: try counting.of(db, user, id, 1, saved),
  }
}

spec fn is_faithful(seat: Seat, db: State, id: Str, round: Round) -> Bool {
  is_aside = record.is_aside(db, id, round, seat.id)
  seat.name == record.judge_name(db, id, round, seat.id)
    and (seat.standing is :aside) == is_aside
    and (seat.standing is :voted)
      == (not is_aside and db.ballots.row((id, round, seat.id)) is not none)
}

pub fn seats(db: State, user: User, id: Str, round: Round, saved: Case) -> List<Seat> {
  saved.setup.panel.map(judge_id => Seat {
    id: judge_id,
    name: kept_names.of_judge(db, id, round, saved, judge_id),
    standing: standing(db, id, round, judge_id),
    is_mine: judge_id == user.id,
  })
}

fn standing(db: State, id: Str, round: Round, judge_id: Str) -> Standing {
  if db.is_aside(id, round, judge_id) { return :aside }
  if db.ballots.has((id, round, judge_id)) { :voted } else { :awaited }
}
