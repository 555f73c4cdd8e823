// What a case's own screen shows.
import server/backend { User }
import ../share/counted_vote { CountedVote }
import ../share/judgment { Decision }
import ../share/setup { Setup }
import ../share/vote { Round, Seat, Standing }
import ./access
import ./ballots { Sheet }
import ./case { Case, Stage }
import ./counting
import ./kept_names
import ./lockouts
import ./record
import ./state { State }

// A case's first vote or its second. `locked_out` has the ids of the judges who were locked out
// during it, and `counted` is there once it has closed.
pub data Vote {
  round: Round,
  stage: Stage,
  seats: List<Seat>,
  locked_out: List<Text>,
  counted: CountedVote?,
}

// `first` is only there once `latest` is the second vote. `sheet` is the user's own ballot, which
// is there while they may cast or change it. A case that has the old rules has no governing count,
// whatever its setup says.
pub data CaseFile {
  id: Text,
  setup: Setup,
  has_old_rules: Bool,
  clerk: Text,
  may_run: Bool,
  latest: Vote,
  first: Vote?,
  sheet: Sheet?,
  decision: Decision?,
}

export query file(user: User, db: State, id: Text) -> CaseFile {
  claim succeeds == record.has_part_in(db, id, user.id)
  claim if succeeds and db.cases.row(id) is some(stored) {
    result.setup == stored.setup
      and result.has_old_rules == (stored.stage is not :draft and not stored.gives_judgment)
      and result.clerk == record.clerk_name(db, id, stored)
  }

  claim if succeeds and db.cases.row(id) is some(stored) {
    is_faithful(result.latest, db, id, record.latest(stored), stored)
  }

  // Once there's a second vote, the first is sent too, from its own rows.
  claim if succeeds { (result.first is not none) == (result.latest.round == 2) }
  claim if succeeds and result.first is some(first) and db.cases.row(id) is some(stored) {
    is_faithful(first, db, id, 1, stored) and first.counted is not none
  }

  claim if succeeds and result.sheet is some(sheet) {
    identical(sheet, ballots.own_sheet(db, user, id, result.latest.round, result.setup))
  }

  claim if succeeds and result.latest.stage is :open(_) and result.setup.panel.has(user.id) {
    (result.sheet is none) == record.is_aside(db, id, result.latest.round, user.id)
  }

  // A judge's form holds the ballot that they've saved, and is blank if there's none.
  claim if succeeds and result.sheet is some(sheet) {
    match record.ballot(db, id, result.latest.round, user.id) {
      some(own) => sheet.shows(own)
      none =>
        sheet.answers.all(answer => answer is none) and sheet.amount is none and sheet.note == ""
    }
  }

  claim if succeeds and db.cases.row(id) is some(stored) {
    counting.is_due(result.decision, result.latest.counted, db, id, stored)
  }

  saved = access.case(db, user, id)
  round = saved.round()
  latest = vote(db, user, id, round, saved)
  may_vote = latest.stage is :open(_)
    and latest.seats.any(seat => seat.is_mine and seat.standing is not :aside)
  decision = counting.decision(saved, latest.counted)
  CaseFile {
    id,
    setup: saved.setup,
    has_old_rules: saved.stage is not :draft and not saved.gives_judgment,
    clerk: kept_names.of_clerk(db, id, saved, decision == :needs_second_vote),
    may_run: access.may_run(user, saved),
    latest,
    first: if round == 2 { vote(db, user, id, 1, saved) } else { none },
    sheet: if may_vote { ballots.own_sheet(db, user, id, round, saved.setup) } else { none },
    decision,
  }
}

pub fn vote(db: State, user: User, id: Str, round: Round, saved: Case) -> Vote {
  Vote {
    round,
    stage: if round == 1 and saved.first_closed_at is some(at) { :closed(at) } else { saved.stage },
    seats: seats(db, user, id, round, saved),
    locked_out: lockouts.on_vote(db, id, round, saved),
    counted: counting.of(db, user, id, round, saved),
  }
}

// Whether this is that vote, as its own rows have it. It has a result exactly when it has closed.
spec fn is_faithful(shown: Vote, db: State, id: Str, round: Round, saved: Case) -> Bool {
  shown.round == round
    and record.stage(db, id, round) == shown.stage
    and shown.seats.map(seat => seat.id) == saved.setup.panel
    and (every seat in shown.seats { is_true_seat(seat, db, id, round) })
    and shown.locked_out
      == saved.setup.panel.filter(judge_id => record.was_locked_out(db, id, round, judge_id))
    and (shown.counted is not none) == record.has_closed(db, id, round)
    and (if shown.counted is some(counted) { counting.is_faithful(counted, db, id, round, saved) })
}

spec fn is_true_seat(seat: Seat, db: State, id: Str, round: Round) -> Bool {
  is_aside = record.is_aside(db, id, round, seat.id)
  seat.name == record.judge_name(db, id, round, seat.id)
    and (seat.standing is :aside) == is_aside
    and (seat.standing is :voted)
      == (not is_aside and db.ballots.row((id, round, seat.id)) is not none)
}

pub fn seats(db: State, user: User, id: Str, round: Round, saved: Case) -> List<Seat> {
  saved.setup.panel.map(judge_id => Seat {
    id: judge_id,
    name: kept_names.of_judge(db, id, round, saved, judge_id),
    standing: standing(db, id, round, judge_id),
    is_mine: judge_id == user.id,
  })
}

fn standing(db: State, id: Str, round: Round, judge_id: Str) -> Standing {
  if db.is_aside(id, round, judge_id) { return :aside }
  if db.ballots.has((id, round, judge_id)) { :voted } else { :awaited }
}
