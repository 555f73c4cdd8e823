// Opening a case's second vote, and bringing either vote to an end. A call about an open vote names
// the round that the clerk's screen showed.
import calls { Edit, Seen }
import server/backend { Tx, User }
import server/jobs
import ../share/setup { quorum }
import ../share/vote { Round, Seat, Standing }
import ./access
import ./case { Case, Stage }
import ./cases
import ./counting
import ./lockouts
import ./record
import ./state { State, database }

export mutation open_second(user: User, edit db: State, edit tx: Tx, id: Text, closes_at: Moment) {
  claim succeeds
    == (record.may_run(old db, id, user)
      and (old db).cases.row(id) is some(stored)
      and record.needs_second_vote(old db, id, stored)
      and tx.now < closes_at <= tx.now + longest_wait)
  claim if succeeds { record.stage(db, id, 2) == :open(closes_at) }
  claim if succeeds {
    every judge_id: Text {
      record.was_locked_out(db, id, 2, judge_id)
        == (record.was_locked_out(old db, id, 2, judge_id)
          or (record.may_vote(db, id, 2, judge_id, tx.now)
            and tx.members.get(judge_id)?.disabled != false))
    }
  }

  claim db.cases.differs_only_at(old db.cases, id)
  claim if fails {
    identical(db, old db)
  } else {
    identical(db, State { ..old db, cases: db.cases, lockouts: db.lockouts })
  }

  saved = access.case_to_run(db, user, id)
  if saved.round() == 2 {
    fail calls.invalid("This case has already gone to a second vote, and there's never a third.")
  }

  if not saved.gives_judgment {
    fail calls.invalid(
      "A case can't have a second vote unless it was opened with a governing count."
    )
  }

  :closed(first_closed_at) =
    saved.stage else fail calls.invalid("The first vote hasn't been counted.")
  if counting.decision(saved, counting.of(db, user, id, 1, saved)) != :needs_second_vote {
    fail calls.invalid("The first vote gave judgment, so there's no second.")
  }

  check_closing_time(closes_at, tx.now)
  lockouts.note_on_second_vote(edit db, tx, id, saved.setup.panel)
  db.cases.put(id, Case { ..saved, stage: :open(closes_at), first_closed_at })
}

export mutation move_closing(
  user: User,
  edit db: State,
  edit tx: Tx,
  id: Text,
  change: Edit<Moment>,
  round: Round = 1,
) -> Moment {
  claim if succeeds {
    record.stage(db, id, round) == :open(result) and tx.now < result
  }

  claim if succeeds {
    (old db).cases.row(id)?.stage is some(:open(before)) and before <= result
  }

  saved = own_open_case(db, user, id, round, tx.now)
  :open(current) = saved.stage else panic("only an open vote takes ballots")
  closes_at = change.over(current)
  check_closing_time(closes_at, tx.now)
  if closes_at < current {
    fail calls.invalid("The closing time can only be moved later.")
  }

  db.cases.put(id, Case { ..saved, stage: :open(closes_at) })
  closes_at
}

// Closes a vote early. The clerk has to have seen the seats as they stand, with every ballot in.
// A judge's new name makes no difference to that.
export mutation close(
  user: User,
  edit db: State,
  edit tx: Tx,
  id: Text,
  seen: Seen<List<Seat>>,
  round: Round = 1,
) {
  claim succeeds
    == (record.may_run(old db, id, user)
      and record.is_open_at(old db, id, round, tx.now)
      and (old db).cases.row(id) is some(stored)
      and record.has_every_ballot(old db, id, round, stored)
      and seen.value.map(seat => (seat.id, seat.standing))
        == cases.seats(old db, user, id, round, stored).map(seat => (seat.id, seat.standing)))
  claim if succeeds { db.cases.row(id)?.stage == record.ending(old db, id, tx.now) }
  claim db.cases.differs_only_at(old db.cases, id)

  saved = own_open_case(db, user, id, round, tx.now)
  seats = cases.seats(db, user, id, round, saved)
  Seen.of(standings(seen.value)).check_unchanged(
    standings(seats),
    message: "The votes that are in have just changed. Check them before you close.",
  )
  if seats.any(seat => seat.standing is :awaited) {
    fail calls.invalid("You can't close early until every sitting judge has voted.")
  }

  close_at(edit db, id, saved, tx.now)
}

fn standings(seats: [Seat]) -> List<(Text, Standing)> {
  seats.map(seat => (seat.id, seat.standing))
}

// Ends a vote without counting it.
export mutation withdraw(user: User, edit db: State, edit tx: Tx, id: Text, round: Round = 1) {
  claim succeeds
    == (record.may_run(old db, id, user) and record.is_open_at(old db, id, round, tx.now))
  claim if succeeds { db.cases.row(id)?.stage == :withdrawn(tx.now) }
  claim db.cases.differs_only_at(old db.cases, id)

  saved = own_open_case(db, user, id, round, tx.now)
  db.cases.put(id, Case { ..saved, stage: :withdrawn(tx.now) })
}

// Closes each vote at its closing time, until the server stops.
pub fn close_when_due() {
  jobs.when_due(database, db => db.cases.times(it => it.closing), close_due_vote)
}

fn close_due_vote(edit db: State, edit tx: Tx, id: Str) {
  claim if (old db).cases.row(id)?.stage is some(:open(due)) and due <= tx.now {
    db.cases.row(id)?.stage == record.ending(old db, id, due)
  }

  saved = db.cases.get(id) else panic("a case that's due is there")
  if saved.stage is :open(closes_at) and closes_at <= tx.now {
    close_at(edit db, id, saved, closes_at)
  }
}

fn close_at(edit db: State, id: Str, saved: Case, at: Moment) {
  stage: Stage = if db.count_sitting(id, saved) >= quorum { :closed(at) } else { :no_quorum(at) }
  db.cases.put(id, Case { ..saved, stage })
}

fn own_open_case(db: State, user: User, id: Str, round: Round, now: Moment) -> Case {
  saved = access.case_to_run(db, user, id)
  check_takes_ballots(saved, round, now)
  saved
}

pub fn check_takes_ballots(saved: Case, round: Round, now: Moment) {
  if round != saved.round() {
    fail calls.invalid(match round {
      1 => "The first vote has closed, and the case has gone to a second."
      else => "This case hasn't gone to a second vote."
    })
  }

  if saved.takes_ballots(now) { return }
  fail calls.invalid(match saved.stage {
    :draft => "Voting hasn't opened on this case yet."
    :open(_) | :closed(_) | :no_quorum(_) => "Voting on this case has closed."
    :withdrawn(_) => "The clerk has withdrawn this case."
  })
}

const longest_wait = 24h * 366

pub fn check_closing_time(closes_at: Moment, now: Moment) {
  if closes_at <= now { fail calls.invalid("That time has already passed.") }

  if closes_at > now + longest_wait { fail calls.invalid("Choose a time within a year.") }
}
