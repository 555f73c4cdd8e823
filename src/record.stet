// What the saved rows say, for claims to compare a reply with. None of this is built. It reads
// the rows by itself, so that one slip can't change both the code and its claim. Don't merge them.
import server/backend { User }
import server/private_rows
import ../share/judgment
import ../share/names { JudgeName }
import ../share/tally { Outcome, Tally, tally }
import ../share/vote { Round }
import ./case { Ballot, Case, Stage }
import ./roles { Role }
import ./state { State }

// Whether there's such a case, and this person is its clerk, or is on its panel and it has opened.
pub spec fn has_part_in(db: State, id: Str, user_id: Str) -> Bool {
  db.cases.row(id) is some(saved)
    and (saved.clerk_id == user_id
      or (saved.stage is not :draft and saved.setup.panel.has(user_id)))
}

pub spec fn latest(saved: Case) -> Round {
  if saved.first_closed_at is not none { 2 } else { 1 }
}

// This is none if the case has had no such vote.
pub spec fn stage(db: State, id: Str, round: Round) -> Stage? {
  saved = try db.cases.row(id)
  match (round, saved.first_closed_at) {
    (1, some(at)) => Stage.closed(at)
    (2, none) => none
    else => saved.stage
  }
}

pub spec fn has_closed(db: State, id: Str, round: Round) -> Bool {
  stage(db, id, round) is some(:closed(_))
}

pub spec fn has_ended(db: State, id: Str, round: Round) -> Bool {
  stage(db, id, round) is some(:closed(_) | :no_quorum(_) | :withdrawn(_))
}

pub spec fn is_open_at(db: State, id: Str, round: Round, now: Moment) -> Bool {
  stage(db, id, round) is some(:open(closes_at)) and now < closes_at
}

pub spec fn is_aside(db: State, id: Str, round: Round, judge_id: Str) -> Bool {
  db.recusals.row((id, round, judge_id)) is not none
    or db.recusals.row((id, 1, judge_id)) is not none
}

pub spec fn may_vote(db: State, id: Str, round: Round, judge_id: Str, now: Moment) -> Bool {
  is_open_at(db, id, round, now)
    and db.cases.row(id) is some(saved)
    and saved.setup.panel.has(judge_id)
    and not is_aside(db, id, round, judge_id)
}

pub spec fn was_locked_out(db: State, id: Str, round: Round, judge_id: Str) -> Bool {
  db.lockouts.row((id, round, judge_id)) is not none
}

// Whether this judge's lockout has been put on just the votes in which they could have voted.
pub spec fn adds_lockout(before: State, after: State, locked_id: Str, now: Moment) -> Bool {
  every id: Text {
    every round: Round {
      every judge_id: Text {
        was_locked_out(after, id, round, judge_id)
          == (was_locked_out(before, id, round, judge_id)
            or (judge_id == locked_id and may_vote(before, id, round, judge_id, now)))
      }
    }
  }
}

pub spec fn may_run(db: State, id: Str, user: User) -> Bool {
  user.role >= Role.clerk.rank() and db.cases.row(id)?.clerk_id == user.id
}

pub spec fn name(db: State, user_id: Str) -> Text { db.names.row(user_id) else "" }

pub spec fn name_on(db: State, id: Str, round: Round, user_id: Str) -> Text {
  if has_ended(db, id, round) and db.former_names.row((id, round, user_id)) is some(former) {
    former
  } else {
    name(db, user_id)
  }
}

// The name that this judge had when the case's first vote opened.
pub spec fn seated_name(db: State, id: Str, round: Round, judge_id: Str) -> Text {
  db.seated_names.row((id, round, judge_id)) else name_on(db, id, round, judge_id)
}

pub spec fn judge_name(db: State, id: Str, round: Round, judge_id: Str) -> JudgeName {
  // One way or the other, a vote that has ended says who was seated.
  claim if has_ended(db, id, round) {
    (result.seated_as else result.called) == seated_name(db, id, round, judge_id)
  }

  (called, seated) = (name_on(db, id, round, judge_id), seated_name(db, id, round, judge_id))
  JudgeName {
    called,
    seated_as: if has_ended(db, id, round) and seated != called { seated } else { none },
  }
}

pub spec fn clerk_name(db: State, id: Str, saved: Case) -> Text {
  if needs_second_vote(db, id, saved) {
    name(db, saved.clerk_id)
  } else {
    name_on(db, id, latest(saved), saved.clerk_id)
  }
}

// `State.rules` sees to it that each ballot is owned by the judge in its key.
pub spec fn ballot(db: State, id: Str, round: Round, judge_id: Str) -> Ballot? {
  stored = try db.ballots.row((id, round, judge_id))
  stored.read(private_rows.read_as(judge_id))
}

pub spec fn sitting(db: State, id: Str, round: Round, saved: Case) -> List<Text> {
  // Nobody is counted twice, and the clerk isn't counted at all.
  claim every judge_id in result { result.count(other => other == judge_id) == 1 }
  claim not result.has(saved.clerk_id)

  saved.setup.panel.filter(judge_id => not is_aside(db, id, round, judge_id))
}

pub spec fn has_every_ballot(db: State, id: Str, round: Round, saved: Case) -> Bool {
  every judge_id in sitting(db, id, round, saved) {
    db.ballots.row((id, round, judge_id)) is not none
  }
}

// The stage in which closing at this time leaves a case's latest vote.
pub spec fn ending(db: State, id: Str, at: Moment) -> Stage? {
  saved = try db.cases.row(id)
  if sitting(db, id, latest(saved), saved).size >= 2 {
    Stage.closed(at)
  } else {
    Stage.no_quorum(at)
  }
}

// The count of each sitting judge's saved ballot, under the case's own rule.
pub spec fn count(db: State, id: Str, round: Round, saved: Case) -> Tally {
  bench = sitting(db, id, round, saved).map(judge_id => ballot(db, id, round, judge_id)?.findings)
  tally(saved.setup.needs, saved.setup.questions.size, bench, saved.setup.governs)
}

pub spec fn needs_second_vote(db: State, id: Str, saved: Case) -> Bool {
  saved.gives_judgment
    and latest(saved) == 1
    and saved.stage is :closed(_)
    and not judgment.is_agreed(count(db, id, 1, saved))
}

// Which way the case's judgment goes. It's undecided if none has been given.
pub spec fn judged(db: State, id: Str, saved: Case) -> Outcome {
  if saved.gives_judgment and saved.stage is :closed(_) and not needs_second_vote(db, id, saved) {
    judgment.governing(saved.setup, count(db, id, latest(saved), saved))
  } else {
    Outcome.undecided
  }
}

pub spec fn ended_with_no_judgment(db: State, id: Str, saved: Case) -> Bool {
  latest(saved) == 2 and saved.stage is not :open(_) and judged(db, id, saved) is :undecided
}

// Whether every vote that had ended still has the same case, stage, bench, ballots and lockouts.
pub spec fn keeps_ended_votes(before: State, after: State) -> Bool {
  every id: Text {
    every round: Round {
      if has_ended(before, id, round) {
        stage(after, id, round) == stage(before, id, round)
          and after.cases.row(id)?.setup == before.cases.row(id)?.setup
          and every judge_id: Text {
            is_aside(after, id, round, judge_id) == is_aside(before, id, round, judge_id)
              and ballot(after, id, round, judge_id) == ballot(before, id, round, judge_id)
              and was_locked_out(after, id, round, judge_id)
                == was_locked_out(before, id, round, judge_id)
          }
      }
    }
  }
}

// Whether every vote that had ended still shows the same name for its clerk and each of its judges.
pub spec fn keeps_their_names(before: State, after: State) -> Bool {
  every id: Text {
    every round: Round {
      every person_id: Text {
        if has_ended(before, id, round)
            and has_part_in(before, id, person_id)
            and before.names.row(person_id) is not none {
          name_on(after, id, round, person_id) == name_on(before, id, round, person_id)
        }
      }
    }
  }
}

// Whether every judge on a case that had opened is still seated under the same name, in both of its
// votes. `State.rules` sees to it that a vote has no former names until it has ended.
pub spec fn keeps_seated_names(before: State, after: State) -> Bool {
  every id: Text {
    every round: Round {
      every judge_id: Text {
        if before.cases.row(id) is some(saved)
            and saved.stage is not :draft
            and saved.setup.panel.has(judge_id)
            and before.names.row(judge_id) is not none
            and (has_ended(before, id, round)
              or before.former_names.row((id, round, judge_id)) is none) {
          seated_name(after, id, round, judge_id) == seated_name(before, id, round, judge_id)
        }
      }
    }
  }
}
