// The list of a person's cases.
import fields
import server/backend { User }
import ../share/judgment { Decision }
import ../share/tally { Outcome }
import ../share/vote { count_sitting, count_voted }
import ./access
import ./case { Case }
import ./cases
import ./counting
import ./kept_names
import ./record
import ./state { State }

// Only a case that has the old rules ends as `undecided` or `clash`.
pub type Status =
  | draft
  | open
  | needs_second_vote
  | second_open
  | allowed
  | dismissed
  | no_judgment
  | undecided
  | clash
  | no_quorum
  | withdrawn

// `date` is when a draft was set out, and otherwise when its latest vote ends or ended. The
// turnout is that vote's too.
pub data Entry {
  key id: Text,
  title: Text,
  clerk: Text,
  status: Status,
  voted: Int,
  sitting: Int,
  date: Moment,
  needs_my_vote: Bool,
  is_ready_to_close: Bool,
}

pub Entry is fields.Fields

export query list(user: User, db: State) -> List<Entry> {
  // It lists just the cases that the user has a part in, each of them once.
  claim succeeds and result.strictly_sorted((a, b) => a.id < b.id)
  claim succeeds and every listed in result { record.has_part_in(db, listed.id, user.id) }
  claim succeeds and every id: Text {
    if record.has_part_in(db, id, user.id) {
      any listed in result { listed.id == id }
    }
  }

  claim succeeds and every listed in result {
    db.cases.row(listed.id) is some(saved)
      and agrees_with_result(listed.status, db, listed.id, saved)
      and has_true_turnout(listed, db, saved)
      and listed.title == saved.setup.title
      and listed.clerk == record.clerk_name(db, listed.id, saved)
  }

  access.cases(db.cases, user).map(((id, saved)) => entry(db, user, id, saved))
}

spec fn agrees_with_result(shown: Status, db: State, id: Str, saved: Case) -> Bool {
  is_first = record.latest(saved) == 1
  counted = record.count(db, id, 1, saved)
  is_old = saved.stage is :closed(_) and not saved.gives_judgment
  is_agreed = is_old and counted.by_question == counted.by_judge
  match shown {
    :draft => saved.stage is :draft
    :open => is_first and saved.stage is :open(_)
    :needs_second_vote => record.needs_second_vote(db, id, saved)
    :second_open => not is_first and saved.stage is :open(_)
    :no_judgment => record.ended_with_no_judgment(db, id, saved)
    :withdrawn => is_first and saved.stage is :withdrawn(_)
    :no_quorum => is_first and saved.stage is :no_quorum(_)
    :clash => is_old and not is_agreed
    :allowed =>
      record.judged(db, id, saved) is :allowed or (is_agreed and counted.by_judge is :allowed)
    :dismissed =>
      record.judged(db, id, saved) is :dismissed or (is_agreed and counted.by_judge is :dismissed)
    :undecided => is_agreed and counted.by_judge is :undecided
  }
}

spec fn has_true_turnout(listed: Entry, db: State, saved: Case) -> Bool {
  round = record.latest(saved)
  sitting = record.sitting(db, listed.id, round, saved)
  listed.sitting == sitting.size
    and listed.voted == sitting.count(judge_id => db.ballots.has((listed.id, round, judge_id)))
}

pub fn entry(db: State, user: User, id: Str, saved: Case) -> Entry {
  claim has_true_turnout(result, db, saved)

  seats = cases.seats(db, user, id, saved.round(), saved)
  awaited = seats.filter(seat => seat.standing is :awaited)
  is_open = saved.stage is :open(_)
  shown = status(db, user, id, saved)
  Entry {
    id,
    title: saved.setup.title,
    clerk: kept_names.of_clerk(db, id, saved, shown is :needs_second_vote),
    status: shown,
    voted: count_voted(seats),
    sitting: count_sitting(seats),
    date: match saved.stage {
      :draft => saved.created_at
      :open(at) | :closed(at) | :withdrawn(at) | :no_quorum(at) => at
    },
    needs_my_vote: is_open and awaited.any(seat => seat.is_mine),
    is_ready_to_close: is_open and awaited.is_empty() and access.may_run(user, saved),
  }
}

fn status(db: State, user: User, id: Str, saved: Case) -> Status {
  claim if db.cases.row(id) == saved and record.has_part_in(db, id, user.id) {
    agrees_with_result(result, db, id, saved)
  }

  latest = counting.of(db, user, id, saved.round(), saved)
  if counting.decision(saved, latest) is some(decision) { return decided_status(decision) }
  if latest is some(counted) {
    return old_status(counted.tally.has_clash, counted.tally.by_judge)
  }

  match saved.stage {
    :draft => :draft
    :withdrawn(_) => :withdrawn
    :no_quorum(_) => :no_quorum
    else => if saved.round() == 1 { :open } else { :second_open }
  }
}

fn decided_status(decision: Decision) -> Status {
  match decision {
    :judgment(given) => if given.is_allowed { :allowed } else { :dismissed }
    :needs_second_vote => :needs_second_vote
    :no_judgment(_) => :no_judgment
  }
}

table old_status(has_clash: Bool, outcome: Outcome) -> Status {
  true  | _          => :clash
  false | :allowed   => :allowed
  false | :dismissed => :dismissed
  false | :undecided => :undecided
}
