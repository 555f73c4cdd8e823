// The list of a person's cases.
import fields
import server/backend { User }
import ../share/tally { Outcome }
import ./access
import ./account
import ./case { Case }
import ./cases
import ./judgment
import ./state { State }

pub type Status = draft | open | allowed | dismissed | undecided | clash | withdrawn

// `date` is when a draft was set out, and otherwise when its voting ends or ended.
pub data Entry {
  key id: Text,
  title: Text,
  clerk: Text,
  status: Status,
  voted: Int,
  sitting: Int,
  date: Moment,
  needs_my_vote: Bool,
  is_ready_to_close: Bool,
}

pub Entry is fields.Fields

export query list(user: User, db: State) -> List<Entry> {
  access.cases(db.cases, user).map(((id, saved)) => entry(db, user, id, saved))
}

fn entry(db: State, user: User, id: Str, saved: Case) -> Entry {
  seats = cases.seats(db, user, id, saved)
  awaited = seats.filter(seat => seat.standing is :awaited)
  is_open = saved.stage is :open(_)
  Entry {
    id,
    title: saved.setup.title,
    clerk: account.name_of(db, saved.clerk_id),
    status: status(db, user, id, saved),
    voted: seats.count(seat => seat.standing is :voted),
    sitting: seats.count(seat => seat.standing is not :aside),
    date: match saved.stage {
      :draft => saved.created_at
      :open(at) | :closed(at) | :withdrawn(at) => at
    },
    needs_my_vote: is_open and awaited.any(seat => seat.is_mine),
    is_ready_to_close: is_open and awaited.is_empty() and access.may_run(user, saved),
  }
}

fn status(db: State, user: User, id: Str, saved: Case) -> Status {
  if judgment.of(db, user, id, saved) is some(decided) {
    return closed_status(decided.tally.has_clash, decided.tally.by_judge)
  }

  match saved.stage {
    :draft => :draft
    :withdrawn(_) => :withdrawn
    else => :open
  }
}

table closed_status(has_clash: Bool, outcome: Outcome) -> Status {
  true  | _          => :clash
  false | :allowed   => :allowed
  false | :dismissed => :dismissed
  false | :undecided => :undecided
}
