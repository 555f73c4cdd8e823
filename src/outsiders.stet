// Proofs that a case makes no difference to anyone who has no part in it, and that includes the
// judges of a draft. Each makes one call in two states that look alike. Nothing calls these.
//
// The `prove` and `proof` lines only guide the prover, and don't change what's claimed.
import server/backend { Staff, Tx, User }
import ../share/vote { Round }
import ./access
import ./case { Case }
import ./cases
import ./docket
import ./drafts
import ./every_call { Mutation }
import ./counting
import ./lockouts
import ./people
import ./record
import ./secrecy { reply }
import ./state { State }

// The two have the same names, and agree on each case that this person has a part in. Any other
// case, with its ballots, recusals and lockouts, may be anything in each, or not be there at all.
spec fn look_alike(first: State, second: State, user_id: Str) -> Bool {
  identical(first.names, second.names) and every id: Text {
    if record.has_part_in(first, id, user_id) or record.has_part_in(second, id, user_id) {
      agree_on(first, second, id)
    }
  }
}

// Whether the two have the same rows for this case, in every table.
spec fn agree_on(first: State, second: State, id: Str) -> Bool {
  // A new table won't compile until it's here. Names belong to no case, so look_alike has those.
  State { names: _, cases, ballots, recusals, lockouts, former_names, seated_names } = first
  identical(cases.row(id), second.cases.row(id)) and every round: Round {
    every person_id: Text {
      key = (id, round, person_id)
      identical(ballots.row(key), second.ballots.row(key))
        and identical(recusals.row(key), second.recusals.row(key))
        and identical(lockouts.row(key), second.lockouts.row(key))
        and identical(former_names.row(key), second.former_names.row(key))
        and identical(seated_names.row(key), second.seated_names.row(key))
    }
  }
}

pub fn hides_other_cases_on_a_case(
  first: State,
  second: State,
  user: User,
  id: Text,
) -> ProofOnly<Bool> fails nothing {
  proved require look_alike(first, second, user.id)
  claim result

  // The screen has the first vote and the latest.
  if first.cases.get(id) is some(saved) and saved.is_shown_to(user.id) {
    proof reads_alike(first, second, user, id, 1, saved)
    proof reads_alike(first, second, user, id, saved.round(), saved)
  }

  before = reply(() => cases.file(user, first, id))
  after = reply(() => cases.file(user, second, id))
  proof_only(identical(before, after))
}

pub fn hides_other_cases_from_the_editor(
  first: State,
  second: State,
  user: User,
  id: Text,
) -> ProofOnly<Bool> fails nothing {
  proved require look_alike(first, second, user.id)
  claim result

  before = reply(() => drafts.setup_of(user, first, id))
  after = reply(() => drafts.setup_of(user, second, id))
  proof_only(identical(before, after))
}

pub fn hides_other_cases_on_the_docket(first: State, second: State, user: User) -> ProofOnly<Bool>
    fails nothing {
  proved require look_alike(first, second, user.id)
  claim result

  // The index lists the same cases in both, and in the same order.
  (mine, also_mine) = (access.cases(first.cases, user), access.cases(second.cases, user))
  proof same_members_sorted(mine, also_mine, (a, b) => a.0 < b.0)
  prove every (id, saved) in mine {
    identical(docket.entry(first, user, id, saved), docket.entry(second, user, id, saved))
  } by {
    reads_alike(first, second, user, id, saved.round(), saved)
  }

  before = reply(() => docket.list(user, first))
  after = reply(() => docket.list(user, second))
  proof_only(identical(before, after))
}

// The two still look alike afterward, so it copies nothing to where a later call could show it.
// That leaves out `create`, since these states may have stray ballots under the id that it picks.
pub fn hides_other_cases_from_mutations(
  first: State,
  second: State,
  tx: Tx,
  user: User,
  call: Mutation,
) -> ProofOnly<Bool> fails nothing {
  proved require look_alike(first, second, user.id)
  claim result

  // These calls count or filter a panel by its rows, and so need the lemmas. List any new one that
  // does.
  if call is :open_second(id, _) | :close(id, _, _) | :step_aside(id, _, _)
      and first.cases.get(id) is some(saved)
      and saved.is_shown_to(user.id) {
    proof reads_alike(first, second, user, id, saved.round(), saved)
    proof lockouts.keeps_out_alike(first, second, tx, id, saved.setup.panel)
  }

  (before, first_left) = every_call.outcome(call, user, copy first, copy tx)
  (after, second_left) = every_call.outcome(call, user, copy second, copy tx)

  // All the calls at once are too much for one search, so the steps below take a few at a time.
  // Add a new call to its file's step in each half, or give it its own if the search runs out.

  // First, the replies are the same. There's a step each for drafts, voting, ballots and account.
  prove if call is :create(_) | :update(_, _) | :delete(_, _) | :open(_, _, _) {
    identical(before, after)
  }

  prove if call is :open_second(_, _) | :move_closing(_, _, _) | :close(_, _, _) | :withdraw(_, _) {
    identical(before, after)
  }

  prove if call is :cast(_, _, _) | :take_back(_, _, _) | :step_aside(_, _, _) {
    identical(before, after)
  }

  prove if call is :change_name(_) { identical(before, after) }

  // Second, the states that are left look alike. The calls are in the same order.
  spec still_alike = look_alike(first_left, second_left, user.id)
  prove if call is :update(_, _) | :delete(_, _) | :open(_, _, _) { still_alike }
  prove if call is :open_second(_, _) { still_alike }  // Its loop of lockouts takes a whole search.
  prove if call is :move_closing(_, _, _) | :close(_, _, _) | :withdraw(_, _) { still_alike }
  prove if call is :cast(_, _, _) | :take_back(_, _, _) | :step_aside(_, _, _) { still_alike }

  // A new name is left on many cases at once, so the last step needs to know that they're the same
  // cases as before, and that the names still match.
  prove if call is :change_name(_) {
    identical(first_left.names, second_left.names)
      and identical(first_left.cases, first.cases)
      and identical(second_left.cases, second.cases)
  }

  prove if call is :change_name(_) { still_alike }
  proof_only(
    identical(before, after)
      and (call is :create(_) or look_alike(first_left, second_left, user.id))
  )
}

// Locking a judge out writes to their cases, yet the admin gets the same reply in any two states.
pub fn hides_a_judges_cases_from_an_admin(
  first: State,
  second: State,
  tx: Tx,
  staff: Staff,
  call: AccountCall,
) -> ProofOnly<Bool> fails nothing {
  claim result

  before = reply(() => change_account(call, staff, copy first, copy tx))
  after = reply(() => change_account(call, staff, copy second, copy tx))
  proof_only(identical(before, after))
}

pub type AccountCall = set_disabled(id: Text, is_disabled: Bool) | withdraw(id: Text)

fn change_account(call: AccountCall, staff: Staff, take db: State, take tx: Tx) {
  // allow(lost-edit): a proof only asks what the call would reply, so nothing is saved.
  match call {
    :set_disabled(id, is_disabled) => people.set_disabled(staff, edit db, edit tx, id, is_disabled)
    :withdraw(id) => people.withdraw(staff, edit db, edit tx, id)
  }
}

// Whatever is worked out from one case's rows is the same in two states that agree on that case.
// The prover can't see by itself that a `filter` keeps the same judges in both, so `filter_same`
// tells it.
proof fn reads_alike(first: State, second: State, user: User, id: Str, round: Round, saved: Case) {
  require identical(first.names, second.names), agree_on(first, second, id)
  claim identical(
    cases.seats(first, user, id, round, saved),
    cases.seats(second, user, id, round, saved),
  )
  claim identical(
    lockouts.on_vote(first, id, round, saved),
    lockouts.on_vote(second, id, round, saved),
  )
  claim if round == saved.round() {
    first.count_sitting(id, saved) == second.count_sitting(id, saved)
  }

  claim identical(
    counting.of(first, user, id, round, saved),
    counting.of(second, user, id, round, saved),
  )
  claim if round == saved.round() {
    identical(docket.entry(first, user, id, saved), docket.entry(second, user, id, saved))
  }

  counting.counts_alike(first, second, user, id, round, saved)
  filter_same(
    saved.setup.panel,
    judge_id => not first.is_aside(id, round, judge_id),
    judge_id => not second.is_aside(id, round, judge_id),
  )
}
