// Proofs that a sealed ballot makes no difference to what others are shown. Nothing calls these.
//
// The `prove` and `proof` lines only guide the prover, and don't change what's claimed. It can't
// see by itself that a `filter` over a panel keeps the same judges in two states. So a call that
// counts a vote needs `counts_alike`, and one that marks lockouts needs `keeps_out_alike`.
import server/backend { Tx, User }
import server/private_rows { Private }
import ../share/vote { Round }
import ./access
import ./case { Ballot, SeatKey }
import ./cases
import ./docket
import ./every_call { Mutation }
import ./counting
import ./lockouts
import ./state { State }

// Swaps any sealed ballot but the user's own for any other, and asks for any case before and after.
pub fn hides_ballots_on_a_case(
  edit db: State,
  user: User,
  asked_id: Text,
  key: SeatKey,
  other: Ballot,
) -> ProofOnly<Bool> fails nothing {
  claim result

  if not is_sealed_from(user, db, key) { return proof_only(true) }
  before = reply(() => cases.file(user, db, asked_id))
  spec first = db
  db.ballots.put(key, Private(key.2, other))

  // The screen has the first vote and the latest.
  if db.cases.get(asked_id) is some(saved) {
    proof counting.counts_alike(first, db, user, asked_id, 1, saved)
    proof counting.counts_alike(first, db, user, asked_id, saved.round(), saved)
    prove identical(
      cases.vote(first, user, asked_id, 1, saved),
      cases.vote(db, user, asked_id, 1, saved),
    )
  }

  after = reply(() => cases.file(user, db, asked_id))
  proof_only(identical(before, after))
}

// The same for the user's docket.
pub fn hides_ballots_on_the_docket(
  edit db: State,
  user: User,
  key: SeatKey,
  other: Ballot,
) -> ProofOnly<Bool> fails nothing {
  claim result

  if not is_sealed_from(user, db, key) { return proof_only(true) }
  before = reply(() => docket.list(user, db))
  spec first = db
  db.ballots.put(key, Private(key.2, other))

  // Each entry is the same, since all that it takes from inside a ballot is the latest count.
  prove every (id, saved) in access.cases(db.cases, user) {
    identical(docket.entry(first, user, id, saved), docket.entry(db, user, id, saved))
  } by {
    prove identical(
      counting.of(first, user, id, saved.round(), saved),
      counting.of(db, user, id, saved.round(), saved),
    )
  }

  after = reply(() => docket.list(user, db))
  proof_only(identical(before, after))
}

// The same for any mutation. Its reply or refusal is the same, and so is everything else that it
// leaves saved, so it can't copy the ballot to somewhere that's shown.
pub fn hides_ballots_from_mutations(
  db: State,
  tx: Tx,
  user: User,
  call: Mutation,
  key: SeatKey,
  other: Ballot,
) -> ProofOnly<Bool> fails nothing {
  claim result

  if not is_sealed_from(user, db, key) { return proof_only(true) }
  if call is :open_second(id, closes_at) {
    return hides_ballots_from_open_second(db, tx, user, id, closes_at, key, other)
  }

  var swapped = copy db
  swapped.ballots.put(key, Private(key.2, other))
  (before, first) = every_call.outcome(call, user, copy db, copy tx)
  (after, second) = every_call.outcome(call, user, take swapped, copy tx)

  // First, the replies are the same. `cases call` goes through every call, so a new one needs no
  // step unless that search runs out. Then give it one of its own, as change_name has.
  prove if call is :change_name(_) { identical(before, after) }
  prove identical(before, after) by { cases call }

  // Second, so is what's saved. Ballots and cases, which most calls edit, get a search each.
  prove first.ballots.differs_only_at(second.ballots, key) by { cases call }
  prove identical(first.cases.contents(), second.cases.contents()) by { cases call }
  prove differ_only_in_ballot(first, second, key) by { cases call }
  proof_only(identical(before, after) and differ_only_in_ballot(first, second, key))
}

// This call has a proof of its own, since it's the only one that counts a vote.
fn hides_ballots_from_open_second(
  db: State,
  tx: Tx,
  user: User,
  id: Text,
  closes_at: Moment,
  key: SeatKey,
  other: Ballot,
) -> ProofOnly<Bool> fails nothing {
  proved require is_sealed_from(user, db, key)
  claim result

  var swapped = copy db
  swapped.ballots.put(key, Private(key.2, other))
  if db.cases.get(id) is some(saved) {
    proof counting.counts_alike(db, swapped, user, id, 1, saved)
    proof lockouts.keeps_out_alike(db, swapped, tx, id, saved.setup.panel)
  }

  (before, first) = every_call.outcome(:open_second(id, closes_at), user, copy db, copy tx)
  (after, second) = every_call.outcome(:open_second(id, closes_at), user, take swapped, copy tx)

  // The reply, and each of the two tables that it edits, get a search of their own.
  prove identical(before, after)
  prove identical(first.cases.contents(), second.cases.contents())
  prove identical(first.lockouts.contents(), second.lockouts.contents())
  proof_only(identical(before, after) and differ_only_in_ballot(first, second, key))
}

// The proofs above only swap a ballot, so they'd miss a copy that its own judge had left elsewhere,
// such as a running total. Here a judge makes the same call twice, with any two ballots sent and
// any two saved before. If both work, they leave nothing different but what's inside that ballot.
pub fn keeps_a_ballot_in_its_row(
  db: State,
  tx: Tx,
  user: User,
  call: Mutation,
  other_call: Mutation,
  id: Text,
  round: Round,
  other: Ballot,
) -> ProofOnly<Bool> fails nothing {
  proved require user.id == tx.user_id and differ_only_in_sheet(call, other_call, id, round)
  claim result

  key = (id, round, tx.user_id)
  var swapped = copy db
  if db.ballots.has(key) { swapped.ballots.put(key, Private(key.2, other)) }
  if call is :open_second(opened_id, _) and db.cases.get(opened_id) is some(saved) {
    proof lockouts.keeps_out_alike(db, swapped, tx, opened_id, saved.setup.panel)
  }

  (before, first) = every_call.outcome(call, user, copy db, copy tx)
  (after, second) = every_call.outcome(other_call, user, take swapped, copy tx)
  if before is :refused(_) | :failed(_) or after is :refused(_) | :failed(_) {
    return proof_only(true)
  }

  // These take what's claimed a part at a time, and hold for any call.
  prove first.ballots.has(key) == second.ballots.has(key)
  prove first.ballots.differs_only_at(second.ballots, key)
  prove differ_only_in_ballot(first, second, key)
  proof_only(
    first.ballots.has(key) == second.ballots.has(key) and differ_only_in_ballot(first, second, key)
  )
}

// Whether these are the same call, but for any ballot that they're sent for this vote. List each
// call that's sent one.
spec fn differ_only_in_sheet(call: Mutation, other_call: Mutation, id: Str, round: Round) -> Bool {
  match (call, other_call) {
    (:cast(one_id, _, one_round), :cast(other_id, _, other_round))
      | (:take_back(one_id, _, one_round), :take_back(other_id, _, other_round)) =>
        one_id == id and other_id == id and one_round == round and other_round == round
    else => identical(call, other_call)
  }
}

spec fn differ_only_in_ballot(first: State, second: State, key: SeatKey) -> Bool {
  // A new table won't compile until it's here.
  State { names, cases, ballots, recusals, lockouts, former_names, seated_names } = first
  identical(names.contents(), second.names.contents())
    and identical(cases.contents(), second.cases.contents())
    and identical(recusals.contents(), second.recusals.contents())
    and identical(lockouts.contents(), second.lockouts.contents())
    and identical(former_names.contents(), second.former_names.contents())
    and identical(seated_names.contents(), second.seated_names.contents())
    and ballots.differs_only_at(second.ballots, key)
}

fn is_sealed_from(user: User, db: State, key: SeatKey) -> Bool {
  (id, round, judge_id) = key
  db.ballots.has(key) and judge_id != user.id and db.cases.get(id)?.has_counted(round) != true
}

// A refusal could give a ballot away too.
pub type Reply<T, E> = shown(T) | refused(E)

pub fn reply<T, E>(ask: fn() -> T fails E) -> Reply<T, E> {
  :shown(ask() catch refusal { return :refused(refusal) })
}
