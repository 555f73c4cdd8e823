// What the server saves, and the rules that it follows. Rows are held in memory, and each change is
// synced to a log on disk before the reply is sent.
import server/members
import server/private_rows { Private }
import server/saved_state
import server/store
import ../share/judgment
import ../share/names { fault }
import ../share/setup { has_distinct_ids, quorum }
import ../share/tally { tally }
import ../share/vote { Round, Vote }
import ./case { Ballot, Case, Cases, SeatKey }
import ./record
import ./roles { Role }

// A form shows the message that follows each `where`.
pub type UserName = Text
  where not it.is_blank() and it.char_count() <= 100, "Enter a name of up to 100 characters."

pub type State {
  // By user id. Show these to others, and not email addresses.
  pub names: store.Table<Text, UserName> = store.Table(),
  pub cases: Cases = store.Table(),  // by id

  // Anyone on a case may know that a ballot is there, and access.ballot says who may look inside.
  pub ballots: store.Table<SeatKey, Private<Ballot>> = store.Table(),

  // When each judge who has stepped aside did so, under the vote that they left.
  pub recusals: store.Table<SeatKey, Moment> = store.Table(),

  // When each judge was first found to be locked out during a vote.
  pub lockouts: store.Table<SeatKey, Moment> = store.Table(),

  // What a judge or a clerk was called as a vote ended, if they've changed their name since.
  pub former_names: store.Table<SeatKey, UserName> = store.Table(),

  // What a judge was called as a case opened, if they changed their name before this vote ended.
  pub seated_names: store.Table<SeatKey, UserName> = store.Table(),
}

pub State is store.Tables {
  ballots as store.key_version(2, by: in_first_vote)
  recusals as store.key_version(2, by: in_first_vote)
  lockouts as store.key_version(2, by: in_first_vote)
}

// A case used to have just one vote.
fn in_first_vote(old: (Text, Text)) -> SeatKey? { (old.0, 1, old.1) }

pub const database = saved_state.Database<State>.new()

// Users sign in with an email address that they've shown is theirs. Their session is in a cookie.
pub const store_options: saved_state.Options = saved_state.Options {
  members: members.Options {
    token_transport: :cookie,
    names: :confirmed_emails,
    // An admin who leaves can be removed by another, so any admin can demote or disable the rest.
    top_role: Role.admin.rank(),
  },
}

pub State is saved_state.Stored {
  keeps_members = true
  keeps_jobs = true
  staff_role = Role.clerk.rank()  // The lowest rank for an export that takes `Staff`.

  // This runs after every change, whichever mutation, job or sign-up made it. If a rule is broken,
  // nothing is saved. state.tests breaks each one on purpose.
  fn rules(before: State, after: State, edit tx: saved_state.Tx) {
    State { names, cases, ballots, recusals, lockouts, former_names, seated_names } = after
    is_clerk = tx.role >= Role.clerk.rank()

    only_own_name = names.all_changes(before.names, (member_id, _, _) => member_id == tx.user_id)
    kept_own_name =
      tx.keeps_rule("only a clerk can set someone else's name", only_own_name or is_clerk)
    proved require kept_own_name

    by_its_owner = names.all_changes(before.names, (member_id, old_name, new_name) => {
      old_name is none or (member_id == tx.user_id and new_name is not none)
    })

    kept_by_its_owner =
      tx.keeps_rule("only its owner changes a name, and nobody removes one", by_its_owner)
    proved require kept_by_its_owner

    // This isn't in UserName's `where`, since a name that an earlier release saved has to be kept.
    is_legible = names.all_changes(before.names, (_, _, new_name) => {
      name = new_name else return true
      fault(name) is none
    })

    kept_legible = tx.keeps_rule(
      "a new name shows a letter or a digit, and has no control character",
      is_legible,
    )
    proved require kept_legible

    // A case only holds its people's ids, so these two keep the names on an ended vote as they
    // were.
    leaves_old_name = names.all_changes(before.names, (member_id, old_name, _) => {
      old_name is none
        or cases
          .all_with_key(it => it.person, member_id)
          .keys()
          .all(
            id => not after.lacks_former_name(id, 1, member_id)
              and not after.lacks_former_name(id, 2, member_id)
          )
    })

    kept_old_name =
      tx.keeps_rule("a new name leaves the old one on each vote that has ended", leaves_old_name)
    proved require kept_old_name

    as_it_was = former_names.all_changes(before.former_names, ((id, round, person_id), _, name) => {
      before.lacks_former_name(id, round, person_id) and name == before.names.get(person_id)
    })

    kept_as_it_was =
      tx.keeps_rule("a former name is the one that a vote ended with, for good", as_it_was)
    proved require kept_as_it_was

    // These two do the same for the names that a case opened with.
    leaves_seated_name = names.all_changes(before.names, (member_id, old_name, _) => {
      old_name is none
        or cases
          .all_with_key(it => it.person, member_id)
          .keys()
          .all(
            id => not after.lacks_seated_name(id, 1, member_id)
              and not after.lacks_seated_name(id, 2, member_id)
          )
    })

    kept_seated_name =
      tx.keeps_rule("a new name leaves the seated one on each vote to come", leaves_seated_name)
    proved require kept_seated_name

    as_seated = seated_names.all_changes(before.seated_names, ((id, round, judge_id), _, name) => {
      before.lacks_seated_name(id, round, judge_id) and name == before.names.get(judge_id)
    })

    kept_as_seated =
      tx.keeps_rule("a seated name is the one that a case opened with, for good", as_seated)
    proved require kept_as_seated

    by_own_clerk = cases.all_changes(before.cases, (_, old_case, new_case) => {
      closes_on_time(old_case, new_case, tx.now)
        or (is_clerk
          and (old_case is none or old_case?.clerk_id == tx.user_id)
          and (new_case is none or new_case?.clerk_id == tx.user_id))
    })

    kept_by_own_clerk = tx.keeps_rule("only its own clerk sets out or changes a case", by_own_clerk)
    proved require kept_by_own_clerk

    ids_differ = cases.all_new_values(
      before.cases,
      case => case.setup.questions,
      questions => has_distinct_ids(questions),
    )

    kept_ids_differ = tx.keeps_rule("no two of a case's questions share an id", ids_differ)
    proved require kept_ids_differ

    is_fixed = cases.all_changes(before.cases, (_, old_case, new_case) => {
      old_case is none
        or old_case?.stage == :draft
        or (old_case?.setup == new_case?.setup and old_case?.clerk_id == new_case?.clerk_id)
    })

    kept_fixed =
      tx.keeps_rule("once voting opens, a case's questions, count and panel are fixed", is_fixed)
    proved require kept_fixed

    keeps_its_rules = cases.all_changes(before.cases, (_, old_case, new_case) => {
      case = new_case else return true
      if old_case is some(was) and was.stage is not :draft {
        case.gives_judgment == was.gives_judgment
      } else {
        case.gives_judgment or case.stage is :draft
      }
    })

    kept_its_rules =
      tx.keeps_rule("only a case that was opened under the old rules has them", keeps_its_rules)
    proved require kept_its_rules

    in_order = cases.all_changes(
      before.cases,
      (_, old_case, new_case) => is_in_order(old_case, new_case, tx.now),
    )
    kept_in_order = tx.keeps_rule("each vote only goes forward, and its end is final", in_order)
    proved require kept_in_order

    only_if_divided = cases.all_changes(before.cases, (id, old_case, new_case) => {
      case = old_case else return true
      case.round() == 2 or new_case?.round() != 2 or is_divided(before, id, case)
    })

    kept_only_if_divided =
      tx.keeps_rule("a second vote only follows a first that gave no judgment", only_if_divided)
    proved require kept_only_if_divided

    never_sooner = cases.all_changes(before.cases, (_, old_case, new_case) => {
      match (old_case?.stage, new_case?.stage) {
        (some(:open(old_time)), some(:open(new_time))) => old_time <= new_time
        else => true
      }
    })

    kept_never_sooner = tx.keeps_rule("a closing time never moves earlier", never_sooner)
    proved require kept_never_sooner

    awaits_every_vote = cases.all_changes(before.cases, (id, old_case, new_case) => {
      case = old_case else return true
      is_early = case.takes_votes(tx.now) and new_case?.stage is some(:closed(_) | :no_quorum(_))
      not is_early
        or case.setup.panel.all(
          judge_id => ballots.has((id, case.round(), judge_id))
            or after.is_aside(id, case.round(), judge_id)
        )
    })

    kept_every_vote =
      tx.keeps_rule("no case closes early unless every sitting judge has voted", awaits_every_vote)
    proved require kept_every_vote

    goes_by_quorum = cases.all_changes(before.cases, (id, _, new_case) => {
      case = new_case else return true
      match case.stage {
        :closed(_) => after.count_sitting(id, case) >= quorum
        :no_quorum(_) => after.count_sitting(id, case) < quorum
        else => true
      }
    })

    kept_quorum = tx.keeps_rule("closing decides a case just when it has a quorum", goes_by_quorum)
    proved require kept_quorum

    by_own_judge = ballots.all_changes(before.ballots, ((id, round, judge_id), _, _) => {
      judge_id == tx.user_id and before.may_vote(id, round, judge_id, tx.now)
    })

    kept_by_own_judge =
      tx.keeps_rule("only a sitting judge touches their vote, and only in time", by_own_judge)
    proved require kept_by_own_judge

    is_whole = ballots.all_changes(before.ballots, ((id, _, judge_id), _, new_row) => {
      stored = new_row else return true
      ballot = stored.read(private_rows.read_as(judge_id)) else return false
      cases.get(id) is some(case) and case.accepts(ballot.vote)
    })

    kept_whole =
      tx.keeps_rule("a vote answers every question, and names an amount only if it may", is_whole)
    proved require kept_whole

    by_own_choice = recusals.all_changes(before.recusals, ((id, round, judge_id), _, _) => {
      judge_id == tx.user_id and before.may_vote(id, round, judge_id, tx.now)
    })

    kept_by_own_choice =
      tx.keeps_rule("a judge steps aside by choice, in time and for good", by_own_choice)
    proved require kept_by_own_choice

    leaves_no_vote = recusals.all_changes(before.recusals, (key, _, _) => not ballots.has(key))
    kept_no_vote = tx.keeps_rule("a judge who steps aside leaves no vote behind", leaves_no_vote)
    proved require kept_no_vote

    during_voting = lockouts.all_changes(before.lockouts, ((id, round, judge_id), old_row, _) => {
      old_row is none and after.may_vote(id, round, judge_id, tx.now)
    })

    kept_during_voting =
      tx.keeps_rule("a lockout is a sitting judge's, noted in time and for good", during_voting)
    proved require kept_during_voting

    // So a result never changes. Nor does a judgment, since no vote follows the one that gave it.
    if not tx.skips_proof {
      proved require record.keeps_ended_votes(before, after)
      proved require record.keeps_their_names(before, after)
      proved require record.keeps_seated_names(before, after)
    }
  }
}

// A judge who left the first vote stays aside, and one who left the second still sat in the first.
pub fn State.is_aside(self, id: Str, round: Round, judge_id: Str) -> Bool {
  @recusals.has((id, 1, judge_id)) or (round == 2 and @recusals.has((id, 2, judge_id)))
}

// In the case's latest vote.
pub fn State.count_sitting(self, id: Str, case: Case) -> Size {
  case.setup.panel.count(judge_id => not @is_aside(id, case.round(), judge_id))
}

pub fn State.may_vote(self, id: Str, round: Round, judge_id: Str, now: Moment) -> Bool {
  case = @cases.get(id) else return false
  case.round() == round
    and case.takes_votes(now)
    and case.setup.panel.has(judge_id)
    and not @is_aside(id, round, judge_id)
}

// Whether this vote has ended, and would still show any new name that this person took.
fn State.lacks_former_name(self, id: Str, round: Round, person_id: Str) -> Bool {
  not @former_names.has((id, round, person_id)) and @cases.get(id)?.has_ended(round) == true
}

// Whether this vote has yet to end, and would take any new name for the one that this judge was
// seated under.
fn State.lacks_seated_name(self, id: Str, round: Round, judge_id: Str) -> Bool {
  not @seated_names.has((id, round, judge_id))
    and @cases.get(id)?.has_yet_to_name(round, judge_id) == true
}

// Whether the first vote's two counts neither both allow the appeal nor both dismiss it.
fn is_divided(db: State, id: Str, case: Case) -> Bool {
  claim result == not judgment.is_agreed(record.count(db, id, 1, case))

  sitting = case.setup.panel.filter(judge_id => not db.is_aside(id, 1, judge_id))
  bench = sitting.map(judge_id => first_vote(db, id, judge_id))
  totals = tally(case.setup.needs, case.setup.questions.size, bench, case.setup.governs)
  totals.by_judge != totals.by_question or totals.by_judge is :undecided
}

fn first_vote(db: State, id: Str, judge_id: Str) -> Vote? {
  stored = try db.ballots.get((id, 1, judge_id))
  stored.read(private_rows.read_as(judge_id))?.vote
}

// In these two, a case is none before it's added and after it's removed.

fn closes_on_time(old_case: Case?, new_case: Case?, now: Moment) -> Bool {
  old_case?.stage is some(:open(closes_at))
    and closes_at <= now
    and new_case?.stage is some(:closed(_) | :no_quorum(_))
}

fn is_in_order(old_case: Case?, new_case: Case?, now: Moment) -> Bool {
  if old_case?.first_closed_at != new_case?.first_closed_at {
    return old_case?.first_closed_at is none
      and old_case?.stage is some(:closed(at))
      and new_case?.first_closed_at == at
      and new_case?.stage is some(:open(_))
  }

  match (old_case?.stage, new_case?.stage) {
    (none, some(:draft)) | (some(:draft), none | some(:draft | :open(_))) => true
    (some(:open(_)), some(:closed(_) | :no_quorum(_))) => true
    (some(:open(closes_at)), some(:open(_) | :withdrawn(_))) => now < closes_at
    else => old_case == new_case
  }
}
