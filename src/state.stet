// What the server saves, and the rules that it follows. Rows are held in memory, and each change is
// synced to a log on disk before the reply is sent.
import server/members
import server/private_rows { Private }
import server/saved_state
import server/store
import ./case { Ballot, Case, Cases }
import ./roles { Role }

// A form shows the message that follows each `where`.
pub type UserName = Text
  where not it.is_blank() and it.char_count() <= 100, "Enter a name of up to 100 characters."

pub type State {
  // By user id. Show these to others, and not email addresses.
  pub names: store.Table<Text, UserName> = store.Table(),
  pub cases: Cases = store.Table(),  // by id

  // By case and judge. Anyone on a case may know that a ballot is there, and access.ballot says who
  // may look inside.
  pub ballots: store.Table<(Text, Text), Private<Ballot>> = store.Table(),

  // When each judge who has stepped aside did so, by case and judge.
  pub recusals: store.Table<(Text, Text), Moment> = store.Table(),
}

pub State is store.Tables

pub const database = saved_state.Database<State>.new()

// Users sign in with an email address that they've shown is theirs. Their session is in a cookie.
pub const store_options: saved_state.Options = saved_state.Options {
  members: members.Options {
    token_transport: :cookie,
    names: :confirmed_emails,
    // An admin who leaves can be removed by another, so any admin can demote or disable the rest.
    top_role: Role.admin.rank(),
  },
}

pub State is saved_state.Stored {
  keeps_members = true
  keeps_jobs = true
  staff_role = Role.clerk.rank()  // The lowest rank for an export that takes `Staff`.

  // This runs after every change, whichever mutation, job or sign-up made it. If a rule is broken,
  // nothing is saved. state.tests breaks each one on purpose.
  fn rules(before: State, after: State, edit tx: saved_state.Tx) {
    State { names, cases, ballots, recusals } = after

    only_own_name = names.all_changes(before.names, (member_id, _, _) => member_id == tx.user_id)
    tx.guard_rule(
      "only a clerk can set someone else's name",
      only_own_name or tx.role >= Role.clerk.rank(),
    )

    is_clerk = tx.role >= Role.clerk.rank()
    by_own_clerk = cases.all_changes(before.cases, (_, was, now) => {
      closes_on_time(was, now, tx.now)
        or (is_clerk
          and (was is none or was?.clerk_id == tx.user_id)
          and (now is none or now?.clerk_id == tx.user_id))
    })

    kept_by_own_clerk = tx.keeps_rule("only its own clerk sets out or changes a case", by_own_clerk)
    proved require kept_by_own_clerk

    is_fixed = cases.all_changes(before.cases, (_, was, now) => {
      was is none
        or was?.stage == :draft
        or (was?.setup == now?.setup and was?.clerk_id == now?.clerk_id)
    })

    kept_fixed =
      tx.keeps_rule("once voting opens, a case's questions and panel are fixed", is_fixed)
    proved require kept_fixed

    in_order = cases.all_changes(before.cases, (_, was, now) => is_in_order(was, now, tx.now))
    kept_in_order = tx.keeps_rule("a case only goes forward, and its end is final", in_order)
    proved require kept_in_order

    by_own_judge = ballots.all_changes(before.ballots, ((id, judge_id), _, _) => {
      judge_id == tx.user_id and before.may_vote(id, judge_id, tx.now)
    })

    kept_by_own_judge =
      tx.keeps_rule("only a sitting judge touches their vote, and only in time", by_own_judge)
    proved require kept_by_own_judge

    is_whole = ballots.all_changes(before.ballots, ((id, judge_id), _, now) => {
      stored = now else return true
      ballot = stored.read(private_rows.read_as(judge_id)) else return false
      cases.get(id) is some(case) and case.accepts(ballot.vote)
    })

    kept_whole =
      tx.keeps_rule("a vote answers every question, and a dismissal names no amount", is_whole)
    proved require kept_whole

    by_own_choice = recusals.all_changes(before.recusals, ((id, judge_id), _, _) => {
      judge_id == tx.user_id and before.may_vote(id, judge_id, tx.now)
    })

    kept_by_own_choice =
      tx.keeps_rule("a judge steps aside by choice, in time and for good", by_own_choice)
    proved require kept_by_own_choice
  }
}

fn State.may_vote(self, id: Str, judge_id: Str, time: Moment) -> Bool {
  case = @cases.get(id) else return false
  case.takes_votes(time) and case.setup.panel.has(judge_id) and not @recusals.has((id, judge_id))
}

// In these two, `was` is none for a case that's being added, and `now` for one that's being
// removed.

fn closes_on_time(was: Case?, now: Case?, time: Moment) -> Bool {
  was?.stage is some(:open(closes_at)) and closes_at <= time and now?.stage is some(:closed(_))
}

fn is_in_order(was: Case?, now: Case?, time: Moment) -> Bool {
  match (was?.stage, now?.stage) {
    (none, some(:draft)) | (some(:draft), none | some(:draft | :open(_))) => true
    (some(:open(_)), some(:closed(_))) => true
    (some(:open(closes_at)), some(:open(_) | :withdrawn(_))) => time < closes_at
    else => was == now
  }
}
