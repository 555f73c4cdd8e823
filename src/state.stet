// What the server saves, and the rules that it follows. Rows are held in memory, and each change is
// synced to a log on disk before the reply is sent.
part rules/names, rules/cases, rules/votes, rules/ballots

import server/members
import server/private_rows { Private }
import server/saved_state
import server/store
import ../share/findings { Findings }
import ../share/judgment
import ../share/names { fault }
import ../share/setup { has_distinct_ids, quorum }
import ../share/tally { tally }
import ../share/vote { Round }
import ./case { Ballot, Case, Cases, SeatKey }
import ./kept_names { Kind }
import ./record
import ./roles { Role }

// A form shows the message that follows each `where`.
pub type UserName = Text
  where not it.is_blank() and it.char_count() <= 100, "Enter a name of up to 100 characters."

pub type State {
  // By user id. Show these to others, and not email addresses.
  pub names: store.Table<Text, UserName> = store.Table(),
  pub cases: Cases = store.Table(),  // by id

  // Anyone on a case may know that a ballot is there, and access.ballot says who may look inside.
  pub ballots: store.Table<SeatKey, Private<Ballot>> = store.Table(),

  // When each judge who has stepped aside did so, under the vote that they left.
  pub recusals: store.Table<SeatKey, Moment> = store.Table(),

  // When each judge was first found to be locked out during a vote.
  pub lockouts: store.Table<SeatKey, Moment> = store.Table(),

  // What a judge or a clerk was called as a vote ended, if they've changed their name since.
  pub former_names: store.Table<SeatKey, UserName> = store.Table(),

  // What a judge was called as a case opened, if they changed their name before this vote ended.
  pub seated_names: store.Table<SeatKey, UserName> = store.Table(),
}

pub State is store.Tables {
  ballots as store.key_version(2, by: in_first_vote)
  recusals as store.key_version(2, by: in_first_vote)
  lockouts as store.key_version(2, by: in_first_vote)
}

// A case used to have just one vote.
fn in_first_vote(old: (Text, Text)) -> SeatKey? { (old.0, 1, old.1) }

pub const database = saved_state.Database<State>.new()

// Users sign in with an email address that they've shown is theirs. Their session is in a cookie.
pub const store_options: saved_state.Options = saved_state.Options {
  members: members.Options {
    token_transport: :cookie,
    names: :confirmed_emails,
    // An admin who leaves can be removed by another, so any admin can demote or disable the rest.
    top_role: Role.admin.rank(),
  },
}

pub State is saved_state.Stored {
  keeps_members = true
  keeps_jobs = true
  staff_role = Role.clerk.rank()  // The lowest rank for an export that takes `Staff`.

  // This runs after every change, whichever mutation, job or sign-up made it. If a rule is broken,
  // nothing is saved. The rules are in rules/, where the `proved require` after each one has it
  // proved of every such change too. state.tests breaks each one on purpose.
  fn rules(before: State, after: State, edit tx: saved_state.Tx) {
    // A new table won't compile until it's listed here, so give it rules too.
    State {
      names: _,
      cases: _,
      ballots: _,
      recusals: _,
      lockouts: _,
      former_names: _,
      seated_names: _,
    } = after

    guard_names(before, after, edit tx)
    guard_kept_names(before, after, edit tx)
    guard_cases(before, after, edit tx)
    guard_order_of_votes(before, after, edit tx)
    guard_closing(before, after, edit tx)
    guard_ballots(before, after, edit tx)
    guard_recusals(before, after, edit tx)
    guard_lockouts(before, after, edit tx)

    // So a result never changes. Nor does a judgment, since no vote follows the one that gave it.
    if not tx.skips_proof {
      proved require record.keeps_ended_votes(before, after)
      proved require record.keeps_their_names(before, after)
      proved require record.keeps_seated_names(before, after)
    }
  }
}

// A judge who left the first vote stays aside, and one who left the second still sat in the first.
pub fn State.is_aside(self, id: Str, round: Round, judge_id: Str) -> Bool {
  @recusals.has((id, 1, judge_id)) or (round == 2 and @recusals.has((id, 2, judge_id)))
}

// In the case's latest vote.
pub fn State.count_sitting(self, id: Str, case: Case) -> Size {
  case.setup.panel.count(judge_id => not @is_aside(id, case.round(), judge_id))
}

pub fn State.may_vote(self, id: Str, round: Round, judge_id: Str, now: Moment) -> Bool {
  case = @cases.get(id) else return false
  case.round() == round
    and case.takes_ballots(now)
    and case.setup.panel.has(judge_id)
    and not @is_aside(id, round, judge_id)
}
