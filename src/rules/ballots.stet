// The rules about a judge's part in a vote: their ballot, their stepping aside and their lockout.
part of state

fn guard_ballots(before: State, after: State, edit tx: saved_state.Tx) {
  by_own_judge = tx.keeps_rule(
    "only a sitting judge touches their vote, and only in time",
    after.ballots.all_changes(before.ballots, ((id, round, judge_id), _, _) => {
      judge_id == tx.user_id and before.may_vote(id, round, judge_id, tx.now)
    }),
  )
  proved require by_own_judge

  is_whole = tx.keeps_rule(
    "a vote answers every question, and names an amount only if it may",
    after.ballots.all_changes(before.ballots, ((id, _, judge_id), _, new_row) => {
      stored = new_row else return true
      ballot = stored.read(private_rows.read_as(judge_id)) else return false
      after.cases.get(id) is some(case) and case.accepts(ballot.findings)
    }),
  )
  proved require is_whole
}

fn guard_recusals(before: State, after: State, edit tx: saved_state.Tx) {
  by_own_choice = tx.keeps_rule(
    "a judge steps aside by choice, in time and for good",
    after.recusals.all_changes(before.recusals, ((id, round, judge_id), _, _) => {
      judge_id == tx.user_id and before.may_vote(id, round, judge_id, tx.now)
    }),
  )
  proved require by_own_choice

  leaves_no_ballot = tx.keeps_rule(
    "a judge who steps aside leaves no vote behind",
    after.recusals.all_changes(before.recusals, (key, _, _) => not after.ballots.has(key)),
  )
  proved require leaves_no_ballot
}

fn guard_lockouts(before: State, after: State, edit tx: saved_state.Tx) {
  during_voting = tx.keeps_rule(
    "a lockout is a sitting judge's, noted in time and for good",
    after.lockouts.all_changes(before.lockouts, ((id, round, judge_id), old_row, _) => {
      old_row is none and after.may_vote(id, round, judge_id, tx.now)
    }),
  )
  proved require during_voting
}
