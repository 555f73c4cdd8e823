// The rules about when a case's first and second votes open and close. In each, a case is none
// before it's added and after it's removed.
part of state

fn guard_order_of_votes(before: State, after: State, edit tx: saved_state.Tx) {
  in_order = tx.keeps_rule(
    "each vote only goes forward, and its end is final",
    after.cases.all_changes(before.cases, (_, old_case, new_case) => {
      is_in_order(old_case, new_case, tx.now)
    }),
  )
  proved require in_order

  only_if_divided = tx.keeps_rule(
    "a second vote only follows a first that gave no judgment",
    after.cases.all_changes(before.cases, (id, old_case, new_case) => {
      case = old_case else return true
      case.round() == 2 or new_case?.round() != 2 or is_divided(before, id, case)
    }),
  )
  proved require only_if_divided
}

fn is_in_order(old_case: Case?, new_case: Case?, now: Moment) -> Bool {
  if old_case?.first_closed_at != new_case?.first_closed_at {
    return old_case?.first_closed_at is none
      and old_case?.stage is some(:closed(at))
      and new_case?.first_closed_at == at
      and new_case?.stage is some(:open(_))
  }

  match (old_case?.stage, new_case?.stage) {
    (none, some(:draft)) | (some(:draft), none | some(:draft | :open(_))) => true
    (some(:open(_)), some(:closed(_) | :no_quorum(_))) => true
    (some(:open(closes_at)), some(:open(_) | :withdrawn(_))) => now < closes_at
    else => old_case == new_case
  }
}

// Whether the first vote's two counts neither both allow the appeal nor both dismiss it. This
// reads the ballots by itself, since it checks what counting.stet found. Don't merge them.
fn is_divided(db: State, id: Str, case: Case) -> Bool {
  claim result == not judgment.is_agreed(record.count(db, id, 1, case))

  sitting = case.setup.panel.filter(judge_id => not db.is_aside(id, 1, judge_id))
  bench = sitting.map(judge_id => first_findings(db, id, judge_id))
  totals = tally(case.setup.needs, case.setup.questions.size, bench, case.setup.governs)
  totals.by_judge != totals.by_question or totals.by_judge is :undecided
}

fn first_findings(db: State, id: Str, judge_id: Str) -> Findings? {
  stored = try db.ballots.get((id, 1, judge_id))
  stored.read(private_rows.read_as(judge_id))?.findings
}

fn guard_closing(before: State, after: State, edit tx: saved_state.Tx) {
  never_sooner = tx.keeps_rule(
    "a closing time never moves earlier",
    after.cases.all_changes(before.cases, (_, old_case, new_case) => {
      match (old_case?.stage, new_case?.stage) {
        (some(:open(old_time)), some(:open(new_time))) => old_time <= new_time
        else => true
      }
    }),
  )
  proved require never_sooner

  awaits_every_ballot = tx.keeps_rule(
    "no case closes early unless every sitting judge has voted",
    after.cases.all_changes(before.cases, (id, old_case, new_case) => {
      case = old_case else return true
      is_early = case.takes_ballots(tx.now) and new_case?.stage is some(:closed(_) | :no_quorum(_))
      not is_early
        or case.setup.panel.all(
          judge_id => after.ballots.has((id, case.round(), judge_id))
            or after.is_aside(id, case.round(), judge_id)
        )
    }),
  )
  proved require awaits_every_ballot

  goes_by_quorum = tx.keeps_rule(
    "closing decides a case just when it has a quorum",
    after.cases.all_changes(before.cases, (id, _, new_case) => {
      case = new_case else return true
      match case.stage {
        :closed(_) => after.count_sitting(id, case) >= quorum
        :no_quorum(_) => after.count_sitting(id, case) < quorum
        else => true
      }
    }),
  )
  proved require goes_by_quorum
}
