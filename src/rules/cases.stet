// The rules about who may change a case, and what's fixed once it opens. In each, a case is none
// before it's added and after it's removed.
part of state

fn guard_cases(before: State, after: State, edit tx: saved_state.Tx) {
  by_own_clerk = tx.keeps_rule(
    "only its own clerk sets out or changes a case",
    after.cases.all_changes(before.cases, (_, old_case, new_case) => {
      closes_on_time(old_case, new_case, tx.now)
        or (tx.role >= Role.clerk.rank()
          and (old_case is none or old_case?.clerk_id == tx.user_id)
          and (new_case is none or new_case?.clerk_id == tx.user_id))
    }),
  )
  proved require by_own_clerk

  ids_differ = tx.keeps_rule(
    "no two of a case's questions share an id",
    after.cases.all_new_values(
      before.cases,
      case => case.setup.questions,
      questions => has_distinct_ids(questions),
    ),
  )
  proved require ids_differ

  is_fixed = tx.keeps_rule(
    "once voting opens, a case's questions, count and panel are fixed",
    after.cases.all_changes(before.cases, (_, old_case, new_case) => {
      old_case is none
        or old_case?.stage == :draft
        or (old_case?.setup == new_case?.setup and old_case?.clerk_id == new_case?.clerk_id)
    }),
  )
  proved require is_fixed

  keeps_its_rules = tx.keeps_rule(
    "only a case that was opened under the old rules has them",
    after.cases.all_changes(before.cases, (_, old_case, new_case) => {
      case = new_case else return true
      if old_case is some(was) and was.stage is not :draft {
        case.gives_judgment == was.gives_judgment
      } else {
        case.gives_judgment or case.stage is :draft
      }
    }),
  )
  proved require keeps_its_rules
}

fn closes_on_time(old_case: Case?, new_case: Case?, now: Moment) -> Bool {
  old_case?.stage is some(:open(closes_at))
    and closes_at <= now
    and new_case?.stage is some(:closed(_) | :no_quorum(_))
}
