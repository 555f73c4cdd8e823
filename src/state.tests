// These tests break each rule in `State.rules` on purpose. The mutations never do, so nothing else
// would notice if a rule were weakened or removed.

import ./case { draft_by }

// Returns whether the rules let `user_id` make this edit, starting from a State in which Ann has
// one draft.
fn is_allowed(user_id: Str, role: Int = 0, make_edit: fn(edit State)) -> Bool {
  var before = State {}
  before.cases.insert("1", draft_by("ann"))
  var after = copy before, tx = saved_state.fake_tx(user_id, Moment.epoch(), role)
  make_edit(edit after)
  saved_state.run_rules(before, after, edit tx)
  tx.broken_rule is none  // It's an Error, whose text() is the rule's message, or else its name.
}

test "only a clerk can set someone else's name" {
  expect is_allowed("ann", current => current.names.put("ann", "Ann"))
  expect not is_allowed("bo", current => current.names.put("ann", "Ann"))
  expect is_allowed("bo", Role.clerk.rank(), current => current.names.put("ann", "Ann"))
}

test "only its own clerk sets out or changes a case" {
  clerk = Role.clerk.rank()
  expect is_allowed("ann", clerk, current => current.cases.put("2", draft_by("ann")))
  expect is_allowed("ann", clerk, current => current.cases.remove("1"))
  expect not is_allowed("bo", current => current.cases.put("2", draft_by("bo")))
  expect not is_allowed("bo", clerk, current => current.cases.put("2", draft_by("ann")))
  expect not is_allowed("bo", clerk, current => current.cases.put("1", draft_by("bo")))
  expect not is_allowed("bo", clerk, current => current.cases.remove("1"))
}
