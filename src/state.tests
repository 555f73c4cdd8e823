// These tests break each rule in `State.rules` on purpose. The mutations never do, so nothing else
// would notice if a rule were weakened or removed.

import ../share/findings { Amount, Answer }
import ../share/setup { Question, Setup }
import ./case { Stage }

const start = Moment.epoch()
const tomorrow = start + 24h

// A case of two questions, with Bo, Cy and Di on its panel.
fn draft_by(clerk_id: Str) -> Case {
  setup = Setup {
    title: "Marsh v. Tern Ferries",
    questions: [Question { id: 1, text: "A contract?" }, Question { id: 2, text: "A breach?" }],
    panel: ["bo", "cy", "di"].filter(id => id != clerk_id).map(id => Text(id)),
  }

  Case { clerk_id, setup, created_at: Moment.epoch() }
}

// Ann clerks a case at each stage. Each has Bo, Cy and Di on its panel, and Bo has voted. Di has
// stepped aside from the open one and the ready one, in which Cy has voted too. Only Bo still sits
// on the last three.
fn sample_state() -> State {
  var sample = State {}
  stages: List<(Text, Stage)> = [
    ("draft", :draft),
    ("open", :open(tomorrow)),
    ("ready", :open(tomorrow)),
    ("due", :open(start)),
    ("closed", :closed(start)),
    ("withdrawn", :withdrawn(start)),
    ("lone", :open(tomorrow)),
    ("lone and due", :open(start)),
    ("no quorum", :no_quorum(start)),
  ]

  for (id, stage) in stages {
    sample.cases.insert(id, Case { ..draft_by("ann"), stage, gives_judgment: true })
    if stage is not :draft { put_vote(edit sample, id, "bo", [:no, :no]) }
  }

  for id in ["lone", "lone and due", "no quorum"] {
    for judge_id in ["cy", "di"] { sample.recusals.insert((id, 1, judge_id), start) }
  }

  var by_question = Case { ..draft_by("ann"), stage: :open(tomorrow), gives_judgment: true }
  by_question.setup.governs = :by_question
  sample.cases.insert("by question", by_question)
  add_second_votes(edit sample)
  sample.cases.insert("old draft", draft_by("ann"))
  sample.cases.insert("old", Case { ..draft_by("ann"), stage: :open(tomorrow) })
  sample.recusals.insert(("open", 1, "di"), start)
  sample.recusals.insert(("ready", 1, "di"), start)
  put_vote(edit sample, "ready", "cy", [:no, :no])
  sample.lockouts.insert(("open", 1, "bo"), start)
  sample.names.insert("cy", "Cy")
  sample.names.insert("flo", "Flo")
  sample.former_names.insert(("agreed", 1, "cy"), "Si")
  sample.seated_names.insert(("ready", 1, "cy"), "Si")
  sample
}

// Bo and Cy voted in each of these first votes. Di stepped aside from the one that has gone on to a
// second.
fn add_second_votes(edit sample: State) {
  counted = Case { ..draft_by("ann"), stage: :closed(start), gives_judgment: true }
  sample.cases.insert("agreed", counted)
  sample.cases.insert("clash", counted)
  sample.cases.insert("second", Case { ..counted, stage: :open(tomorrow), first_closed_at: start })
  sample.cases.insert("twice", Case { ..counted, first_closed_at: start - 1h })
  for id in ["agreed", "clash", "second", "twice"] {
    put_vote(edit sample, id, "bo", [:yes, :no])
    put_vote(edit sample, id, "cy", if id == "agreed" { [:no, :no] } else { [:no, :yes] })
  }

  sample.recusals.insert(("second", 1, "di"), start)
}

fn put_vote(
  edit current: State,
  id: Str,
  judge_id: Str,
  answers: List<Answer>,
  amount: Amount = 0,
  round: Round = 1,
) {
  ballot = Ballot { findings: Findings { answers, amount }, note: "" }
  current.ballots.put((id, round, judge_id), Private(judge_id, ballot))
}

// Returns whether the rules let `user_id` make this edit to the sample.
fn is_allowed(user_id: Str, role: Int = 0, make_edit: fn(edit State)) -> Bool {
  before = sample_state()
  var after = copy before, tx = saved_state.fake_tx(user_id, start, role)
  make_edit(edit after)
  saved_state.run_rules(before, after, edit tx)
  tx.broken_rule is none
}

// The same for an edit to one case, by someone who is a clerk.
fn may_edit(user_id: Str, id: Str, make_edit: fn(edit Case)) -> Bool {
  is_allowed(user_id, Role.clerk.rank(), current => { _ = current.cases.update(id, make_edit) })
}

test "only a clerk can set someone else's name" {
  expect is_allowed("ann", current => current.names.put("ann", "Ann"))
  expect not is_allowed("bo", current => current.names.put("ann", "Ann"))
  expect is_allowed("bo", Role.clerk.rank(), current => current.names.put("ann", "Ann"))
}

test "only its owner changes a name, and nobody removes one" {
  (user_id, role) =
    each(("flo", 0), ("bo", 0), ("ann", Role.clerk.rank()), ("ed", Role.admin.rank()))
  expect is_allowed(user_id, role, current => current.names.put("flo", "Flo"))
  expect is_allowed(user_id, role, current => current.names.put("flo", "Rex")) == (user_id == "flo")
  expect not is_allowed(user_id, role, current => current.names.remove("flo"))
}

test "a new name shows a letter or a digit, and has no control character" {
  for name in ["\u{200e}", "Flo\u{202e}"] {
    expect not is_allowed("flo", current => current.names.put("flo", name))
    expect not is_allowed("ann", current => current.names.put("ann", name))
  }
}

const ended: List<(Str, Round)> = [
  ("closed", 1), ("withdrawn", 1), ("no quorum", 1), ("clash", 1), ("second", 1), ("twice", 1),
  ("twice", 2),
]

const to_come: List<(Str, Round)> = [
  ("open", 1), ("open", 2), ("ready", 2), ("due", 1), ("due", 2), ("lone", 1), ("lone", 2),
  ("lone and due", 1), ("lone and due", 2), ("by question", 1), ("by question", 2), ("old", 1),
  ("old", 2), ("closed", 2), ("withdrawn", 2), ("no quorum", 2), ("agreed", 2), ("clash", 2),
  ("second", 2),
]

// Cy takes a new name, and leaves her old one on these votes, as a former name or as a seated one.
fn may_rename(as_former: [(Str, Round)], as_seated: [(Str, Round)]) -> Bool {
  is_allowed("cy", current => {
    current.names.put("cy", "Rex")
    for (id, round) in as_former { current.former_names.put((id, round, "cy"), "Cy") }
    for (id, round) in as_seated { current.seated_names.put((id, round, "cy"), "Cy") }
  })
}

test "a new name leaves the old one on each vote that has ended" {
  expect may_rename(ended, to_come)
  for missed in ended {
    expect not may_rename(ended.filter(vote => vote != missed), to_come)
  }
}

test "a new name leaves the seated one on each vote to come" {
  for missed in to_come {
    expect not may_rename(ended, to_come.filter(vote => vote != missed))
  }
}

test "a seated name is the one that a case opened with, for good" {
  expect is_allowed("cy", current => current.seated_names.put(("open", 1, "cy"), "Cy"))
  expect not is_allowed("cy", current => current.seated_names.put(("open", 1, "cy"), "Rex"))
  expect not is_allowed("cy", current => current.seated_names.put(("ready", 1, "cy"), "Cy"))
  expect not is_allowed("cy", current => current.seated_names.remove(("ready", 1, "cy")))
  expect not is_allowed("flo", current => current.seated_names.put(("open", 1, "flo"), "Flo"))
  for (id, round) in ended + [("draft", 1), ("draft", 2)] {
    expect not is_allowed("cy", current => current.seated_names.put((id, round, "cy"), "Cy"))
  }
}

test "a former name is the one that a vote ended with, for good" {
  expect is_allowed("cy", current => current.former_names.put(("closed", 1, "cy"), "Cy"))
  expect not is_allowed("cy", current => current.former_names.put(("closed", 1, "cy"), "Rex"))
  expect not is_allowed("cy", current => current.former_names.put(("agreed", 1, "cy"), "Cy"))
  expect not is_allowed("cy", current => current.former_names.remove(("agreed", 1, "cy")))
  for id in ["draft", "open", "closed", "second"] {
    round: Round = if id is "draft" | "open" { 1 } else { 2 }
    expect not is_allowed("cy", current => current.former_names.put((id, round, "cy"), "Cy"))
  }
}

test "only its own clerk sets out or changes a case" {
  clerk = Role.clerk.rank()
  expect is_allowed("ann", clerk, current => current.cases.put("new", draft_by("ann")))
  expect is_allowed("ann", clerk, current => current.cases.remove("draft"))
  expect not is_allowed("bo", current => current.cases.put("new", draft_by("bo")))
  expect not is_allowed("bo", clerk, current => current.cases.put("new", draft_by("ann")))
  expect not is_allowed("bo", clerk, current => current.cases.put("draft", draft_by("bo")))
  expect not is_allowed("bo", clerk, current => current.cases.remove("draft"))
}

test "only its clerk ends the voting before the closing time" {
  expect may_edit("ann", "ready", case => case.stage = :closed(start))
  expect not may_edit(each("bo", ""), "ready", case => case.stage = :closed(start))
  expect may_edit("", "due", case => case.stage = :closed(start))
}

test "no two of a case's questions share an id" {
  expect may_edit("ann", "draft", case => case.setup.questions[1].id = 3)
  expect not may_edit("ann", "draft", case => case.setup.questions[1].id = 1)

  var twins = draft_by("ann")
  twins.setup.questions[1].id = 1
  expect not is_allowed("ann", Role.clerk.rank(), current => current.cases.put("new", twins))
}

test "once voting opens, a case's questions, count and panel are fixed" {
  expect may_edit("ann", "draft", case => case.setup.needs = :any_of)
  expect may_edit("ann", "draft", case => case.setup.governs = :by_question)
  id = each("open", "due", "closed", "withdrawn", "no quorum")
  expect not may_edit("ann", id, case => case.setup.governs = :by_question)
  expect not may_edit("ann", id, case => case.setup.needs = :any_of)
  expect not may_edit("ann", id, case => case.setup.panel = ["bo", "cy"])
  expect not is_allowed("ann", Role.clerk.rank(), current => current.cases.remove(id))
}

test "only a case that was opened under the old rules has them" {
  expect may_edit("ann", "old", case => case.stage = :withdrawn(start))
  expect not may_edit("ann", "old", case => case.gives_judgment = true)
  expect not may_edit("ann", "open", case => case.gives_judgment = false)
  expect not may_edit("ann", "old draft", case => case.stage = :open(tomorrow))
}

test "each vote only goes forward, and its end is final" {
  expect may_edit("ann", each("draft", "open"), case => case.stage = :open(tomorrow + 1h))
  expect not may_edit("ann", "draft", case => case.stage = :closed(start))
  expect not may_edit("ann", "open", case => case.stage = :draft)
  opened = Case { ..draft_by("ann"), stage: :open(tomorrow), gives_judgment: true }
  expect not is_allowed("ann", Role.clerk.rank(), current => current.cases.put("new", opened))
  expect not may_edit("ann", "withdrawn", case => case.stage = :closed(start))
  id = each("due", "closed", "withdrawn", "no quorum")
  expect not may_edit("ann", id, case => case.stage = :open(tomorrow))
  expect not may_edit("ann", id, case => case.stage = :withdrawn(tomorrow))
}

fn reopen(edit case: Case, first_closed_at: Moment = start) {
  case = Case { ..case, stage: :open(tomorrow), first_closed_at }
}

test "a second vote only follows a first that was counted and gave no judgment" {
  expect may_edit("ann", each("closed", "clash"), case => reopen(edit case))
  for id in ["agreed", "draft", "open", "due", "withdrawn", "no quorum", "twice"] {
    expect not may_edit("ann", id, case => reopen(edit case))
  }

  expect not may_edit("ann", "twice", case => case.stage = :open(tomorrow))
  expect not may_edit("bo", "clash", case => reopen(edit case))
}

test "a second vote changes nothing in the first" {
  expect not may_edit("ann", "clash", case => reopen(edit case, start + 1ms))
  expect not may_edit("ann", "second", case => case.first_closed_at = none)
  expect not may_edit("ann", "second", case => case.first_closed_at = tomorrow)
  for round in 1..=2 {
    is_open = round == 2
    expect is_allowed(
      "bo",
      current => put_vote(edit current, "second", "bo", [:no, :no], round: round),
    ) == is_open
    expect is_allowed("bo", current => current.lockouts.put(("second", round, "bo"), start))
      == is_open
    expect is_allowed("bo", current => {
      current.recusals.put(("second", round, "bo"), start)
      current.ballots.remove(("second", round, "bo"))
    }) == is_open
  }
}

test "a second vote takes nothing from the first, or from a judge who left it" {
  expect not may_edit("ann", "second", case => case.stage = :closed(start))
  expect not is_allowed(
    "di",
    current => put_vote(edit current, "second", "di", [:no, :no], round: 2),
  )
  expect not is_allowed("bo", current => put_vote(edit current, "open", "bo", [:no, :no], round: 2))
}

test "a closing time never moves earlier" {
  expect may_edit("ann", "open", case => case.stage = :open(tomorrow + 1ms))
  expect not may_edit("ann", "open", case => case.stage = :open(tomorrow - 1ms))
}

test "no case closes early unless every sitting judge has voted" {
  stage = each(Stage.closed(start), Stage.closed(tomorrow))
  expect may_edit("ann", "ready", case => case.stage = stage)
  expect not may_edit("ann", "open", case => case.stage = stage)
  expect may_edit("ann", "open", case => case.stage = :withdrawn(start))
}

test "closing decides a case just when it has a quorum" {
  expect may_edit("ann", "ready", case => case.stage = :closed(start))
  expect not may_edit("ann", each("ready", "due"), case => case.stage = :no_quorum(start))

  (user_id, id) = each(("ann", "lone"), ("", "lone and due"))
  expect may_edit(user_id, id, case => case.stage = :no_quorum(start))
  expect not may_edit(user_id, id, case => case.stage = :closed(start))
  expect not may_edit(user_id, "no quorum", case => case.stage = :closed(start))
  expect not may_edit("", "lone", case => case.stage = :no_quorum(start))
}

test "only a sitting judge touches their vote, and only in time" {
  expect is_allowed("cy", current => put_vote(edit current, "open", "cy", [:yes, :no]))
  expect is_allowed("bo", current => current.ballots.remove(("open", 1, "bo")))

  other = each("ann", "di", "ed")
  expect not is_allowed(other, current => put_vote(edit current, "open", other, [:yes, :no]))
  expect not is_allowed(other, current => put_vote(edit current, "open", "cy", [:yes, :no]))
  expect not is_allowed("cy", current => current.ballots.remove(("open", 1, "bo")))

  expect not is_allowed("bo", current => put_vote(edit current, "draft", "bo", [:yes, :no]))
  id = each("due", "closed", "withdrawn", "no quorum")
  expect not is_allowed("bo", current => put_vote(edit current, id, "bo", [:yes, :no]))
  expect not is_allowed("bo", current => current.ballots.remove((id, 1, "bo")))
}

test "a vote answers every question, and names an amount only if it may" {
  expect is_allowed("bo", current => put_vote(edit current, "open", "bo", [:yes, :yes], 5))
  expect not is_allowed("bo", current => put_vote(edit current, "open", "bo", [:yes]))
  expect not is_allowed("bo", current => put_vote(edit current, "open", "bo", [:yes, :no], 5))
  expect is_allowed("bo", current => put_vote(edit current, "by question", "bo", [:yes, :no], 5))
}

test "a ballot belongs to the judge that it's saved under" {
  ballot = Ballot { findings: Findings { answers: [:yes, :no] }, note: "" }
  expect is_allowed("bo", current => current.ballots.put(("open", 1, "bo"), Private("bo", ballot)))
  expect not is_allowed(
    "bo",
    current => current.ballots.put(("open", 1, "bo"), Private("cy", ballot)),
  )
}

test "a judge steps aside by choice, in time and for good" {
  expect is_allowed("cy", current => current.recusals.put(("open", 1, "cy"), start))
  expect not is_allowed(
    each("ann", "bo"),
    current => current.recusals.put(("open", 1, "cy"), start),
  )
  expect not is_allowed("di", current => current.recusals.remove(("open", 1, "di")))
  id = each("due", "closed", "withdrawn", "no quorum")
  expect not is_allowed("cy", current => current.recusals.put((id, 1, "cy"), tomorrow))
}

test "a judge who steps aside leaves no vote behind" {
  expect not is_allowed("bo", current => current.recusals.put(("open", 1, "bo"), start))
  expect is_allowed("bo", current => {
    current.recusals.put(("open", 1, "bo"), start)
    current.ballots.remove(("open", 1, "bo"))
  })
}

test "a lockout is a sitting judge's, noted in time and for good" {
  admin = Role.admin.rank()
  expect is_allowed("ed", admin, current => current.lockouts.put(("open", 1, "cy"), start))
  expect not is_allowed("ed", admin, current => current.lockouts.remove(("open", 1, "bo")))
  for other in ["ann", "di", "ed"] {
    expect not is_allowed("ed", admin, current => current.lockouts.put(("open", 1, other), start))
  }

  id = each("draft", "due", "closed", "withdrawn", "no quorum")
  expect not is_allowed("ed", admin, current => current.lockouts.put((id, 1, "bo"), start))
}
