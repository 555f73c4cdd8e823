// A clerk's work on a case before its voting opens.
import calls { Edit, Seen }
import server/backend { Tx, User }
import ../share/names
import ../share/setup { Setup, has_distinct_ids, min_judges }
import ./access
import ./case { Case }
import ./state { State }
import ./voting

export query setup_of(user: User, db: State, id: Text) -> Setup { own_draft(db, user, id).setup }

// Returns the new case's id.
export mutation create(user: User, edit db: State, edit tx: Tx, setup: Setup) -> Text {
  claim if succeeds {
    db.cases.row(result) is some(added)
      and added.setup == setup
      and db.cases.differs_only_at(old db.cases, result)
  }

  access.check_is_clerk(user)
  check_questions(setup)
  check_panel(db, tx, setup)
  id = tx.new_id()
  db.cases.insert(id, Case { clerk_id: tx.user_id, setup, created_at: tx.now })
  id
}

export mutation update(
  user: User,
  edit db: State,
  edit tx: Tx,
  id: Text,
  change: Edit<Setup>,
) -> Setup {
  saved = own_draft(db, user, id)
  setup = change.over(saved.setup)
  check_questions(setup)
  check_panel(db, tx, setup)
  db.cases.put(id, Case { ..saved, setup })
  setup
}

export mutation delete(user: User, edit db: State, id: Text, seen: Seen<Setup>) {
  seen.check_unchanged(own_draft(db, user, id).setup)
  db.cases.remove(id)
}

// From here on the case can't be edited, so the clerk has to have seen it as it stands.
export mutation open(
  user: User,
  edit db: State,
  edit tx: Tx,
  id: Text,
  seen: Seen<Setup>,
  closes_at: Moment,
) {
  claim if succeeds {
    db.cases.row(id) is some(opened)
      and opened.setup == seen.value
      and opened.stage == :open(closes_at)
      and opened.gives_judgment
      and tx.now < closes_at
  }

  saved = own_draft(db, user, id)
  seen.check_unchanged(saved.setup)
  if saved.setup.panel.size < min_judges {
    fail calls.invalid("Seat at least two judges before you open the voting.")
  }

  check_panel(db, tx, saved.setup)
  voting.check_closing_time(closes_at, tx.now)
  db.cases.put(id, Case { ..saved, stage: :open(closes_at), gives_judgment: true })
}

fn own_draft(db: State, user: User, id: Str) -> Case {
  saved = access.case_to_run(db, user, id)
  if saved.stage is not :draft {
    fail calls.invalid("This case has already gone to its panel, so it can't be changed.")
  }

  saved
}

fn check_questions(setup: Setup) {
  if not has_distinct_ids(setup.questions) { fail calls.invalid("Give each question its own id.") }
}

fn check_panel(db: State, tx: Tx, setup: Setup) {
  if setup.panel.has(tx.user_id) {
    fail calls.invalid("You can't sit on a case that you clerk.", field: "panel")
  }

  for judge_id in setup.panel {
    if tx.members.get(judge_id)?.disabled == false { continue }
    name = names.in_line(db.names.get(judge_id) else "One of the judges")
    fail calls.invalid("{name} can't sign in any more. Take them off the panel.", field: "panel")
  }
}
