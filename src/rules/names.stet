// The rules about people's names, and those that a vote keeps.
part of state

fn guard_names(before: State, after: State, edit tx: saved_state.Tx) {
  by_self_or_clerk = tx.keeps_rule(
    "only a clerk can set someone else's name",
    after.names.all_changes(before.names, (member_id, _, _) => member_id == tx.user_id)
      or tx.role >= Role.clerk.rank(),
  )
  proved require by_self_or_clerk

  by_its_owner = tx.keeps_rule(
    "only its owner changes a name, and nobody removes one",
    after.names.all_changes(before.names, (member_id, old_name, new_name) => {
      old_name is none or (member_id == tx.user_id and new_name is not none)
    }),
  )
  proved require by_its_owner

  // This isn't in UserName's `where`, since a name that an earlier release saved has to be kept.
  is_legible = tx.keeps_rule(
    "a new name shows a letter or a digit, and has no control character",
    after.names.all_changes(before.names, (_, _, new_name) => {
      name = new_name else return true
      fault(name) is none
    }),
  )
  proved require is_legible
}

// A case only holds its people's ids, so these keep the names that each vote ended with, and those
// that its judges were seated under.
fn guard_kept_names(before: State, after: State, edit tx: saved_state.Tx) {
  leaves_former_name = tx.keeps_rule(
    "a new name leaves the old one on each vote that has ended",
    after.names.all_changes(before.names, (member_id, old_name, _) => {
      old_name is none
        or after.cases
          .all_with_key(it => it.person, member_id)
          .keys()
          .all(
            id => not after.lacks_former_name(id, 1, member_id)
              and not after.lacks_former_name(id, 2, member_id)
          )
    }),
  )
  proved require leaves_former_name

  is_as_it_ended = tx.keeps_rule(
    "a former name is the one that a vote ended with, for good",
    after.former_names.all_changes(before.former_names, ((id, round, person_id), _, name) => {
      before.lacks_former_name(id, round, person_id) and name == before.names.get(person_id)
    }),
  )
  proved require is_as_it_ended

  leaves_seated_name = tx.keeps_rule(
    "a new name leaves the seated one on each vote to come",
    after.names.all_changes(before.names, (member_id, old_name, _) => {
      old_name is none
        or after.cases
          .all_with_key(it => it.person, member_id)
          .keys()
          .all(
            id => not after.lacks_seated_name(id, 1, member_id)
              and not after.lacks_seated_name(id, 2, member_id)
          )
    }),
  )
  proved require leaves_seated_name

  is_as_seated = tx.keeps_rule(
    "a seated name is the one that a case opened with, for good",
    after.seated_names.all_changes(before.seated_names, ((id, round, judge_id), _, name) => {
      before.lacks_seated_name(id, round, judge_id) and name == before.names.get(judge_id)
    }),
  )
  proved require is_as_seated
}

// Whether this vote has ended, and would still show any new name that this person took.
fn State.lacks_former_name(self, id: Str, round: Round, person_id: Str) -> Bool {
  not @former_names.has((id, round, person_id)) and @cases.get(id)?.has_ended(round) == true
}

// Whether this vote has yet to end, and would take any new name for the one that this judge was
// seated under.
fn State.lacks_seated_name(self, id: Str, round: Round, judge_id: Str) -> Bool {
  not @seated_names.has((id, round, judge_id))
    and @cases.get(id)?.has_yet_to_name(round, judge_id) == true
}
