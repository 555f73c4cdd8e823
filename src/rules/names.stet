// The rules about people's names, and those that a vote keeps.
part of state

fn guard_names(before: State, after: State, edit tx: saved_state.Tx) {
  by_self_or_clerk = tx.keeps_rule(
    "only a clerk can set someone else's name",
    after.names.all_changes(before.names, (member_id, _, _) => member_id == tx.user_id)
      or tx.role >= Role.clerk.rank(),
  )
  proved require by_self_or_clerk

  by_its_owner = tx.keeps_rule(
    "only its owner changes a name, and nobody removes one",
    after.names.all_changes(before.names, (member_id, old_name, new_name) => {
      old_name is none or (member_id == tx.user_id and new_name is not none)
    }),
  )
  proved require by_its_owner

  // This isn't in UserName's `where`, since a name that an earlier release saved has to be kept.
  is_legible = tx.keeps_rule(
    "a new name shows a letter or a digit, and has no control character",
    after.names.all_changes(before.names, (_, _, new_name) => {
      name = new_name else return true
      fault(name) is none
    }),
  )
  proved require is_legible
}

// A case only holds its people's ids, so these keep the names that each vote ended with, and those
// that its judges were seated under.
fn guard_kept_names(before: State, after: State, edit tx: saved_state.Tx) {
  leaves_former_name = tx.keeps_rule(
    "a new name leaves the old one on each vote that has ended",
    leaves_old_names(before, after, :former),
  )
  proved require leaves_former_name

  is_as_it_ended = tx.keeps_rule(
    "a former name is the one that a vote ended with, for good",
    only_adds_old_names(before, after, :former),
  )
  proved require is_as_it_ended

  leaves_seated_name = tx.keeps_rule(
    "a new name leaves the seated one on each vote to come",
    leaves_old_names(before, after, :seated),
  )
  proved require leaves_seated_name

  is_as_seated = tx.keeps_rule(
    "a seated name is the one that a case opened with, for good",
    only_adds_old_names(before, after, :seated),
  )
  proved require is_as_seated
}

// Whether everyone who changed their name has left one of this kind wherever it's needed.
fn leaves_old_names(before: State, after: State, kind: Kind) -> Bool {
  after.names.all_changes(before.names, (member_id, old_name, _) => {
    old_name is none
      or after.cases
        .all_with_key(it => it.person, member_id)
        .keys()
        .all(
          id => not after.lacks_name(kind, id, 1, member_id)
            and not after.lacks_name(kind, id, 2, member_id)
        )
  })
}

// Whether each name of this kind that changed was lacking, and is the one that its person had.
fn only_adds_old_names(before: State, after: State, kind: Kind) -> Bool {
  after.kept(kind).all_changes(before.kept(kind), ((id, round, person_id), _, name) => {
    before.lacks_name(kind, id, round, person_id) and name == before.names.get(person_id)
  })
}

// Whether this vote would take any new name of this person's for the one that it ended with, or
// that they were seated under. This checks kept_names.keep, so don't merge them.
fn State.lacks_name(self, kind: Kind, id: Str, round: Round, person_id: Str) -> Bool {
  if @kept(kind).has((id, round, person_id)) { return false }
  case = @cases.get(id) else return false
  match kind {
    :former => case.has_ended(round)
    :seated => case.has_seated(person_id) and not case.has_ended(round)
  }
}

fn State.kept(self, kind: Kind) -> read store.Table<SeatKey, UserName> {
  match kind {
    :former => @former_names
    :seated => @seated_names
  }
}
