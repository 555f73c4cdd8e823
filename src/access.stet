// Who may see and do what. Queries and mutations get their rows from these functions, and don't
// test the user themselves.
import calls
import server/backend { User }
import server/private_rows
import ../share/vote { Round }
import ./case { Ballot, Case, Cases }
import ./record
import ./roles { Role }
import ./state { State }

// Every case that the user may see, with its id.
pub fn cases(saved: Cases, user: User) -> List<(Text, Case)> {
  claim every (id, found) in result { saved.row(id) == found and found.is_shown_to(user.id) }
  claim every id: Text {
    if saved.row(id) is some(found) and found.is_shown_to(user.id) {
      any row in result { row.0 == id }
    }
  }

  claim result.strictly_sorted((a, b) => a.0 < b.0)

  saved.all_with_key(it => it.person, user.id).to_list()
}

// Someone who has no part in a case can't tell whether it exists.
pub fn case(db: State, user: User, id: Str) -> Case {
  if db.cases.get(id) is some(found) and found.is_shown_to(user.id) { return found }
  fail calls.not_found("There's no such case on your docket.")
}

pub fn is_clerk(user: User) -> Bool { user.role >= Role.clerk.rank() }

pub fn check_is_clerk(user: User) {
  if not is_clerk(user) { fail calls.forbidden("Only a clerk can set out a case.") }
}

pub fn may_run(user: User, saved: Case) -> Bool { is_clerk(user) and saved.clerk_id == user.id }

pub fn case_to_run(db: State, user: User, id: Str) -> Case {
  found = case(db, user, id)
  if not may_run(user, found) { fail calls.forbidden("Only this case's clerk can do that.") }
  found
}

pub fn case_to_judge(db: State, user: User, id: Str) -> Case {
  found = case(db, user, id)
  if not found.setup.panel.has(user.id) {
    fail calls.forbidden("Only a judge on this panel can vote.")
  }

  if db.is_aside(id, found.round(), user.id) {
    fail calls.forbidden("You've stepped aside from this case.")
  }

  found
}

// This is the only way into a ballot. It returns none if there's no such ballot, or if it's sealed.
pub fn ballot(db: State, user: User, id: Str, round: Round, judge_id: Str) -> Ballot? {
  // Someone else's ballot is only ever shown once its vote has closed, and to those on the case.
  claim if result is not none and judge_id != user.id {
    db.cases.row(id) is some(saved)
      and record.has_closed(db, id, round)
      and (saved.clerk_id == user.id or saved.setup.panel.has(user.id))
  }

  // Whoever may see it is shown the ballot that this judge saved in this vote.
  claim if judge_id == user.id
      or (record.has_closed(db, id, round) and record.has_part_in(db, id, user.id)) {
    result == record.ballot(db, id, round, judge_id)
  }

  is_unsealed =
    db.cases.get(id) is some(found) and found.has_counted(round) and found.is_shown_to(user.id)
  if judge_id != user.id and not is_unsealed { return none }
  stored = try db.ballots.get((id, round, judge_id))
  stored.read(private_rows.read_as(judge_id))
}
