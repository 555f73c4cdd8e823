// A judge's own ballot. Each call names the round that its screen showed, so that one which is late
// for the first vote can't land in the second.
import calls { Edit, Seen }
import server/backend { Tx, User }
import server/private_rows { Private }
import ../share/findings { Amount, Answer, Findings, Note, may_name_amount }
import ../share/setup { Setup, quorum }
import ../share/vote { Round }
import ./access
import ./case { Ballot, Case }
import ./record
import ./state { State }
import ./voting

// A ballot as its form holds it, where anything may still be blank.
pub data Sheet { answers: List<Answer?>, amount: Amount? = none, note: Note = "" }

// Whether this sheet has just what's in that ballot.
pub spec fn Sheet.shows(self, ballot: Ballot) -> Bool {
  @answers.size == ballot.findings.answers.size
    and (every at in 0..@answers.size { @answers[at] == ballot.findings.answers[at] })
    and (@amount else 0) == ballot.findings.amount
    and @note == ballot.note
}

pub fn own_sheet(db: State, user: User, id: Str, round: Round, setup: Setup) -> Sheet {
  ballot = access.ballot(db, user, id, round, user.id)
    else return Sheet { answers: setup.questions.map(_ => none) }
  as_sheet(ballot)
}

// Casts a ballot, or changes one.
export mutation cast(
  user: User,
  edit db: State,
  edit tx: Tx,
  id: Text,
  change: Edit<Sheet>,
  round: Round = 1,
) -> Sheet {
  claim db.ballots.differs_only_at(old db.ballots, (id, round, tx.user_id))

  setup = case_to_vote_on(db, user, id, round, tx.now).setup
  ballot = read_sheet(change.over(own_sheet(db, user, id, round, setup)), setup)
  db.ballots.put((id, round, tx.user_id), Private(tx.user_id, ballot))
  as_sheet(ballot)
}

export mutation take_back(
  user: User,
  edit db: State,
  edit tx: Tx,
  id: Text,
  seen: Seen<Sheet>,
  round: Round = 1,
) {
  claim if succeeds { db.ballots.row((id, round, tx.user_id)) is none }
  claim db.ballots.differs_only_at(old db.ballots, (id, round, tx.user_id))

  setup = case_to_vote_on(db, user, id, round, tx.now).setup
  seen.check_unchanged(own_sheet(db, user, id, round, setup))
  db.ballots.remove((id, round, tx.user_id))
}

// The judge no longer sits, so a majority is then more than half of the rest. `is_warned` is
// whether they were told that this leaves no quorum, which a screen misses if another judge has
// just left.
export mutation step_aside(
  user: User,
  edit db: State,
  edit tx: Tx,
  id: Text,
  is_warned: Bool = false,
  round: Round = 1,
) {
  claim succeeds
    == (record.may_vote(old db, id, round, user.id, tx.now)
      and (old db).cases.row(id) is some(stored)
      and (is_warned or record.sitting(old db, id, round, stored).size != 2))
  claim if succeeds { db.recusals.has((id, round, tx.user_id)) }
  claim db.ballots.differs_only_at(old db.ballots, (id, round, tx.user_id))

  saved = case_to_vote_on(db, user, id, round, tx.now)
  if db.count_sitting(id, saved) == quorum and not is_warned {
    fail calls.invalid("Stepping aside would now leave no quorum. Try again if you still mean to.")
  }

  db.ballots.remove((id, round, tx.user_id))
  db.recusals.insert((id, round, tx.user_id), tx.now)
}

fn case_to_vote_on(db: State, user: User, id: Str, round: Round, now: Moment) -> Case {
  saved = access.case_to_judge(db, user, id)
  voting.check_takes_ballots(saved, round, now)
  saved
}

fn read_sheet(sheet: Sheet, setup: Setup) -> Ballot {
  // A ballot is saved just as the judge gave it.
  claim if succeeds { sheet.shows(result) }

  if sheet.answers.size != setup.questions.size {
    fail calls.invalid("Give one answer to each of the case's questions.")
  }

  var answers = List<Answer>()
  for at, answer in sheet.answers {
    answers.push(
      answer else fail calls.invalid("Answer question {at + 1} before you seal your vote.")
    )
  }

  amount = sheet.amount else 0
  if amount > 0 and not may_name_amount(setup.needs, setup.governs, answers) {
    fail calls.invalid("Your answers dismiss the appeal, so nothing can be owed.")
  }

  Ballot { findings: Findings { answers, amount }, note: sheet.note }
}

fn as_sheet(ballot: Ballot) -> Sheet {
  Findings { answers, amount } = ballot.findings
  Sheet {
    answers: answers.map(answer => some(answer)),
    amount: if amount > 0 { amount } else { none },
    note: ballot.note,
  }
}
