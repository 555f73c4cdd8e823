// What a case's votes come to, once they're unsealed.
import server/backend { User }
import ../share/counted_vote { CountedVote, Opinion }
import ../share/judgment { Decision }
import ../share/tally { Outcome, tally }
import ../share/vote { Round }
import ./access
import ./case { Case }
import ./kept_names
import ./record
import ./state { State }

// Whether this shows the saved ballot of each sitting judge under their own name, and counts just
// those.
pub spec fn is_faithful(
  counted: CountedVote,
  db: State,
  id: Str,
  round: Round,
  saved: Case,
) -> Bool {
  counted.opinions.map(it => it.id) == record.sitting(db, id, round, saved)
    and (every shown in counted.opinions {
      shown.judge == record.judge_name(db, id, round, shown.id)
        and shown.findings == record.ballot(db, id, round, shown.id)?.findings
        and shown.note == (record.ballot(db, id, round, shown.id)?.note else "")
    })
    and counted.tally == record.count(db, id, round, saved)
}

pub fn of(db: State, user: User, id: Str, round: Round, saved: Case) -> CountedVote? {
  claim if db.cases.row(id) == saved { (result is not none) == record.has_closed(db, id, round) }
  claim if result is some(counted)
      and db.cases.row(id) == saved
      and record.has_part_in(db, id, user.id) {
    is_faithful(counted, db, id, round, saved)
  }

  if not saved.has_counted(round) { return none }
  sitting = saved.setup.panel.filter(judge_id => not db.is_aside(id, round, judge_id))
  opinions = sitting.map(judge_id => opinion(db, user, id, round, saved, judge_id))
  bench = opinions.map(it => it.findings)
  setup = saved.setup
  CountedVote { opinions, tally: tally(setup.needs, setup.questions.size, bench, setup.governs) }
}

// Whether this is what the ballots decide, and any judgment follows from the vote that's shown.
pub spec fn is_due(
  shown: Decision?,
  counted: CountedVote?,
  db: State,
  id: Str,
  saved: Case,
) -> Bool {
  match shown {
    some(:judgment(given)) => record.judged(db, id, saved)
        == (if given.is_allowed { Outcome.allowed } else { Outcome.dismissed })
      and counted is some(latest)
      and given.follows(saved.setup, latest)
    some(:needs_second_vote) => record.needs_second_vote(db, id, saved)
    some(:no_judgment(why)) => record.ended_with_no_judgment(db, id, saved)
      and (why is :withdrawn) == (saved.stage is :withdrawn(_))
      and (why is :no_quorum) == (saved.stage is :no_quorum(_))
    none => record.judged(db, id, saved) is :undecided
      and not record.needs_second_vote(db, id, saved)
      and not record.ended_with_no_judgment(db, id, saved)
  }
}

// `counted` is the latest vote. This is none while that's open, if the first was never counted, and
// always under the old rules.
pub fn decision(saved: Case, counted: CountedVote?) -> Decision? {
  if not saved.gives_judgment { return none }
  match (saved.round(), saved.stage) {
    (2, :withdrawn(_)) => :no_judgment(:withdrawn)
    (2, :no_quorum(_)) => :no_judgment(:no_quorum)
    else => judgment.decide(saved.setup, saved.round(), try counted)
  }
}

fn opinion(db: State, user: User, id: Str, round: Round, saved: Case, judge_id: Str) -> Opinion {
  ballot = access.ballot(db, user, id, round, judge_id)
  Opinion {
    id: judge_id,
    judge: kept_names.of_judge(db, id, round, saved, judge_id),
    findings: ballot?.findings,
    note: ballot?.note else "",
  }
}

// For the proofs about leaks: two states give the same count if they show this user the same bench.
pub proof fn counts_alike(
  first: State,
  second: State,
  user: User,
  id: Str,
  round: Round,
  saved: Case,
) {
  require every judge_id: Text {
    first.is_aside(id, round, judge_id) == second.is_aside(id, round, judge_id)
      and kept_names.of_judge(first, id, round, saved, judge_id)
        == kept_names.of_judge(second, id, round, saved, judge_id)
      and identical(
        access.ballot(first, user, id, round, judge_id),
        access.ballot(second, user, id, round, judge_id),
      )
  }

  claim identical(of(first, user, id, round, saved), of(second, user, id, round, saved))

  filter_same(
    saved.setup.panel,
    judge_id => not first.is_aside(id, round, judge_id),
    judge_id => not second.is_aside(id, round, judge_id),
  )
}
