// What a counted vote decides. The page runs this too, to explain the rules.
import ./counted_vote { CountedVote }
import ./findings { Amount, Answer }
import ./names { JudgeName }
import ./setup { Count, Setup }
import ./tally { Outcome, Tally, conclusion }
import ./vote { Round }

// `governed_by` is none if the two counts agreed. `reasons` has questions' positions, and
// `dissenters` has the names of the judges whose own conclusion was the opposite.
pub data Judgment {
  is_allowed: Bool,
  governed_by: Count?,
  reasons: List<Size>,
  dissenters: List<JudgeName>,
  award: Amount,
}

// Why a second vote gave no judgment.
pub type Shortfall = no_majority | no_quorum | withdrawn

pub type Decision = judgment(Judgment) | needs_second_vote | no_judgment(Shortfall)

pub fn decide(setup: Setup, round: Round, counted: CountedVote) -> Decision {
  claim (result is :needs_second_vote) == (round == 1 and not is_agreed(counted.tally))
  claim (result is :no_judgment(_))
    == (round == 2 and governing(setup, counted.tally) is :undecided)
  claim if result is :no_judgment(why) { why is :no_majority }
  claim if result is :judgment(given) { given.follows(setup, counted) }

  // Nobody who has won is made to pay, and no first vote overrides either count.
  claim if result is :judgment(given) and given.award > 0 {
    governing(setup, counted.tally) is :allowed
  }

  claim if result is :judgment(given) and round == 1 { given.governed_by is none }

  if round == 1 and counted.tally.by_judge != counted.tally.by_question {
    return :needs_second_vote
  }

  if by_governing_count(setup, counted) is some(given) { return :judgment(given) }
  if round == 1 { :needs_second_vote } else { :no_judgment(:no_majority) }
}

pub spec fn governing(setup: Setup, totals: Tally) -> Outcome {
  if setup.governs is :by_judge { totals.by_judge } else { totals.by_question }
}

// Whether both counts allow the appeal, or both dismiss it.
pub spec fn is_agreed(totals: Tally) -> Bool {
  (totals.by_judge is :allowed and totals.by_question is :allowed)
    or (totals.by_judge is :dismissed and totals.by_question is :dismissed)
}

// Whether every part of this is what the case's governing count makes of that vote.
pub spec fn Judgment.follows(self, setup: Setup, counted: CountedVote) -> Bool {
  totals = counted.tally
  outcome = governing(setup, totals)
  its_way: Answer = if @is_allowed { :yes } else { :no }
  opposite: Answer = if @is_allowed { :no } else { :yes }
  (if @is_allowed { outcome is :allowed } else { outcome is :dismissed })
    and (if totals.by_judge == totals.by_question {
      @governed_by is none
    } else {
      @governed_by == setup.governs
    })
    and @reasons.strictly_sorted((a, b) => a < b)
    and (every at: Size {
      @reasons.has(at) == (at < totals.questions.size and totals.questions[at].majority == its_way)
    })
    and @dissenters
      == counted.opinions
        .filter(it => conclusion(setup.needs, it.findings) == opposite)
        .map(it => it.judge)
    and @award == (if @is_allowed { totals.award } else { 0 })
}

// This is none if that count has no majority.
fn by_governing_count(setup: Setup, counted: CountedVote) -> Judgment? {
  totals = counted.tally
  (its_way, opposite): (Answer, Answer) = match outcome_by(setup.governs, totals) {
    :allowed => (:yes, :no)
    :dismissed => (:no, :yes)
    :undecided => return none
  }

  var reasons = List<Size>()
  for at, division in totals.questions {
    if division.majority == its_way { reasons.push(at) }
  }

  against = counted.opinions.filter(it => conclusion(setup.needs, it.findings) == opposite)
  Judgment {
    is_allowed: its_way is :yes,
    governed_by: if totals.by_judge != totals.by_question { setup.governs } else { none },
    reasons,
    dissenters: against.map(it => it.judge),
    award: if its_way is :yes { totals.award } else { 0 },
  }
}

fn outcome_by(count: Count, totals: Tally) -> Outcome {
  match count {
    :by_judge => totals.by_judge
    :by_question => totals.by_question
  }
}
