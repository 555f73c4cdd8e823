// The two counts. The server runs them at closing, and the page runs them to explain the rules.
import ./award { award }
import ./findings { Amount, Answer, Findings, allows, may_name_amount }
import ./setup { Count, Needs, Setup }

pub type Outcome = allowed | dismissed | undecided

// How the judges divided on a question, or on whether to allow the appeal. `majority` is none if
// neither answer has more than half of the sitting judges.
pub data Division { yes: Size, no: Size, majority: Answer? }

// `award` is only awarded by a judgment that allows the appeal, or under the old rules.
pub data Tally {
  sitting: Size,
  questions: List<Division>,
  conclusions: Division,
  by_question: Outcome,
  by_judge: Outcome,
  has_clash: Bool,
  award: Amount,
}

// `bench` has an item for each sitting judge, which is none if they didn't vote.
pub fn tally(
  needs: Needs,
  question_count: Size,
  bench: [Findings?],
  governs: Count = :by_judge,
) -> Tally {
  claim result.sitting == bench.size and result.questions.size == question_count

  // An answer is the majority's exactly when more than half of the sitting judges gave it.
  claim every at in 0..question_count {
    every answer: Answer {
      (result.questions[at].majority == answer)
        == (2 * bench.count(it => answer_to(at, it) == answer) > bench.size)
    }
  }

  // The totals for and against are how many of the sitting judges gave each answer.
  claim every at in 0..question_count {
    result.questions[at].yes == bench.count(it => answer_to(at, it) == :yes)
      and result.questions[at].no == bench.count(it => answer_to(at, it) == :no)
  }

  claim result.conclusions.yes == bench.count(it => conclusion(needs, it) == :yes)
  claim result.conclusions.no == bench.count(it => conclusion(needs, it) == :no)
  claim (result.conclusions.majority == :yes) == (result.by_judge is :allowed)
  claim (result.conclusions.majority == :no) == (result.by_judge is :dismissed)

  // No ballot is lost from the conclusions, or counted on both sides.
  claim result.conclusions.yes + result.conclusions.no == bench.count(it => it is not none)

  // An outcome is the judges' exactly when more than half of them reached it by their own answers.
  claim (result.by_judge is :allowed)
    == (2 * bench.count(it => conclusion(needs, it) == :yes) > bench.size)
  claim (result.by_judge is :dismissed)
    == (2 * bench.count(it => conclusion(needs, it) == :no) > bench.size)

  claim result.by_question == outcome_of(needs, result.questions)
  claim result.has_clash == (result.by_question != result.by_judge)
  claim result.award == award(bench.map(it => owed(needs, governs, it)))

  // Without amounts in the alternative, nothing is owed unless most judges would allow the appeal.
  claim if result.award > 0 and governs is :by_judge { result.by_judge is :allowed }

  questions = List.filled_by(question_count, at => divide(bench.map(it => answer_to(at, it))))
  conclusions = divide(bench.map(it => conclusion(needs, it)))
  by_question = outcome_of(needs, questions)
  by_judge = as_outcome(conclusions.majority)
  Tally {
    sitting: bench.size,
    questions,
    conclusions,
    by_question,
    by_judge,
    has_clash: by_question != by_judge,
    award: award(bench.map(it => owed(needs, governs, it))),
  }
}

fn divide(answers: [Answer?]) -> Division {
  yes = answers.count(answer => answer == :yes)
  no = answers.count(answer => answer == :no)
  half = answers.size / 2
  Division { yes, no, majority: if yes > half { :yes } else if no > half { :no } else { none } }
}

// Puts the majority's answers through the case's rule. A question that has no majority leaves the
// appeal undecided, unless the others settle it.
fn outcome_of(needs: Needs, questions: [Division]) -> Outcome {
  claim if needs is :all_of {
    (result is :allowed) == (every question in questions { question.majority == :yes })
      and (result is :dismissed) == (any question in questions { question.majority == :no })
  }

  claim if needs is :any_of {
    (result is :allowed) == (any question in questions { question.majority == :yes })
      and (result is :dismissed) == (every question in questions { question.majority == :no })
  }

  decisive = decisive_answer(needs)
  if questions.any(question => question.majority == decisive) { return as_outcome(decisive) }
  if questions.any(question => question.majority is none) { return :undecided }
  if decisive is :yes { :dismissed } else { :allowed }
}

// The answer that settles an appeal by itself, whatever the other questions get.
pub table decisive_answer(needs: Needs) -> Answer {
  :all_of => :no
  :any_of => :yes
}

pub table as_outcome(should_allow: Answer?) -> Outcome {
  some(:yes) => :allowed
  some(:no)  => :dismissed
  none       => :undecided
}

pub fn answer_to(at: Size, findings: Findings?) -> Answer? {
  claim if findings is some(cast) and at < cast.answers.size {
    result == cast.answers[at]
  } else {
    result is none
  }

  (try findings).answers.get(at)
}

// Whether this judge would allow the appeal.
pub fn conclusion(needs: Needs, findings: Findings?) -> Answer? {
  claim (result == :yes) == (findings is some(cast) and allows(needs, cast.answers))
  claim (result is none) == (findings is none)

  if allows(needs, (try findings).answers) { :yes } else { :no }
}

// A judge who didn't vote finds nothing owed. Nor does one who would dismiss the appeal, except in
// the alternative.
pub fn owed(needs: Needs, governs: Count, findings: Findings?) -> Amount {
  claim if findings is some(cast) and (allows(needs, cast.answers) or governs is :by_question) {
    result == cast.amount
  } else {
    result == 0
  }

  cast = findings else return 0
  if may_name_amount(needs, governs, cast.answers) { cast.amount } else { 0 }
}

pub fn is_in_the_alternative(setup: Setup, findings: Findings?) -> Bool {
  owed(setup.needs, setup.governs, findings) > 0 and conclusion(setup.needs, findings) == :no
}
