// What one judge finds, and the conclusion that follows from it.
import ./setup { Count, Needs }

pub type Answer = yes | no

pub type Money = Decimal(2)

pub type Amount = Money
  where 0 <= it <= 1_000_000_000_000, "Enter an amount from 0 to 1,000,000,000,000."

pub type Note = Text where it.char_count() <= 2_000, "Keep your note to 2,000 characters."

// The part of a ballot that's counted. There's an answer for each question, in their order.
pub data Findings { answers: List<Answer>, amount: Amount = 0 }

pub fn allows(needs: Needs, answers: [Answer]) -> Bool {
  claim if needs is :all_of {
    result == (every answer in answers { answer is :yes })
  }

  claim if needs is :any_of {
    result == (any answer in answers { answer is :yes })
  }

  match needs {
    :all_of => not answers.has(:no)
    :any_of => answers.has(:yes)
  }
}

// Where question by question governs, the appeal can succeed though this judge would dismiss it, so
// they may name an amount in the alternative.
pub fn may_name_amount(needs: Needs, governs: Count, answers: [Answer]) -> Bool {
  claim result == (allows(needs, answers) or governs is :by_question)

  governs is :by_question or allows(needs, answers)
}
