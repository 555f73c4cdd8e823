// The wording that several screens share.
import locale
import ../../share/findings { Amount, Answer }
import ../../share/setup { Count, Currency, Needs }
import ../../share/tally { Outcome }
import ../../share/vote { Round }

pub table rule(needs: Needs) -> Str {
  :all_of => "The appeal needs a “yes” to every question."
  :any_of => "The appeal needs a “yes” to any one question."
}

pub table count(counted: Count) -> Str {
  :by_judge    => "judge by judge"
  :by_question => "question by question"
}

pub fn voting(round: Round) -> Str {
  if round == 1 { "the voting" } else { "the second vote" }
}

pub table answer(given: Answer?) -> Str {
  some(:yes) => "Yes"
  some(:no)  => "No"
  none       => "No majority"
}

pub table outcome(reached: Outcome) -> Str {
  :allowed   => "Allowed"
  :dismissed => "Dismissed"
  :undecided => "No majority"
}

pub fn money(amount: Amount, currency: Currency) -> Text {
  locale.money(amount, currency.code, decimals: if amount.units % 100 == 0 { 0 } else { 2 })
}
