// Who changed which answer or amount between two counted votes.
import locale
import ../../share/counted_vote { CountedVote, Opinion }
import ../../share/findings { Findings }
import ../../share/names { JudgeName }
import ../../share/setup { Setup }
import ../../share/tally { is_in_the_alternative }
import ../../share/vote { Seat }
import ./words

// `seats` are the second vote's.
pub view ChangesCard(setup: Setup, first: CountedVote, second: CountedVote, seats: List<Seat>) {
  live changes = first.opinions.filter_map(earlier => change_by(earlier, second, seats, setup))

  <section class="card stack changes">
    <h2>"What changed between the votes"</h2>
    for at, change in @changes key at { <p>{change}</p> }
    <p class="muted">
      if @changes.is_empty() { "Nobody" } else { "Nobody else" }
      " changed an answer or an amount."
    </p>
  </section>
}

// Whoever sits in the second vote sat in the first.
fn change_by(earlier: Opinion, second: CountedVote, seats: [Seat], setup: Setup) -> Text? {
  seat = seats.first_where(it => it.id == earlier.id) else panic("both votes have the same panel")
  judge = across_votes(earlier.judge.called, seat.name)
  later = second.opinions.first_where(it => it.id == earlier.id)
    else return "{judge} stepped aside from the second vote."
  if earlier.findings == later.findings { return none }
  was = earlier.findings else return "{judge} voted only the second time."
  now = later.findings else return "{judge} voted only the first time."

  var parts = List<Text>()
  for at, answer in now.answers {
    if answer != was.answers[at] {
      parts.push("question {at + 1} from {words.answer(was.answers[at])} to {words.answer(answer)}")
    }
  }

  if now.amount != was.amount {
    parts.push("the amount from {amount_in(was, setup)} to {amount_in(now, setup)}")
  }

  "{judge} changed {locale.list(parts)}."
}

fn across_votes(first: Str, second: JudgeName) -> Text {
  if first == second.called or second.seated_as == first { return second.text() }
  "{second.text()} ({names.in_line(first)} in the first vote)"
}

fn amount_in(findings: Findings, setup: Setup) -> Text {
  if findings.amount == 0 { return "nothing" }
  amount = words.money(findings.amount, setup.currency)
  if is_in_the_alternative(setup, copy findings) { "{amount} in the alternative" } else { amount }
}
