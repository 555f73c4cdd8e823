// What each judge finds owed, drawn against the award if this vote makes one.
import ../../share/findings { Amount }
import ../../share/judgment { Decision }
import ../../share/setup { Setup }
import ../../share/tally { Tally, is_in_the_alternative, owed }
import ../../share/counted_vote { CountedVote }
import ./words { money }

data Bar { key id: Text, judge: Text, amount: Amount, has_voted: Bool, is_alternative: Bool }

pub view AwardCard(
  setup: Setup,
  counted: CountedVote,
  decision: Decision?,
  has_old_rules: Bool = false,
) {
  live is_awarding = has_old_rules or (decision is some(:judgment(given)) and given.is_allowed)
  live award: Amount = if @is_awarding { counted.tally.award } else { 0 }
  live bars = bars_of(setup, counted)
  live highest: Amount = @bars.first()?.amount else 0

  <section class="card stack award">
    <hgroup>
      if @is_awarding {
        <h2>
          if @award == 0 { "Nothing is awarded" } else { "Award: {money(@award, setup.currency)}" }
        </h2>
        <p>{explanation(counted.tally, @bars, has_old_rules)}</p>
      } else {
        <h2>"The amounts named"</h2>
        <p>"{turnout(@bars)}."</p>
      }
    </hgroup>
    if @highest > 0 {
      <ul class="bars">
        for bar in @bars {
          <li class.meets={@award > 0 and bar.amount >= @award}>
            <span class="judge">{bar.judge}</span>
            <span class="track">
              <span class="bar" style.width="{percent(bar.amount, @highest)}%"></span>
              if @award > 0 {
                <span class="line" style.inset-inline-start="{percent(@award, @highest)}%"></span>
              }
            </span>
            <span class="number">
              if bar.has_voted { {money(bar.amount, setup.currency)} } else { "No vote" }
              if bar.is_alternative { " " <small>"in the alternative"</small> }
            </span>
          </li>
        }
      </ul>
    }
  </section>
}

// The highest comes first.
fn bars_of(setup: Setup, counted: CountedVote) -> List<Bar> {
  bars = counted.opinions.map(it => Bar {
    id: it.id,
    judge: it.judge.text(),
    amount: owed(setup.needs, setup.governs, it.findings),
    has_voted: it.findings is not none,
    is_alternative: is_in_the_alternative(setup, it.findings),
  })

  bars.sorted_by(bar => -bar.amount.units)
}

fn explanation(totals: Tally, bars: [Bar], has_old_rules: Bool) -> Text {
  if totals.award == 0 {
    return "An award needs more than half of the sitting judges, and {turnout(bars)}."
  }

  meeting = bars.count(bar => bar.amount >= totals.award)
  support = "{meeting} of {totals.sitting} would award this much or more, and no higher amount has a majority."
  if totals.has_clash and has_old_rules {
    "{support} It stands only if the count by judge is followed."
  } else {
    support
  }
}

fn turnout(bars: [Bar]) -> Text {
  "{bars.count(bar => bar.amount > 0)} of {bars.size} named an amount above zero"
}

fn percent(amount: Amount, whole: Amount) -> Int {
  (amount.units * 100 + whole.units / 2) / max(whole.units, 1)
}
