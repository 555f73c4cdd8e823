// The amount awarded, drawn against what each judge would award.
import locale
import ../../share/setup { Currency, Setup }
import ../../share/tally { Tally, is_in_the_alternative, owed }
import ../../share/vote { Amount }
import ../../share/counted_vote { CountedVote }

data Bar { key id: Text, judge: Text, amount: Amount, has_voted: Bool, is_alternative: Bool }

pub view AwardCard(setup: Setup, counted: CountedVote) {
  live award = counted.tally.award
  live bars = bars_of(setup, counted)
  live highest: Amount = @bars.first()?.amount else 0

  <section class="card stack award">
    <hgroup>
      <h2>
        if @award == 0 { "Nothing is awarded" } else { "Award: {money(@award, setup.currency)}" }
      </h2>
      <p>{explanation(counted.tally, @bars)}</p>
    </hgroup>
    if @highest > 0 {
      <ul class="bars">
        for bar in @bars {
          <li class.meets={@award > 0 and bar.amount >= @award}>
            <span class="judge">{bar.judge}</span>
            <span class="track">
              <span class="bar" style.width="{percent(bar.amount, @highest)}%"></span>
              if @award > 0 {
                <span class="line" style.inset-inline-start="{percent(@award, @highest)}%"></span>
              }
            </span>
            <span class="number">
              if bar.has_voted { {money(bar.amount, setup.currency)} } else { "No vote" }
              if bar.is_alternative { " " <small>"in the alternative"</small> }
            </span>
          </li>
        }
      </ul>
    }
  </section>
}

// The highest comes first.
fn bars_of(setup: Setup, counted: CountedVote) -> List<Bar> {
  bars = counted.opinions.map(it => Bar {
    id: it.id,
    judge: it.judge,
    amount: owed(setup.needs, setup.governs, it.vote),
    has_voted: it.vote is not none,
    is_alternative: is_in_the_alternative(setup, it.vote),
  })

  bars.sorted_by(bar => -bar.amount.units)
}

fn explanation(totals: Tally, bars: [Bar]) -> Text {
  if totals.award == 0 {
    naming = bars.count(bar => bar.amount > 0)
    return "An award needs more than half of the sitting judges, and {naming} of {totals.sitting} found anything owed."
  }

  meeting = bars.count(bar => bar.amount >= totals.award)
  support = "{meeting} of {totals.sitting} would award this much or more, and no higher amount has a majority."
  if totals.has_clash {
    "{support} It stands only if the count by judge is followed."
  } else {
    support
  }
}

fn percent(amount: Amount, whole: Amount) -> Int {
  (amount.units * 100 + whole.units / 2) / max(whole.units, 1)
}

fn money(amount: Amount, currency: Currency) -> Text {
  locale.money(amount, currency.code, decimals: if amount.units % 100 == 0 { 0 } else { 2 })
}
