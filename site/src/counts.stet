// The two counts side by side, and whether they clash.
import icons { Icon }
import locale
import ../../share/findings { Answer }
import ../../share/setup { Needs, Setup }
import ../../share/tally { Division, Outcome, Tally, answer_to, conclusion }
import ../../share/vote { Round }
import ../../share/counted_vote { CountedVote, Opinion }
import ./words

pub view Verdict(totals: Tally) {
  <div class="verdict tone-{totals.by_judge.name}" class.clash={totals.has_clash} role="status">
    if totals.has_clash { <Icon name={icons.split}/> } else { <Icon name={icons.scale}/> }
    <div>
      <h2>{headline(totals.has_clash, totals.by_judge)}</h2>
      <p>{explanation(totals.by_question, totals.by_judge)}</p>
    </div>
  </div>
}

table headline(has_clash: Bool, outcome: Outcome) -> Str {
  true  | _          => "The two counts clash"
  false | :allowed   => "Appeal allowed on both counts"
  false | :dismissed => "Appeal dismissed on both counts"
  false | :undecided => "No majority on either count"
}

table explanation(by_question: Outcome, by_judge: Outcome) -> Str {
  :undecided | :undecided => "Neither outcome has more than half of the sitting judges behind it."
  :allowed   | :dismissed => "The majority's reasons allow the appeal, yet most judges would dismiss it, each on a point that the panel rejects."
  :dismissed | :allowed   => "Most judges would allow the appeal, yet the majority rejects every ground for doing so."
  :undecided | _          => "Most judges agree on the outcome, but no reason for it has a majority."
  _          | :undecided => "The majority's reasons settle the appeal, but no majority of judges reaches that outcome."
  _          | _          => "The outcome and its reasons command the same majority."
}

pub view Counts(setup: Setup, counted: CountedVote, round: Round = 1, locked_out: List<Text> = []) {
  <div class="counts">
    <ByQuestion setup={setup} counted={counted}/>
    <ByJudge needs={setup.needs} counted={counted} round={round} locked_out={locked_out}/>
  </div>
}

view ByQuestion(setup: Setup, counted: CountedVote) {
  <section class="card stack by-question">
    <CountHeading title="Question by question" outcome={counted.tally.by_question}/>
    <p class="muted">{words.rule(setup.needs)}</p>
    <ol class="questions">
      for at, division in counted.tally.questions key at {
        question = setup.questions.get(at) else continue
        <li>
          <span class="question-number">{at + 1}</span>
          <div class="finding">
            <p class="question">{question.text}</p>
            <Finding at={at} division={division} opinions={counted.opinions}/>
          </div>
        </li>
      }
    </ol>
  </section>
}

// Names the judges behind a question's answer, if it has a majority.
view Finding(at: Size, division: Division, opinions: List<Opinion>) {
  <p class="holding tone-{division.majority?.name else "none"}">
    <strong>{words.answer(division.majority)}</strong>
    if division.majority is some(answer) {
      behind = opinions.filter(it => answer_to(at, it.findings) == answer)
      " by {behind.size} of {opinions.size}: {names(behind)}"
    } else {
      " with {division.yes} for and {division.no} against, of {opinions.size}"
    }
  </p>
}

view ByJudge(needs: Needs, counted: CountedVote, round: Round, locked_out: List<Text>) {
  live sides: List<Answer?> = [:yes, :no, none]

  <section class="card stack by-judge">
    <CountHeading title="Judge by judge" outcome={counted.tally.by_judge}/>
    <p class="muted">"Each judge's conclusion follows from their own answers."</p>
    <ul class="questions">
      for at, side in @sides key at {
        judges = counted.opinions.filter(it => conclusion(needs, it.findings) == side)
        if side is none and judges.is_empty() { continue }
        <li class="tone-{side?.name else "none"}">
          <span class="head-count">{judges.size}</span>
          <div class="finding">
            <p class="question">{side_label(side)}</p>
            <p class="holding">
              if judges.is_empty() { "Nobody" } else { {names(judges, locked_out, round)} }
            </p>
          </div>
        </li>
      }
    </ul>
  </section>
}

table side_label(side: Answer?) -> Str {
  some(:yes) => "Would allow the appeal"
  some(:no)  => "Would dismiss it"
  none       => "Didn't vote, but still sitting"
}

view CountHeading(title: Str, outcome: Outcome) {
  <div class="count-heading">
    <h2>{title}</h2>
    <p class="outcome tone-{outcome.name}">{words.outcome(outcome)}</p>
  </div>
}

fn names(opinions: [Opinion], locked_out: [Text] = [], round: Round = 1) -> Text {
  locale.list(opinions.map(it => {
    if locked_out.has(it.id) {
      "{it.judge.text()} (locked out during {words.voting(round)})"
    } else {
      it.judge.text()
    }
  }))
}
