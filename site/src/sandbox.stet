// A made-up panel whose answers anyone can flip, to see how the count responds.
import ../../share/judgment
import ../../share/names { JudgeName }
import ../../share/setup { Count, Setup }
import ../../share/tally { tally }
import ../../share/counted_vote { CountedVote, Opinion }
import ./award_card { AwardCard }
import ./counts { Counts, Verdict }
import ./decision_card { DecisionCard }
import ./examples { Example }
import ./vote_grid { VoteGrid }
import ./words

const judges: List<Text> = ["Abara", "Brandt", "Castillo", "Doyle", "Endo"]

pub view Sandbox(example: Example, is_brief: Bool = false) {
  var opinions = opinions_in(example)
  var governs = Count.by_judge
  live setup = Setup { ..example.setup, governs: @governs }
  live counted = CountedVote {
    opinions: @opinions,
    tally: tally(@setup.needs, @setup.questions.size, @opinions.map(it => it.findings), @governs),
  }

  live decision = judgment.decide(@setup, 2, @counted)

  fn flip(judge_id: Str, at: Size) {
    if edit @opinions.first_where(it => it.id == judge_id) is some(opinion)
        and edit opinion.findings is some(findings) {
      findings.answers[at] = if findings.answers[at] is :yes { :no } else { :yes }
    }
  }

  <div class="stack result">
    <section class="card stack">
      <hgroup>
        <h2>"Try it: {@setup.title}"</h2>
        <p>"{words.rule(@setup.needs)} Press any answer to change it."</p>
      </hgroup>
      <VoteGrid
        setup={@setup}
        counted={@counted}
        is_editable={true}
        on.flip={flip(value.0, value.1)}
      />
    </section>
    <Verdict totals={@counted.tally}/>
    if not is_brief {
      <Counts setup={@setup} counted={@counted}/>
      <label class="short-form">
        "Suppose that this is the second vote, and the governing count is"
        <select aria-label="Governing count" value={edit @governs}>
          for count in Count.all { <option value={count.name}>{words.count(count)}</option> }
        </select>
      </label>
      <DecisionCard setup={@setup} decision={@decision}/>
      <AwardCard setup={@setup} counted={@counted} decision={@decision}/>
    }
  </div>
}

fn opinions_in(example: Example) -> List<Opinion> {
  List.filled_by(example.bench.size, at => Opinion {
    id: judges[at],
    judge: JudgeName { called: judges[at] },
    findings: example.bench[at],
  })
}
