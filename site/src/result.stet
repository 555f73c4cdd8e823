// A vote that has been counted.
import avatar { Avatar }
import ../../share/judgment { Decision }
import ../../share/names
import ../../share/setup { Setup }
import ../../share/counted_vote { CountedVote, Opinion }
import ../../share/vote { Round }
import ./award_card { AwardCard }
import ./counts { Counts, Verdict }
import ./vote_grid { VoteGrid }

// `decision` is what this vote decided, if it's the case's latest.
pub view Result(
  setup: Setup,
  round: Round,
  counted: CountedVote,
  locked_out: List<Text>,
  decision: Decision? = none,
  has_old_rules: Bool = false,
) {
  <div class="stack result">
    <Verdict totals={counted.tally}/>
    <Counts setup={setup} counted={counted} round={round} locked_out={locked_out}/>
    if not counted.opinions.is_empty() {
      <section class="card stack">
        <h2>"Every vote"</h2>
        <VoteGrid setup={setup} counted={counted}/>
      </section>
    }
    <AwardCard setup={setup} counted={counted} decision={decision} has_old_rules={has_old_rules}/>
    <Notes opinions={counted.opinions.filter(it => not it.note.is_blank())}/>
  </div>
}

view Notes(opinions: List<Opinion>) {
  if opinions.is_empty() { return }
  <section class="card stack">
    <h2>"In their own words"</h2>
    for opinion in opinions {
      <div class="note">
        <Avatar name={names.alone(opinion.judge.called)}/>
        <div><strong>{opinion.judge.text()}</strong><p class="prose">{opinion.note}</p></div>
      </div>
    }
  </section>
}
