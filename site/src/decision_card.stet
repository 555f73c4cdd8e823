// What a case has come to, which heads its result and its printout.
import icons { Icon }
import locale
import ../../share/judgment { Decision, Judgment }
import ../../share/setup { Setup }
import ./words

pub view DecisionCard(setup: Setup, decision: Decision) {
  match decision {
    :judgment(given) => <JudgmentCard setup={setup} given={given}/>
    :needs_second_vote => <section class="card stack decision tone-none">
      <h2><Icon name={icons.messages_square}/>"Needs a second vote"</h2>
      <p>
        "A first vote gives judgment only if both counts allow the appeal, or both dismiss it. This one gave none, so nothing is awarded yet."
      </p>
      <p>"The clerk can open a second vote, in which {words.count(setup.governs)} governs."</p>
    </section>
    :no_judgment(why) => <section class="card stack decision tone-none">
      <h2><Icon name={icons.ban}/>"No judgment"</h2>
      <p>
        match why {
          :no_majority => "The governing count, {words.count(setup.governs)}, had no majority in the second vote."
          :no_quorum => "The second vote had no quorum, since fewer than two judges were sitting. It wasn't counted, and it stays sealed."
          :withdrawn => "The clerk withdrew the second vote. It wasn't counted, and it stays sealed."
        }
      </p>
      <p>"Nothing is awarded. There's never a third vote, but the case can be set out again."</p>
    </section>
  }
}

view JudgmentCard(setup: Setup, given: Judgment) {
  live outcome = if given.is_allowed { "allowed" } else { "dismissed" }
  live opposite = if given.is_allowed { "dismissed" } else { "allowed" }
  live answer = if given.is_allowed { "yes" } else { "no" }

  <section
    class="card stack decision"
    class.tone-yes={given.is_allowed}
    class.tone-no={not given.is_allowed}
  >
    <h2><Icon name={icons.gavel}/>"Judgment: the appeal is {@outcome}"</h2>
    if given.governed_by is some(count) {
      <p>"The two counts differed, and {words.count(count)} governed."</p>
    }
    if given.reasons.is_empty() {
      <p>"No reason has a majority."</p>
    } else {
      <p>
        if given.reasons.size == 1 { "Its reason is " } else { "Its reasons are " }
        "that more than half of the sitting judges answered “{@answer}” to:"
      </p>
      <ol class="questions">
        for at in given.reasons key at {
          question = setup.questions.get(at) else continue
          <li>
            <span class="question-number">{at + 1}</span><p class="question">{question.text}</p>
          </li>
        }
      </ol>
    }
    if given.dissenters.is_empty() {
      <p>"No judge would have {@opposite} the appeal."</p>
    } else {
      <p>
        "{locale.list(given.dissenters.map(it => it.text()))} would have {@opposite} the appeal."
      </p>
    }
    if given.award == 0 {
      <p>"Nothing is awarded."</p>
    } else {
      <p>"The award is " <strong>{words.money(given.award, setup.currency)}</strong> "."</p>
    }
  </section>
}
