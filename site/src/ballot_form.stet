// A judge's own ballot, while voting is open.
import calls
import editing { Draft }
import icons { Icon }
import router
import widgets/dialog
import widgets/toasts
import ../../share/findings { Answer, allows }
import ../../share/setup { Setup, quorum }
import ../../share/vote { Round }
import ../../src/ballots { Sheet }
import ./words

// A ballot is secret, so what's typed here is never kept on the device. Leaving would lose it.
// `data-never-store` tells that to the page, and `autocomplete` to the browser, which would save
// each field in its session file.
pub view BallotForm(id: Text, round: Round, setup: Setup, sheet: Sheet) {
  var draft = Draft.of(sheet)
  live is_cast = not sheet.answers.has(none)
  live has_changes = @draft.value() != sheet
  live conclusion = conclusion_of(setup, @draft)
  live is_alternative = @conclusion == :no and setup.governs is :by_question
  live takes_amount = @conclusion == :yes or @is_alternative

  // The amount goes with a conclusion that takes one, however that came about. One that was typed
  // comes back if the answers take one again. A ballot from another device can change either.
  task amount_follows_answers {
    restart on @draft

    @draft.amount.switch(@takes_amount and not @draft.amount.text().is_blank())
  }

  task ask_before_leaving {
    run while @has_changes

    await router.ask_before_leaving("What you've entered isn't sealed. Leave without sealing it?")
  }

  <form
    class="card ballot"
    data-never-store=""
    autocomplete="off"
    edits={edit @draft}
    key={id}
    on.submit={
      await Server.ballots.cast(id, form, round: round)
      toasts.show("Your vote is sealed.", kind: :success)
    }
  >
    <hgroup>
      <h2>
        if round == 1 { "Your vote" } else { "Your second vote" }
      </h2>
      <p>"{words.rule(setup.needs)} Answer each one on its own merits."</p>
    </hgroup>
    <ol class="questions">
      for at, question in setup.questions key at {
        <li>
          <span class="question-number">{at + 1}</span>
          <p class="question">{question.text}</p>
          // The arrow keys go round the radio buttons that share a name, or that all have none.
          <div class="answers" role="radiogroup" aria-label={question.text}>
            for answer in Answer.all {
              <label class="choice tone-{answer.name}">
                <input
                  type="radio"
                  name="question-{at + 1}"
                  aria-label="{words.answer(answer)} to question {at + 1}"
                  value={answer.name}
                  checked={edit @draft.answers[at]}
                />
                {words.answer(answer)}
              </label>
            }
          </div>
        </li>
      }
    </ol>
    <Conclusion conclusion={@conclusion} is_alternative={@is_alternative}/>
    if @takes_amount {
      name = if @is_alternative { "Amount owed in the alternative" } else { "Amount owed" }
      <div class="amount">
        <label>
          "{name}, in {setup.currency.code}"
          <input aria-label={name} inputmode="decimal" value={edit @draft.amount}/>
          <small>
            if @is_alternative {
              "Question by question governs, so the appeal can succeed though you would dismiss it. You may name what's owed if it does. That counts like any other amount, and a blank counts as nothing."
            } else {
              "Leave it blank if nothing is owed."
            }
          </small>
        </label>
      </div>
    }
    <div>
      <label>
        "Your reasons, if you'd like to give them"
        <textarea aria-label="Your reasons" rows="3" value={edit @draft.note}></textarea>
        <small>"They're sealed with your vote. At closing, both are shown under your name."</small>
      </label>
    </div>
    <div class="row">
      if @is_cast and not @has_changes {
        <p class="sealed" role="status">
          <Icon name={icons.lock}/>"Sealed. You can change it until voting closes."
        </p>
      } else {
        <button class="primary">
          <Icon name={icons.lock}/>if @is_cast { "Seal my changes" } else { "Seal my vote" }
        </button>
        if @is_cast {
          <p class="warning" role="status">"Until you do, your earlier vote stands."</p>
        }
      }
    </div>
  </form>
}

// Whether the answers so far allow the appeal. It's none until they've all been given.
fn conclusion_of(setup: Setup, draft: Draft<Sheet>) -> Answer? {
  answers = draft.answers.filter_map(answer => answer.value())
  if answers.size < setup.questions.size { return none }
  if allows(setup.needs, answers) { :yes } else { :no }
}

view Conclusion(conclusion: Answer?, is_alternative: Bool) {
  <p class="conclusion tone-{conclusion?.name else "none"}" aria-live="polite">
    match conclusion {
      some(:yes) => {
        "On these answers you would " <strong>"allow"</strong> " the appeal."
      }
      some(:no) => {
        "On these answers you would " <strong>"dismiss"</strong>
        if is_alternative { " the appeal." } else { " the appeal, so nothing is owed." }
      }
      none => "Your conclusion follows from your answers."
    }
  </p>
}

// The two ways for a judge to have no ballot counted.
pub view JudgeDesk(id: Text, round: Round, sheet: Sheet, sitting: Int) {
  live decision = calls.deciding_on(sheet)

  action take_back() {
    skip if running

    detail = "You'll still count as sitting, and you can vote again until closing."
    if await dialog.confirm("Take back your vote?", detail: detail, accept: "Take it back") {
      await Server.ballots.take_back(id, @decision.seen, round: round)
    }
  }

  action step_aside(leaves_no_quorum: Bool) {
    skip if running

    discarded = if round == 1 { "any vote" } else { "any second vote" }
    detail =
      "You'll no longer sit on it, and {discarded} of yours is discarded. This can't be undone."
    warning = "That will leave no quorum, so the case can't be decided."
    if await dialog.confirm(
      "Step aside from this case?",
      detail: if leaves_no_quorum { "{warning} {detail}" } else { detail },
      accept: "Step aside for good",
      is_destructive: true,
    ) {
      await Server.ballots.step_aside(id, is_warned: leaves_no_quorum, round: round)
    }
  }

  <div class="row desk">
    if not sheet.answers.has(none) {
      <button class="link" on.click={take_back()}>"Take back my vote"</button>
    }
    <button class="link" on.click={step_aside(sitting == quorum)}>"Step aside"</button>
  </div>
}
