// Where a clerk sets out a new case, or edits a draft.
import drafts as unsaved
import editing { Draft }
import router
import widgets/dialog
import ../../share/setup { Setup }
import ../../src/cases
import ../../src/drafts
import ../../src/people { Candidate }
import ./examples
import ./layout { Shell }
import ./setup_fields { SetupFields }

view NewCase() at "/new" in Shell {
  live candidates = await Server.people.candidates()

  <NewCaseForm candidates={@candidates}/>
}

// An opened case can't be edited, so this is how a clerk corrects one, or gives it to a new panel.
view CopyCase(id: Text) at "/cases/{id}/copy" in Shell {
  live original = await Server.cases.file(id)
  live candidates = await Server.people.candidates()

  <NewCaseForm original={@original.setup} candidates={@candidates}/>
}

view NewCaseForm(original: Setup? = none, candidates: List<Candidate>) {
  var draft = Draft<Setup>.blank().preset((edit new) => {
    if original is some(setup) { return new.set(setup) }
    for id in 1..=2 { new.questions.add().id.set(id) }
  })

  action use_example(take example: Setup) {
    skip if running

    if has_writing(@draft)
        and not await dialog.confirm("Replace what you've written?", accept: "Replace") {
      return
    }

    // An example has no panel, currency or governing count of its own.
    panel = @draft.panel.value() else []
    currency = @draft.currency.value() else example.currency
    governs = @draft.governs.value() else example.governs
    @draft.set(Setup { ..example, panel, currency, governs })
  }

  <title>"Set out a case"</title>
  <form
    class="editor"
    edits={edit @draft}
    key={1}
    on.submit={
      id = await Server.drafts.create(form)
      router.push("/cases/{id}")
    }
  >
    <hgroup>
      <h1>"Set out a case"</h1>
      <p>"Only you can see it until you open the voting."</p>
    </hgroup>
    <unsaved.Autosave name="new case"/>
    if original is none {
      <div class="row">
        <span class="muted">"Start from an example:"</span>
        for example in examples.all key example.setup.title {
          <button type="button" class="small" on.click={use_example(example.setup)}>
            {example.setup.title}
          </button>
        }
      </div>
    }
    <FormBody draft={edit @draft} candidates={candidates} cancel_to="/"/>
  </form>
}

fn has_writing(draft: Draft<Setup>) -> Bool {
  not draft.title.text().is_blank()
    or not draft.facts.text().is_blank()
    or draft.questions.any(question => not question.text.text().is_blank())
}

view EditCase(id: Text) at "/cases/{id}/edit" in Shell {
  live saved = await Server.drafts.setup_of(id)
  live candidates = await Server.people.candidates()
  var draft = Draft.of(@saved)

  <title>"Edit the draft"</title>
  <form
    class="editor"
    edits={edit @draft}
    key={id}
    on.submit={
      await Server.drafts.update(id, form)
      router.push("/cases/{id}")
    }
  >
    <h1>"Edit the draft"</h1>
    <unsaved.Autosave name="draft"/>
    <FormBody draft={edit @draft} candidates={@candidates} cancel_to="/cases/{id}"/>
  </form>
}

// All that's below either form's heading. Stet needs a <form> and its Autosave to be in the view
// that declares its draft, and one draft starts blank while the other follows what's saved.
view FormBody(edit draft: Draft<Setup>, candidates: List<Candidate>, cancel_to: Href) {
  <SetupFields setup={edit @draft} candidates={candidates}/>
  <footer>
    <button class="primary">"Save draft"</button>
    <button
      type="button"
      on.click={
        form.reset()
        router.push(cancel_to)
      }
    >
      "Cancel"
    </button>
  </footer>
}
