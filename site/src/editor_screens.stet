// Where a clerk sets out a new case, or edits a draft.
import editing { Draft }
import router
import ../../share/setup { Setup }
import ../../src/drafts
import ../../src/people
import ./layout { Shell }
import ./setup_fields { SetupFields }

view NewCase() at "/new" in Shell {
  live candidates = await Server.people.candidates()
  var draft = Draft<Setup>.blank().preset((edit new) => {
    for id in 1..=2 { new.questions.add().id.set(id) }
  })

  <title>"Set out a case"</title>
  <form
    class="editor"
    edits={edit @draft}
    key={1}
    on.submit={
      id = await Server.drafts.create(form)
      router.push("/cases/{id}")
    }
  >
    <hgroup>
      <h1>"Set out a case"</h1>
      <p>"Only you can see it until you open the voting."</p>
    </hgroup>
    <SetupFields setup={edit @draft} candidates={@candidates}/>
    <footer>
      <button class="primary">"Save draft"</button>
      <button type="button" on.click={router.push("/")}>"Cancel"</button>
    </footer>
  </form>
}

view EditCase(id: Text) at "/cases/{id}/edit" in Shell {
  live saved = await Server.drafts.setup_of(id)
  live candidates = await Server.people.candidates()
  var draft = Draft.of(@saved)

  <title>"Edit the draft"</title>
  <form
    class="editor"
    edits={edit @draft}
    key={id}
    on.submit={
      await Server.drafts.update(id, form)
      router.push("/cases/{id}")
    }
  >
    <h1>"Edit the draft"</h1>
    <SetupFields setup={edit @draft} candidates={@candidates}/>
    <footer>
      <button class="primary">"Save draft"</button>
      <button type="button" on.click={router.push("/cases/{id}")}>"Cancel"</button>
    </footer>
  </form>
}
