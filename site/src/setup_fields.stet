// The fields in which a clerk sets out a case.
import editing { Draft }
import icons { Icon }
import text_search
import extra/sortable { Sortable }
import widgets/combobox { MultiSelect, Option }
import widgets/toasts
import ../../share/names
import ../../share/setup {
  Count, Currency, Needs, Panel, Question, Setup, max_judges, max_questions,
}
import ../../src/people { Candidate }
import ./layout { Field }

pub view SetupFields(edit setup: Draft<Setup>, candidates: List<Candidate>) {
  <section class="card stack">
    <h2>"The case"</h2>
    <Field label="Title" placeholder="Appellant v. Respondent" value={edit @setup.title}/>
    <div>
      <label>"Facts" <textarea rows="4" value={edit @setup.facts}></textarea></label>
    </div>
    <label class="currency">
      "Currency of any award"
      <select value={edit @setup.currency}>
        for currency in Currency.all { <option value={currency.name}>{currency.label}</option> }
      </select>
    </label>
  </section>
  <section class="card stack">
    <hgroup>
      <h2>"The questions"</h2>
      <p>"Word each so that “yes” favors the appeal."</p>
    </hgroup>
    <QuestionFields setup={edit @setup}/>
    <NeedsField needs={edit @setup.needs}/>
  </section>
  <section class="card stack">
    <hgroup>
      <h2>"The judgment"</h2>
      <p>
        "Unless both counts allow the appeal, or both dismiss it, the panel needs a second vote."
      </p>
    </hgroup>
    <GovernsField governs={edit @setup.governs}/>
  </section>
  <section class="card stack">
    <hgroup>
      <h2>"The panel"</h2>
      <p>"Seat two judges or more. An odd number avoids ties."</p>
    </hgroup>
    <PanelField setup={edit @setup} candidates={candidates}/>
  </section>
}

fn id_of(question: Draft<Question>) -> Int { question.id.value() else 0 }

view QuestionFields(edit setup: Draft<Setup>) {
  live ids = @setup.questions.map(id_of)

  fn move_question(move: sortable.Move<Int>) {
    question = @setup.questions.remove(move.from.index)
    @setup.questions.insert(move.to.index, question)
  }

  <Sortable
    items={@ids}
    id={id => id}
    name={id => "question {(@ids.find(id) else 0) + 1}"}
    label="Questions"
    by_handle_only={true}
    on.move={move_question(value)}
  >
    view row(id) {
      at = @ids.find(id) else return
      <div class="question-row">
        <span class="question-number">{at + 1}</span>
        <div>
          <textarea
            aria-label="Question {at + 1}"
            rows="1"
            value={edit @setup.questions[at].text}
          ></textarea>
        </div>
        <button
          type="button"
          class="ghost icon"
          aria-label="Remove question {at + 1}"
          disabled={@ids.size == 1}
          on.click={@setup.questions.retain(question => id_of(question) != id)}
        >
          <Icon name={icons.x}/>
        </button>
      </div>
    }
  </Sortable>
  <div>
    <button
      type="button"
      disabled={@ids.size >= max_questions}
      on.click={@setup.questions.add().id.set(Random.below(1 << 50))}
    >
      <Icon name={icons.plus}/>
      "Add a question"
    </button>
  </div>
}

view NeedsField(edit needs: Draft<Needs>) {
  <Choices legend="To be allowed, the appeal needs">
    <Choice label="All of them" name="needs" value="all_of" checked={edit @needs}>
      "Like the elements of a claim. One “no” defeats it."
    </Choice>
    <Choice label="Any one" name="needs" value="any_of" checked={edit @needs}>
      "Like separate grounds. One “yes” is enough."
    </Choice>
  </Choices>
}

view GovernsField(edit governs: Draft<Count>) {
  <Choices legend="The governing count, which decides a second vote">
    <Choice label="Judge by judge" name="governs" value="by_judge" checked={edit @governs}>
      "The outcome that most judges reach prevails."
    </Choice>
    <Choice label="Question by question" name="governs" value="by_question" checked={edit @governs}>
      "The majority's answers to the questions prevail."
    </Choice>
  </Choices>
}

view Choices(legend: Str, children: view()) {
  <fieldset>
    <legend>{legend}</legend>
    <div class="choices">children()</div>
  </fieldset>
}

// A radio button, with its children as a hint. The arrow keys go round those that share a name.
view Choice(label: Str, name: HtmlName, children: view(), ...input) {
  <label class="choice">
    <input type="radio" name={name} aria-label={label} .../>
    <span>{label} <small>children()</small></span>
  </label>
}

view PanelField(edit setup: Draft<Setup>, candidates: List<Candidate>) {
  var typed = ""
  live options =
    candidates.map(person => Option { value: person.id, label: names.alone(person.name) })
  live chosen = (@setup.panel.value() else []).map(id => {
    @options.first_where(option => option.value == id)
      else Option { value: id, label: "Can't sign in" }
  })

  live matches = @options.filter(option => {
    text_search.contains("{option.label} {email_of(option)}", @typed)
  })

  // Anyone can join under any name, so the clerk is shown each address too.
  fn email_of(option: Option) -> Text {
    candidates.first_where(person => person.id == option.value)?.email else ""
  }

  fn seat(judges: [Option]) {
    panel = Panel.of(judges.map(option => option.value))
      else return toasts.show("A panel can have up to {max_judges} judges.", kind: :warning)
    @setup.panel.set(panel)
  }

  <div form-part={edit @setup.panel}>
    <MultiSelect
      aria-label="Judges"
      placeholder="Find by name or email"
      chosen={@chosen}
      options={@matches}
      no_options="Nobody found. You can invite judges from People."
      on.search={@typed = value}
      on.change={seat(value)}
    >
      view row(option) {
        <span>
          "{names.in_line(option.label)} " <small class="muted">{email_of(option)}</small>
        </span>
      }
    </MultiSelect>
  </div>
}
