// Every judge's answer to every question. Reading across gives the majority on a question, and
// reading down gives a judge's conclusion.
import browser
import fields
import icons { Icon }
import extra/data_table { Column }
import ../../share/findings { Answer }
import ../../share/setup { Setup }
import ../../share/tally { Division, Tally, answer_to, conclusion }
import ../../share/counted_vote { CountedVote, Opinion }
import ./words

// `question` is a question's position, or none in the row of conclusions.
data Line { id: Text, label: Text, question: Size? }

Line is fields.Fields

// If it's editable, each answer is a button, and `on.flip` gets its judge's id and its question's
// position.
pub view VoteGrid(
  setup: Setup,
  counted: CountedVote,
  is_editable: Bool = false,
  on.flip: (Text, Size),
) {
  live table = data_table.table(lines(setup), line => line.id, columns(counted))
  var is_cut_off = false

  // Whether it fits depends on the names, the font and the window, so it has to be measured.
  fn watch_width(frame: Element) {
    observer = ResizeObserver(_ => @is_cut_off = frame.scroll_width > frame.client_width)
    observer.observe(frame)
    if frame.query_selector("table") is some(inside) { observer.observe(inside) }
  }

  if @is_cut_off {
    <p class="alert primary screen-only">
      <Icon name={icons.move_horizontal}/>
      "There's more than fits here. Scroll sideways to see all {counted.opinions.size.with_noun("judge", "judges")} and the majorities."
    </p>
  }
  <data_table.Table
    table={@table}
    label="Every vote"
    class="vote-grid pin-first"
    class.crowded={counted.opinions.size > 5}
    on.mount={watch_width(element)}
  >
    view cell(line, field) {
      if counted.opinions.first_where(it => it.id == field) is some(opinion) {
        match line.question {
          some(at) if is_editable => <FlipButton
            opinion={opinion}
            at={at}
            on.flip={on.flip((opinion.id, at))}
          />
          some(at) => <Mark given={answer_to(at, opinion.findings)}/>
          none => <Mark given={conclusion(setup.needs, opinion.findings)} yes="Allow" no="Dismiss"/>
        }
      } else if field == "label" {
        <Label line={line}/>
      } else if line.question is some(at) {
        if counted.tally.questions.get(at) is some(division) {
          <Majority division={division} sitting={counted.tally.sitting}/>
        }
      } else {
        <Outcomes totals={counted.tally}/>
      }
    }
  </data_table.Table>
}

fn lines(setup: Setup) -> List<Line> {
  var found = List<Line>()
  for at, question in setup.questions {
    found.push(Line { id: "{at}", label: question.text, question: at })
  }

  found.push(Line { id: "conclusions", label: "Own conclusion", question: none })
  found
}

fn columns(counted: CountedVote) -> List<Column> {
  [data_table.column("label", "Question", sortable: false, cell_class: "wrap")]
    + counted.opinions.map(it => data_table.column(it.id, it.judge.text(), has_data: false))
    + [data_table.column("majority", "Majority", has_data: false)]
}

view Label(line: Line) {
  if line.question is some(at) {
    <span class="label"><span class="question-number">{at + 1}</span>{line.label}</span>
  } else {
    <strong class="conclusions">{line.label}</strong>
  }
}

view FlipButton(opinion: Opinion, at: Size, on.flip) {
  <button
    class="plain"
    title="Change {opinion.judge.text()}'s answer to question {at + 1}"
    on.click={on.flip()}
  >
    <Mark given={answer_to(at, opinion.findings)}/>
  </button>
}

view Mark(given: Answer?, yes: Str = "Yes", no: Str = "No") {
  match given {
    some(:yes) => <span class="mark tone-yes"><Icon name={icons.check}/>{yes}</span>
    some(:no) => <span class="mark tone-no"><Icon name={icons.x}/>{no}</span>
    none => <span class="mark tone-none">"No vote"</span>
  }
}

view Majority(division: Division, sitting: Size) {
  <span class="majority tone-{division.majority?.name else "none"}">
    <strong>{words.answer(division.majority)}</strong>
    if division.majority is none {
      " "
      <small class="split-vote">
        "{division.yes} said yes and {division.no} said no, of {sitting}"
      </small>
    } else {
      " {max(division.yes, division.no)}–{min(division.yes, division.no)}"
    }
  </span>
}

// The corner where the two counts meet.
view Outcomes(totals: Tally) {
  <span class="outcomes">
    <span class="tone-{totals.by_question.name}">
      <strong>{words.outcome(totals.by_question)}</strong>
      " by question"
    </span>
    <span class="tone-{totals.by_judge.name}">
      <strong>{words.outcome(totals.by_judge)}</strong>
      " by judge"
    </span>
  </span>
}
