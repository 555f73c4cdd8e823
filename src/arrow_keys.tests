// What the arrow keys do among radio buttons.
import test_tabs { BrowserTab, css }
import server/scenarios
import ../share/setup { Question, Setup, max_questions }
import ./helpers/court { court, ferry_case, sheet }
import ./main { play }
import ./cases

with scenarios, test_tabs

// These keys do nothing in the simulated browser, so this measures, which moves a test to Chromium.
fn press_arrow(tab: BrowserTab, choice: Str, arrow: Str) {
  _ = tab.bounding_box(choice)
  tab.click(choice)
  tab.press(arrow)
}

test "an arrow changes the answer that a judge is on, in either vote" {
  set_time_limit(2m)
  is_second = each(false, true)
  play(() => {
    here = court()
    id = here.open(:any_of)
    if is_second {
      here.vote(id, [sheet("yn"), sheet("ny"), sheet("nn")])
      here.close(id)
      here.open_second(id)
    }

    here.vote(id, [sheet("yy"), sheet("nn")], here.file(id).latest.round)
    tab = here.judges[1].open_tab("/cases/{id}")
    press_arrow(tab, "No to question 1", "right")
    tab.click("Seal my changes")
    expect here.judges[1].send(Server.cases.file(id)).sheet == sheet("yn")

    press_arrow(tab, "Yes to question 1", "left")
    expect tab.is_checked("No to question 1") and tab.is_checked("No to question 2")
    expect tab.count(css("input:checked")) == 2
  })
}

test "an arrow on what the appeal needs leaves the governing count alone" {
  play(() => {
    here = court()
    id = here.draft(:any_of, :by_question)
    tab = here.clerk.open_tab("/cases/{id}/edit")
    press_arrow(tab, "Any one", "down")
    tab.click("Save draft")
    expect here.file(id).setup.needs is :all_of and here.file(id).setup.governs is :by_question
  })
}

test "an arrow on the governing count leaves what the appeal needs alone" {
  play(() => {
    here = court()
    id = here.draft(:all_of, :by_judge)
    tab = here.clerk.open_tab("/cases/{id}/edit")
    press_arrow(tab, "Judge by judge", "up")
    tab.click("Save draft")
    expect here.file(id).setup.needs is :all_of and here.file(id).setup.governs is :by_question
  })
}

// `questions` has the two choices of each question on the screen. Each click and each arrow has to
// choose within its own pair, and leave every other as it was, whether that's been answered or not.
fn check_keeps_to_its_question(tab: BrowserTab, questions: [(Text, Text)]) {
  expect tab.count(css("input[type=radio]")) == 2 * questions.size
  var expected = marks(tab, questions)
  for at, (first, second) in questions {
    for arrow in ["left", "right", "up", "down"] {
      for (from, to) in [(first, second), (second, first)] {
        press_arrow(tab, from, arrow)
        expected[at] = (to == first, to == second)
        expect marks(tab, questions) == expected and tab.is_focused(to)
      }
    }
  }
}

fn marks(tab: BrowserTab, questions: [(Text, Text)]) -> List<(Bool, Bool)> {
  questions.map(((first, second)) => (tab.is_checked(first), tab.is_checked(second)))
}

test "on a ballot of any length, no click or arrow reaches another question, though it's worded alike" {
  set_time_limit(3m)
  size = each(1, max_questions)
  play(() => {
    here = court(["Bo", "Cy"])
    questions = List.filled_by(size, id => Question { id, text: "A breach?" })
    id = here.open_case(Setup { ..ferry_case(here.judge_ids), questions })
    check_keeps_to_its_question(
      here.judges[0].open_tab("/cases/{id}"),
      List.filled_by(size, at => ("Yes to question {at + 1}", "No to question {at + 1}")),
    )
  })
}

test "nor does one in any of the clerk's forms" {
  set_time_limit(2m)
  play(() => {
    here = court(["Bo", "Cy"])
    for address in ["/new", "/cases/{here.draft()}/edit", "/cases/{here.open()}/copy"] {
      check_keeps_to_its_question(here.clerk.open_tab(address), [
        ("All of them", "Any one"),
        ("Judge by judge", "Question by question"),
      ])
    }
  })
}
