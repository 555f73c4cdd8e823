// The clerk's form, through the page.
import test_tabs { BrowserTab, css }
import server/scenarios
import ./court { court }
import ./main { play }

with scenarios, test_tabs

fn seat(tab: BrowserTab, search: Str) {
  tab.type("Judges", search)
  tab.click(css("[role=option]"))
}

test "a clerk sets out a case" {
  play(() => {
    here = court()
    tab = here.clerk.open_tab("/")
    tab.click("Set out a case")
    tab.type("Title", "Vale v. Orchard")
    tab.type("Facts", "The pears were late.")
    tab.type("Currency of any award", "gbp")
    tab.click("Add a question")
    for i, text in ["Late?", "Ripe?", "Paid?"] { tab.type("Question {i + 1}", text) }
    tab.click("Remove question 2")
    tab.click("Any one")
    seat(tab, "di@")
    seat(tab, "Bo")
    tab.click("Save draft")

    saved = here.file(tab.address().strip_prefix("/cases/") else panic("it's saved")).setup
    expect saved.title == "Vale v. Orchard" and saved.facts == "The pears were late."
    expect saved.questions.map(question => question.text) == ["Late?", "Paid?"]
    expect saved.needs is :any_of and saved.currency is :gbp
    expect saved.panel == [here.judge_ids[2], here.judge_ids[0]]
  })
}

test "a blank question is explained, and what was typed stays" {
  play(() => {
    tab = court([]).clerk.open_tab("/new")
    tab.type("Title", "Vale v. Orchard")
    tab.type("Question 1", "Late?")
    tab.click("Save draft")
    expect tab.is_visible("Ask a question, in up to 240 characters.")
    expect tab.address() == "/new" and tab.value("Question 1") == "Late?"
  })
}

test "a clerk reorders a draft's questions, and takes a judge off its panel" {
  play(() => {
    here = court()
    id = here.draft()
    tab = here.clerk.open_tab("/cases/{id}")
    tab.click("Edit")
    tab.press_in("Move question 1", "space")
    tab.press("down")
    tab.press("space")
    tab.click("Remove: Cy")
    tab.click("Save draft")
    expect here.file(id).setup.questions.map(question => question.text)
      == ["A breach?", "A contract?"]
    expect here.file(id).seats.map(seat => seat.name) == ["Bo", "Di"]
  })
}
