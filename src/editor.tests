// The clerk's form, through the page.
import test_tabs { BrowserTab, css }
import server/scenarios
import ../share/setup { max_judges, max_questions }
import ./helpers/court { Court, court, sheet }
import ./helpers/users { invited, signed_in }
import ./main { play }
import ./people

with scenarios, test_tabs

fn seat(tab: BrowserTab, search: Str) {
  tab.type("Judges", search)
  tab.click(css("[role=option]"))
}

test "a clerk sets out a case" {
  play(() => {
    here = court()
    tab = here.clerk.open_tab("/")
    tab.click("Set out a case")
    tab.type("Title", "Vale v. Orchard")
    tab.type("Facts", "The pears were late.")
    tab.type("Currency of any award", "gbp")
    tab.click("Add a question")
    for i, text in ["Late?", "Ripe?", "Paid?"] { tab.type("Question {i + 1}", text) }
    tab.click("Remove question 2")
    tab.click("Any one")
    seat(tab, "di@")
    seat(tab, "Bo")
    tab.click("Save draft")

    saved = here.file(tab.address().strip_prefix("/cases/") else panic("it's saved")).setup
    expect saved.title == "Vale v. Orchard" and saved.facts == "The pears were late."
    expect saved.questions.map(question => question.text) == ["Late?", "Paid?"]
    expect saved.needs is :any_of and saved.currency is :gbp
    expect saved.panel == [here.judge_ids[2], here.judge_ids[0]] and saved.governs is :by_judge
  })
}

test "the clerk chooses the governing count, and the panel sees it before voting" {
  play(() => {
    here = court()
    tab = here.clerk.open_tab("/new")
    expect tab.is_checked("Judge by judge")
    tab.click("Question by question")
    tab.click("Marsh v. Tern Ferries")
    for name in ["Bo", "Cy"] { seat(tab, name) }
    tab.click("Save draft")
    expect tab.is_visible("Governing count: question by question")
    tab.click("Open voting")
    expect here.judges[0].open_tab(tab.address())
      .is_visible("Governing count: question by question")
    expect here.judges[0].open_tab("/cases/{here.open()}")
      .is_visible("Governing count: judge by judge")
  })
}

test "a blank question is explained, and what was typed stays" {
  play(() => {
    tab = court([]).clerk.open_tab("/new")
    tab.type("Title", "Vale v. Orchard")
    tab.type("Question 1", "Late?")
    tab.click("Save draft")
    expect tab.is_visible("Ask a question, in up to 240 characters.")
    expect tab.address() == "/new" and tab.value("Question 1") == "Late?"
  })
}

test "a clerk reorders a draft's questions, and takes a judge off its panel" {
  play(() => {
    here = court()
    id = here.draft()
    tab = here.clerk.open_tab("/cases/{id}")
    tab.click("Edit")
    tab.press_in("Move question 1", "space")
    tab.press("down")
    tab.press("space")
    tab.click("Remove: Cy")
    tab.click("Save draft")
    expect here.file(id).setup.questions.map(question => question.text)
      == ["A breach?", "A contract?"]
    expect here.file(id).latest.seats.map(seat => seat.name.text()) == ["Bo", "Di"]
  })
}

test "an example fills in the case, and keeps the judges that were seated" {
  play(() => {
    tab = court().clerk.open_tab("/new")
    seat(tab, "Cy")
    tab.click("Marsh v. Tern Ferries")
    tab.click("Quill v. Borough of Ashby")
    expect tab.value("Title") == "Marsh v. Tern Ferries"
    tab.click("Replace")
    tab.click("Save draft")
    expect tab.texts(css("h1")) == ["Quill v. Borough of Ashby"]
      and tab.count(css(".question")) == 3
    expect tab.is_visible("The appeal needs a “yes” to any one question.")
    expect tab.texts(css(".seats .name")) == ["Cy"]
  })
}

test "a closed case is set out again as a new draft, with none of its votes" {
  play(() => {
    here = court()
    id = here.open(:any_of, :by_question)
    here.vote(id, [sheet("yy")])
    here.wait_out(id)
    tab = here.clerk.open_tab("/cases/{id}")
    tab.click("Set out again")
    tab.click("Save draft")

    again = here.file(tab.address().strip_prefix("/cases/") else panic("it's saved"))
    expect again.id != id and again.latest.stage is :draft and again.setup == here.file(id).setup
    expect again.latest.seats.all(it => it.standing is :awaited)
  })
}

test "a judge who has been disabled is named, so that the clerk can unseat them" {
  play(() => {
    here = court()
    id = here.draft()
    signed_in("admin").send(Server.people.set_disabled(here.judge_ids[1], true))
    tab = here.clerk.open_tab("/cases/{id}/edit")
    tab.type("Title", "Marsh v. Tern (No. 2)")
    tab.click("Save draft")
    expect tab.has_text(css("form"), "Cy can't sign in any more. Take them off the panel.")
    tab.click("Remove: Can't sign in")
    tab.click("Save draft")
    expect tab.texts(css(".seats .name")) == ["Bo", "Di"]
  })
}

test "an example asks before it replaces facts that have no title yet" {
  play(() => {
    tab = court([]).clerk.open_tab("/new")
    tab.type("Facts", "The pears were late.")
    tab.click("Marsh v. Tern Ferries")
    expect tab.value("Facts") == "The pears were late."
    expect tab.has_text(css("dialog"), "Replace what you've written?")
  })
}

test "no example replaces anything that a clerk has entered, unless they agree" {
  (field, entered) = each(
    ("Title", "Vale v. Orchard"),
    ("Facts", "The pears were late."),
    ("Question 1", "Late?"),
    ("Question 2", "Ripe?"),
    ("Question 3", "Paid?"),
    ("Currency of any award", "gbp"),
  )

  play(() => {
    tab = court([]).clerk.open_tab("/new")
    tab.click("Add a question")
    tab.type(field, entered)
    tab.click(each("Marsh v. Tern Ferries", "Quill v. Borough of Ashby"))
    if tab.is_visible("Replace") { tab.press("escape") }
    expect tab.value(field) == entered
  })
}

// Invites one judge more than a panel can have, and returns the form for a new case.
fn form_with_many_judges() -> BrowserTab {
  clerk = court([]).clerk
  for number in 0..=max_judges {
    clerk.send(Server.people.invite("J{number}", "j{number}@example.com", :judge))
  }

  clerk.open_tab("/new")
}

test "a clerk who tries to seat a 31st judge is told that the panel is full" {
  set_time_limit(2m)
  play(() => {
    tab = form_with_many_judges()
    for number in 0..=max_judges { seat(tab, "j{number}@") }
    expect tab.has_text(css("body"), "A panel can have up to 30 judges.")
    expect tab.is_visible("Remove: J29") and not tab.is_visible("Remove: J30")
  })
}

test "the form explains each limit that's passed, and then saves a case that's at all of them" {
  set_time_limit(2m)
  play(() => {
    tab = form_with_many_judges()
    while not tab.is_disabled("Add a question") { tab.click("Add a question") }
    for number in 1..=max_questions { tab.type("Question {number}", "Late?") }
    tab.type("Title", "Vale v. Orchard")
    for number in 0..=max_judges { seat(tab, "j{number}@") }
    for (field, limit, refusal) in [
      ("Title", 120, "Name the case, in up to 120 characters."),
      ("Facts", 5_000, "Keep the facts to 5,000 characters."),
      ("Question 8", 240, "Ask a question, in up to 240 characters."),
    ] {
      tab.type(field, "")
      tab.paste(field, "é".repeat(limit + 1))
      tab.click("Save draft")
      expect tab.is_visible(refusal)
      tab.type(field, "")
      tab.paste(field, "é".repeat(limit))
    }

    tab.click("Save draft")
    expect tab.texts(css("h1")) == ["é".repeat(120)]
    expect tab.count(css(".question")) == 8 and tab.count(css(".seats .name")) == 30
  })
}

test "a clerk who leaves the form to invite a judge comes back to their case" {
  play(() => {
    tab = court().clerk.open_tab("/new")
    tab.type("Title", "Vale v. Orchard")
    tab.type("Question 1", "Late?")
    seat(tab, "Bo")
    tab.click("People")
    tab.back()
    expect tab.value("Title") == "Vale v. Orchard" and tab.value("Question 1") == "Late?"
    expect tab.is_visible("Remove: Bo")
  })
}

type Leaving = link_and_back | link_and_address | reload | new_tab

// Opens one of the three forms in which a case is written.
fn any_form(here: Court) -> BrowserTab {
  ended = here.open()
  here.wait_out(ended)
  here.clerk.open_tab(each("/new", "/cases/{here.draft()}/edit", "/cases/{ended}/copy"))
}

test "each of the three forms has its own heading, examples and way out" {
  play(() => {
    here = court()
    (draft, ended) = (here.draft(), here.divided())
    forms: List<(Text, Text, Bool, Text)> = [
      ("/new", "Set out a case", true, "/"),
      ("/cases/{ended}/copy", "Set out a case", false, "/"),
      ("/cases/{draft}/edit", "Edit the draft", false, "/cases/{draft}"),
    ]

    for (address, heading, has_examples, way_out) in forms {
      tab = here.clerk.open_tab(address)
      expect tab.texts(css("h1")) == [heading] and tab.title() == heading
      expect tab.is_visible("Start from an example:") == has_examples
      expect tab.is_visible("Quill v. Borough of Ashby") == has_examples
      tab.click("Cancel")
      expect tab.address() == way_out
    }
  })
}

test "however a clerk leaves a case half written, all of it is there to save when they return" {
  set_time_limit(2m)
  play(() => {
    here = court()
    (_, ed_id) = invited("Ed")
    var tab = any_form(here)
    address = tab.address()
    tab.type("Title", "Vale v. Orchard")
    tab.type("Facts", "The pears were late.")
    tab.type("Currency of any award", "gbp")
    tab.click("Add a question")
    for i, text in ["Late?", "Ripe?", "Paid?"] { tab.type("Question {i + 1}", text) }
    tab.click("Any one")
    seat(tab, "ed@")

    match each(Leaving.all) {
      :link_and_back => {
        tab.click("People")
        tab.back()
      }
      :link_and_address => {
        tab.click("People")
        tab.visit(address)
      }
      :reload => tab.reload()
      :new_tab => {
        tab.close()
        tab = here.clerk.open_tab(address)
      }
    }

    tab.click("Save draft")
    saved = here.file(tab.address().strip_prefix("/cases/") else panic("it's saved")).setup
    expect saved.title == "Vale v. Orchard" and saved.facts == "The pears were late."
    expect saved.questions.map(question => question.text) == ["Late?", "Ripe?", "Paid?"]
    expect saved.needs is :any_of and saved.currency is :gbp and saved.panel.last() == ed_id
  })
}

test "writing that has been saved or canceled doesn't come back as unsaved" {
  set_time_limit(2m)
  play(() => {
    tab = any_form(court())
    (address, button) = (tab.address(), each("Save draft", "Cancel"))
    tab.type("Title", "Vale v. Orchard")
    for number in 1..=2 { tab.type("Question {number}", "Late?") }
    tab.click(button)
    tab.visit(address)
    is_saved_here = button == "Save draft" and address.ends_with("/edit")
    expect (tab.value("Title") == "Vale v. Orchard") == is_saved_here
  })
}
