// A judge voting, through the page.
import calls { Edit, Seen }
import test_tabs { BrowserTab, css }
import server/scenarios { becomes_true, wait }
import ./ballots { Sheet }
import ./helpers/court { Court, court, sheet }
import ./main { play }
import ./cases
import ../share/findings { Amount, Money }

with scenarios, test_tabs

fn answer(tab: BrowserTab, answers: [Str]) {
  for at, word in answers { tab.click("{word} to question {at + 1}") }
}

fn bos_sheet(here: Court, id: Str) -> Sheet? { here.judges[0].send(Server.cases.file(id)).sheet }

test "a judge votes, changes their mind, and takes the vote back" {
  play(() => {
    here = court()
    id = here.open()
    tab = here.judges[0].open_tab("/cases/{id}")
    answer(tab, ["Yes", "Yes"])
    expect tab.texts(css(".conclusion")) == ["On these answers you would allow the appeal."]
    tab.type("Amount owed", "1250.5")
    tab.type("Your reasons", "Plainly.")
    tab.click("Seal my vote")
    expect bos_sheet(here, id) == sheet("yy", 1250.50, "Plainly.")
    tab.reload()
    expect tab.is_visible("Sealed. You can change it until voting closes.")
    expect tab.is_checked("Yes to question 2") and tab.value("Amount owed") == "1250.50"

    answer(tab, ["Yes", "No"])
    expect tab.has_text(css(".conclusion"), "dismiss") and not tab.is_visible("Amount owed")
    expect tab.is_visible("Until you do, your earlier vote stands.")
    tab.click("Seal my changes")
    expect bos_sheet(here, id) == sheet("yn", none, "Plainly.")

    tab.click("Take back my vote")
    tab.click("Take it back")
    expect bos_sheet(here, id) == sheet("--")
    expect not tab.is_checked("Yes to question 1") and tab.is_visible("Seal my vote")
  })
}

test "one ground is enough where the appeal needs any, and an amount survives a change of mind" {
  play(() => {
    here = court()
    id = here.open(:any_of)
    tab = here.judges[0].open_tab("/cases/{id}")
    answer(tab, ["No", "Yes"])
    tab.type("Amount owed", "700")
    answer(tab, ["No", "No"])
    answer(tab, ["Yes", "No"])
    tab.click("Seal my vote")
    expect bos_sheet(here, id) == sheet("yn", 700)
  })
}

test "where question by question governs, a judge who would dismiss may name an amount" {
  play(() => {
    here = court()
    id = here.open(:all_of, :by_question)
    tab = here.judges[0].open_tab("/cases/{id}")
    answer(tab, ["Yes", "No"])
    expect tab.texts(css(".conclusion")) == ["On these answers you would dismiss the appeal."]
    expect tab.has_text(css(".amount"), "the appeal can succeed though you would dismiss it")
    tab.click("Seal my vote")
    expect bos_sheet(here, id) == sheet("yn")

    tab.type("Amount owed in the alternative", "500")
    tab.click("Seal my changes")
    expect bos_sheet(here, id) == sheet("yn", 500)
    tab.reload()
    expect tab.value("Amount owed in the alternative") == "500.00"
    answer(tab, ["Yes", "Yes"])
    expect tab.value("Amount owed") == "500.00" and not tab.screen().contains("alternative")
  })
}

test "a missing answer and a bad amount are explained" {
  play(() => {
    here = court()
    id = here.open()
    tab = here.judges[0].open_tab("/cases/{id}")
    answer(tab, ["Yes"])
    tab.click("Seal my vote")
    expect tab.is_visible("Answer question 2 before you seal your vote.")
    answer(tab, ["Yes", "Yes"])
    tab.type("Amount owed", "-5")
    tab.click("Seal my vote")
    expect tab.is_visible("Enter an amount from 0 to 1,000,000,000,000.")

    // The bad amount is out of sight now, so it mustn't hold the vote up.
    answer(tab, ["No"])
    tab.click("Seal my vote")
    expect bos_sheet(here, id) == sheet("ny")
  })
}

test "a vote is sealed whatever the network loses" {
  play(() => {
    here = court()
    id = here.open()
    tab = here.judges[0].open_tab("/cases/{id}")
    answer(tab, ["No", "Yes"])
    tab.set_network(each(:lost_request(1), :lost_reply(1), :repeat(5s)))
    tab.click("Seal my vote")
    wait(45s)
    expect tab.is_visible("Sealed. You can change it until voting closes.")
    expect bos_sheet(here, id) == sheet("ny")
  })
}

test "a judge whose vote is overtaken by the closing is told so" {
  play(() => {
    here = court()
    id = here.open()
    wait(24h - 1m)
    tab = here.judges[0].open_tab("/cases/{id}")
    answer(tab, ["No", "Yes"])
    wait(here.closing_time(id) - Clock.now() - 1s)
    tab.set_network(:late_request(2s))
    tab.click("Seal my vote")
    expect becomes_true(10s, () => tab.has_text(css("body"), "Voting on this case has closed."))
    expect here.file(id).latest.seats[0].standing is :awaited
  })
}

test "a judge steps aside, and no longer has a ballot" {
  play(() => {
    here = court()
    tab = here.judges[1].open_tab("/cases/{here.open()}")
    tab.click("Step aside")
    tab.click("Step aside for good")
    expect tab.texts(css(".standing")) == ["Not yet", "Stepped aside", "Not yet"]
    expect not tab.is_visible("Seal my vote")
  })
}

test "an amount can be typed with a thousands separator" {
  play(() => {
    here = court()
    id = here.open()
    tab = here.judges[0].open_tab("/cases/{id}")
    answer(tab, ["Yes", "Yes"])
    tab.type("Amount owed", "1,200")
    tab.click("Seal my vote")
    expect bos_sheet(here, id) == sheet("yy", 1200)
  })
}

test "a half-typed amount doesn't block a vote that was changed on another device" {
  play(() => {
    here = court()
    id = here.open()
    here.vote(id, [sheet("yy")])
    laptop = here.judges[0].open_tab("/cases/{id}")
    laptop.type("Amount owed", "500")
    laptop.type("Your reasons", "On reflection.")
    phone = here.judges[0].open_tab("/cases/{id}", browser: "phone")
    answer(phone, ["No"])
    phone.click("Seal my changes")
    expect becomes_true(5s, () => laptop.is_checked("No to question 1"))

    // The first press only points out what has changed.
    wait(1s)
    laptop.click("Seal my changes")
    expect bos_sheet(here, id) == sheet("ny")
    laptop.click("Seal my changes")
    expect bos_sheet(here, id) == sheet("ny", none, "On reflection.")
  })
}

test "an amount from another device doesn't block a change to dismiss the appeal" {
  play(() => {
    here = court()
    id = here.open()
    here.vote(id, [sheet("yy")])
    laptop = here.judges[0].open_tab("/cases/{id}")
    answer(laptop, ["Yes", "No"])
    phone = here.judges[0].open_tab("/cases/{id}", browser: "phone")
    phone.type("Amount owed", "700")
    phone.click("Seal my changes")
    wait(5s)

    // The first press only asks about the amount, which both devices have now changed.
    laptop.click("Seal my changes")
    laptop.click("Keep mine")
    wait(1s)
    laptop.click("Seal my changes")
    expect bos_sheet(here, id) == sheet("yn")
  })
}

// The vote that someone who looks at the form would think that it holds.
fn shown_sheet(tab: BrowserTab) -> Sheet {
  letters = [1, 2].map(number => {
    if tab.is_checked("Yes to question {number}") { return "y" }
    if tab.is_checked("No to question {number}") { "n" } else { "-" }
  })

  typed = if tab.is_visible("Amount owed") { tab.value("Amount owed") } else { "" }
  amount: Amount? = if Money.read(typed) is some(money) { Amount.of(money) } else { none }

  sheet(letters.join(""), amount, tab.value("Your reasons"))
}

test "whatever another device saves meanwhile, a judge can seal just what their form shows" {
  set_time_limit(5m)
  saved = each(sheet("yy"), sheet("yy", 100), sheet("yn"))
  (word, amount) = each(("Yes", ""), ("Yes", "300"), ("No", ""), ("No", "300"))
  elsewhere = each(sheet("yy"), sheet("yy", 700), sheet("ny"))
  choice = each("Keep mine", "Use theirs")
  play(() => {
    here = court(["Bo", "Cy"])
    id = here.open()
    here.vote(id, [saved])
    tab = here.judges[0].open_tab("/cases/{id}")
    answer(tab, ["Yes", "Yes"])
    tab.type("Amount owed", amount)
    answer(tab, ["Yes", word])
    tab.type("Your reasons", "On reflection.")
    _ = here.judges[0].send(Server.ballots.cast(id, Edit.of(saved, elsewhere)))
    wait(5s)

    // The first press may only point out what has changed, and ask about the answers and the
    // amount.
    if elsewhere != saved { tab.click("Seal my changes") }
    wait(1s)
    while tab.is_visible(choice) {
      tab.click(css("button", text: choice))
      wait(1s)
    }

    shown = shown_sheet(tab)
    tab.click("Seal my changes")
    expect bos_sheet(here, id) == shown
    expect tab.is_visible("Sealed. You can change it until voting closes.")
  })
}

test "a judge is asked before a reload loses reasons that they haven't sealed" {
  play(() => {
    here = court()
    tab = here.judges[0].open_tab("/cases/{here.open()}")
    tab.type("Your reasons", "On reflection.")
    tab.reload()
    expect tab.browser_messages() == ["Leave site?"]
  })
}

test "a judge is asked before leaving just when something is unsealed, and none of it is stored" {
  play(() => {
    here = court(["Bo", "Cy"])
    id = here.open()
    here.vote(id, [sheet("yy", 100, "Plainly.")])
    tab = here.judges[0].open_tab("/cases/{id}")
    match each("answer", "amount", "reasons") {
      "answer" => answer(tab, ["No"])
      "amount" => tab.type("Amount owed", "31415")
      else => tab.type("Your reasons", "On reflection.")
    }

    is_sealed = each(false, true)
    if is_sealed { tab.click("Seal my changes") }
    before = shown_sheet(tab)
    way_out = each("Guide", "Sign out", "reload")
    if way_out == "reload" { tab.reload() } else { tab.click(way_out) }
    expect tab.browser_messages().size == if is_sealed { 0 } else { 1 }

    // A test's tab agrees to a reload, and declines the rest.
    if way_out == "reload" {
      expect shown_sheet(tab) == bos_sheet(here, id)
      expect not tab.screen().contains("You had typed")
    } else if not is_sealed {
      expect shown_sheet(tab) == before
    }
  })
}
