// A clerk running a case, through the page.
import test_tabs { css }
import time
import server/scenarios { becomes_true, wait }
import ./helpers/court { casting, court, sheet }
import ./helpers/users { rename }
import ./main { play }
import ./ballots
import ./cases
import ./voting

with scenarios, test_tabs

test "a clerk reads a draft over, opens its voting and moves the closing time" {
  play(() => {
    here = court()
    id = here.draft(:any_of)
    tab = here.clerk.open_tab("/cases/{id}")
    expect tab.texts(css(".question")) == ["A contract?", "A breach?"]
    expect tab.is_visible("The appeal needs a “yes” to any one question.")
    expect tab.value("Voting closes") == "2027-03-08T09:00"
    tab.type("Voting closes", "2027-02-28T17:00")
    tab.click("Open voting")
    expect tab.is_visible("That time has already passed.")
    tab.type("Voting closes", "2027-03-02T17:00")
    tab.click("Open voting")
    expect tab.is_visible("Voting open") and not tab.is_visible("Edit")

    wait(1s)
    tab.click("Change the time")
    tab.type("Voting closes", "2027-02-28T17:00")
    tab.click("Save")
    expect tab.is_visible("That time has already passed.")
    tab.type("Voting closes", "2027-03-04T12:30")
    tab.click("Save")
    expect here.file(id).latest.stage is :open(at) and at == time.parse("2027-03-04T12:30:00Z")
    expect tab.has_text(css(".byline"), "Closes Mar 4, 2027, 12:30")
  })
}

test "a closing time only moves later, and the case then closes without a missing vote" {
  play(() => {
    here = court(["Bo", "Di", "Cy"])
    id = here.draft()
    tab = here.clerk.open_tab("/cases/{id}")
    tab.type("Voting closes", "2027-03-02T12:00")
    tab.click("Open voting")
    here.vote(id, [sheet("yy", 900), sheet("yy", 100)])

    for (asked, kept) in [
      ("11:00", "12:00"), ("12:00", "12:00"), ("13:00", "13:00"), ("12:00", "13:00"),
    ] {
      wait(1s)
      tab.click("Change the time")
      tab.type("Voting closes", "2027-03-02T{asked}")
      tab.click("Save")
      expect tab.is_visible("The closing time can only be moved later.") == (asked != kept)
      expect here.file(id).latest.stage is :open(at) and at == time.parse("2027-03-02T{kept}:00Z")
      if asked != kept { tab.click("Cancel") }
    }

    tab.close()
    wait(28h)
    expect here.file(id).latest.stage is :closed(at) and at == time.parse("2027-03-02T13:00:00Z")
    ended = here.clerk.open_tab("/cases/{id}")
    expect ended.is_visible("Appeal allowed on both counts") and ended.is_visible("Award: $100")
    expect ended.texts(css(".by-judge .holding")) == ["Bo and Di", "Nobody", "Cy"]
  })
}

test "a clerk watches the votes come in, and can't close until the last one has" {
  play(() => {
    here = court(["Bo", "Di", "Cy", "Ed"])
    id = here.open()
    tab = here.clerk.open_tab("/cases/{id}")
    expect tab.is_visible("4 sitting, so a majority is 3.")
    expect tab.is_visible("Awaiting Bo, Di, Cy, and Ed.")
    here.vote(id, [sheet("yy", 900), sheet("yy", 100)])
    here.judges[3].send(Server.ballots.step_aside(id))
    expect becomes_true(5s, () => tab.is_visible("3 sitting, so a majority is 2."))
    expect tab.texts(css(".standing")) == ["Sealed", "Sealed", "Not yet", "Stepped aside"]
    expect tab.has_text(css(".panel"), "2 of 3 voted.")
    expect tab.is_visible("Awaiting Cy.") and tab.is_disabled("Close voting now")
    expect here.close(id) fails e
      and e.message == "You can't close early until every sitting judge has voted."
    for person in [copy here.clerk] + here.judges {
      expect person.send(Server.cases.file(id)).latest.counted is none
    }

    _ = here.judges[2].send(casting(id, sheet("yy", 500)))
    wait(3s)
    expect tab.count(css(".awaited")) == 0
    tab.click("Close voting now")
    tab.click("Close and unseal")
    expect tab.is_visible("Closed") and here.file(id).latest.stage is :closed(_)
    expect tab.is_visible("Appeal allowed on both counts") and tab.is_visible("Award: $500")
  })
}

test "a judge who changes their name while the clerk is asked to confirm doesn't stop the closing" {
  play(() => {
    here = court()
    id = here.open()
    here.vote(id, List.filled(3, sheet("yy")))
    tab = here.clerk.open_tab("/cases/{id}")
    tab.click("Close voting now")
    rename(here.judges[0], "Bo Åberg")
    tab.click("Close and unseal")
    expect tab.is_visible("Closed")
      and tab.texts(css(".seats .name")) == ["Bo Åberg (seated as Bo)", "Cy", "Di"]
  })
}

test "a clerk deletes a draft and withdraws an open case, and a judge has neither button" {
  play(() => {
    here = court()
    tab = here.clerk.open_tab("/cases/{here.draft()}")
    tab.click("Delete draft")
    tab.click("Delete")
    expect tab.address() == "/" and tab.is_visible("No cases yet")

    id = here.open()
    judge = here.judges[0].open_tab("/cases/{id}")
    expect not judge.is_visible("Withdraw case") and not judge.is_visible("Close voting now")
    tab.visit("/cases/{id}")
    tab.click("Withdraw case")
    tab.click("Withdraw")
    expect becomes_true(5s, () => judge.has_text(css("main"), "The clerk withdrew this case."))
  })
}

test "each stage has its own date on the docket, and its own buttons at the head of the case" {
  set_time_limit(2m)
  play(() => {
    here = court()
    (draft, open, withdrawn) = (here.draft(), here.open(), here.open())
    (divided, ended, second) = (here.divided(), here.divided(), here.divided())
    here.clerk.send(Server.voting.withdraw(withdrawn))
    for id in [ended, second] { here.open_second(id) }
    here.clerk.send(Server.voting.withdraw(ended, round: 2))
    stages: List<(Text, Text, List<Text>)> = [
      (draft, "Set out", []),
      (open, "Closes", []),
      (withdrawn, "Withdrawn", ["Set out again"]),
      (divided, "Closed", ["Set out again", "Print"]),
      (ended, "Ended", ["Set out again", "Print"]),
      (second, "Closes", []),
    ]

    tab = here.clerk.open_tab("/")
    for (id, date, buttons) in stages {
      tab.visit("/")
      expect tab.texts(css("tr:has([href='/cases/{id}']) .date"))[0].starts_with("{date} Mar ")
      tab.visit("/cases/{id}")
      expect tab.texts(css("main > header :is(a, button)")) == buttons
    }
  })
}
