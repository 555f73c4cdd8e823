import test_tabs { css, open_tab }
import server/scenarios { anonymous, wait }
import ./ballots { Sheet }
import ./helpers/court { court, sheet }
import ./helpers/users { join_by_form }
import ./main { play }
import ./ballots

test "a newcomer's docket is empty, and a sign-out clears every tab" with scenarios, test_tabs {
  play(() => {
    tab = open_tab("/")
    join_by_form(tab, "ann")
    expect tab.is_visible("No cases yet")
    open_tab("/").click("Sign out")
    expect tab.is_visible("Sign in") and not tab.is_visible("No cases yet")
    expect anonymous().send(Server.docket.list()) fails e and e.kind is :signed_out
  })
}

test "the docket gives each case's status and turnout, the latest date first"
    with scenarios, test_tabs {
  play(() => {
    here = court()
    decided: List<List<Sheet>> = [
      [sheet("yy"), sheet("yn"), sheet("ny")],
      [sheet("yy"), sheet("yy")],
      [sheet("nn"), sheet("yn"), sheet("yy")],
      [sheet("yy")],
    ]

    for votes in decided {
      id = here.open()
      here.vote(id, votes)
      here.wait_out(id)
    }

    _ = here.draft()
    here.judges[2].send(Server.ballots.step_aside(here.open()))

    tab = here.clerk.open_tab("/")
    expect tab.texts(css("tbody .badge")) == [
      "Voting open",
      "Draft",
      "Needs a second vote",
      "Dismissed",
      "Allowed",
      "Needs a second vote",
    ]
    expect tab.texts(css(".votes")) == ["0 of 2", "1 of 3", "3 of 3", "2 of 3", "3 of 3"]
    expect tab.texts(css(".date"))[0].starts_with("Closes Mar 6, 2027")

    // Di missed two of the closed cases, and has stepped aside from the open one.
    di = here.judges[2].open_tab("/")
    expect not di.texts(css("tbody .badge")).has("Draft") and di.count(css(".waiting a")) == 0
  })
}

test "a case waits for each judge until they vote, and then for its clerk"
    with scenarios, test_tabs {
  play(() => {
    here = court(["Bo", "Cy"])
    id = here.open()
    here.vote(id, [sheet("yy")])
    (ann, bo, cy) =
      (here.clerk.open_tab("/"), here.judges[0].open_tab("/"), here.judges[1].open_tab("/"))
    expect ann.count(css(".waiting a")) == 0 and bo.count(css(".waiting a")) == 0
    expect cy.has_text(css(".waiting"), "1 of 2 voted") and cy.is_visible("Cast your vote")
    expect not cy.is_visible("Set out a case")

    here.judges[1].send(Server.ballots.step_aside(id, is_warned: true))
    wait(3s)
    expect ann.is_visible("Ready to close") and cy.count(css(".waiting a")) == 0
    expect bo.count(css(".waiting a")) == 0
    here.close(id)
    wait(3s)
    expect ann.count(css(".waiting a")) == 0
  })
}
