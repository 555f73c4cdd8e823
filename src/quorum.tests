// A case that's left with fewer than two judges sitting.
import tasks
import test_tabs { css }
import server/scenarios { wait }
import ./ballots
import ./cases
import ./helpers/court { court, sheet }
import ./main { play }

with scenarios, test_tabs

const warning = "this case can't be decided"

test "a case with one judge sitting warns of it, and ends with no quorum and the vote sealed" {
  play(() => {
    here = court()
    id = here.open()
    here.vote(id, [sheet("yy", 900, "A plain breach.")])
    here.judges[1].send(Server.ballots.step_aside(id))
    ann = here.clerk.open_tab("/cases/{id}")
    expect not ann.screen().contains(warning)
    here.judges[2].send(Server.ballots.step_aside(id, is_warned: true))
    tabs = [ann] + here.judges.map(judge => judge.open_tab("/cases/{id}"))
    wait(3s)
    for tab in tabs {
      expect tab.screen().contains(warning) and tab.is_visible("1 sitting, and a quorum is 2.")
    }

    if each(true, false) {
      ann.click("Close voting now")
      ann.click("Close with no quorum")
    } else {
      for tab in tabs { tab.close() }
      here.wait_out(id)
    }

    for person in [copy here.clerk] + here.judges {
      file = person.send(Server.cases.file(id))
      expect file.latest.stage is :no_quorum(_)
        and file.latest.counted is none
        and file.sheet is none
      tab = person.open_tab("/cases/{id}")
      expect tab.is_visible("No quorum") and tab.count(css(".result")) == 0
      expect tab.has_text(css(".alert"), "Nothing was counted or awarded")
      tab.click("Docket")
      expect tab.texts(css("tbody .badge")) == ["No quorum"]
      is_bo = file.latest.seats[0].is_mine
      expect is_bo or not tab.received_text().contains("A plain breach.")
    }
  })
}

test "a clerk waits for a lone judge's vote too, but not once nobody is sitting" {
  play(() => {
    here = court(["Bo", "Cy"])
    id = here.open()
    here.judges[0].send(Server.ballots.step_aside(id, is_warned: true))
    expect here.close(id) fails e and e.message.starts_with("You can't close early")
    here.judges[1].send(Server.ballots.step_aside(id))
    here.close(id)
    expect here.file(id).latest.stage is :no_quorum(_)
  })
}

test "a case that ended with no quorum takes no more votes, and can be set out again" {
  play(() => {
    here = court(["Bo", "Cy"])
    id = here.open()
    here.judges[1].send(Server.ballots.step_aside(id, is_warned: true))
    here.wait_out(id)
    expect here.vote(id, [sheet("yy")]) fails e and e.message == "Voting on this case has closed."

    tab = here.clerk.open_tab("/cases/{id}")
    tab.click("Set out again")
    tab.click("Save draft")
    again = here.file(tab.address().strip_prefix("/cases/") else panic("it's saved"))
    expect again.id != id and again.latest.stage is :draft and again.setup == here.file(id).setup
    expect again.latest.seats.all(it => it.standing is :awaited)
  })
}

test "just the judge who would leave no quorum is told so, and may still step aside" {
  play(() => {
    here = court()
    id = here.open()
    for at, judge in here.judges {
      tab = judge.open_tab("/cases/{id}")
      tab.click("Step aside")
      expect tab.has_text(css("dialog"), "That will leave no quorum") == (at == 1)
      tab.click("Step aside for good")
      expect here.file(id).latest.seats[at].standing is :aside
    }
  })
}

test "a judge is told first even if another steps aside while they're being asked" {
  play(() => {
    here = court()
    id = here.open()
    di = here.judges[2].open_tab("/cases/{id}")
    di.click("Step aside")
    here.judges[1].send(Server.ballots.step_aside(id))
    wait(3s)
    di.click("Step aside for good")
    expect di.has_text(css("body"), "Stepping aside would now leave no quorum.")
    expect here.file(id).latest.seats[2].standing is :awaited

    wait(1s)
    di.click("Step aside")
    expect di.has_text(css("dialog"), "That will leave no quorum")
    di.click("Step aside for good")
    expect here.file(id).latest.seats[2].standing is :aside
  })
}

test "judges who step aside at once, with no warning, leave a quorum" {
  play(() => {
    here = court()
    id = here.open()
    simulate(only: [], () => {
      replies = tasks.map_index(3, at => here.judges[at].post_call(Server.ballots.step_aside(id)))
      expect replies.count(reply => reply.status() == 200) == 1
      expect here.file(id).latest.seats.count(seat => seat.standing is :aside) == 1
    })
  })
}
