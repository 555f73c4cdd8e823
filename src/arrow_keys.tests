// What the arrow keys do among radio buttons.
import test_tabs { BrowserTab, css }
import server/scenarios
import ./court { court, sheet }
import ./main { play }
import ./cases

with scenarios, test_tabs

// These keys do nothing in the simulated browser, so this measures, which moves a test to Chromium.
fn press_arrow(tab: BrowserTab, choice: Str, arrow: Str) {
  _ = tab.bounding_box(choice)
  tab.click(choice)
  tab.press(arrow)
}

test "an arrow changes the answer that a judge is on, in either vote" {
  set_time_limit(2m)
  is_second = each(false, true)
  play(() => {
    here = court()
    id = here.open(:any_of)
    if is_second {
      here.vote(id, [sheet("yn"), sheet("ny"), sheet("nn")])
      here.close(id)
      here.open_second(id)
    }

    here.vote(id, [sheet("yy"), sheet("nn")], here.file(id).round)
    tab = here.judges[1].open_tab("/cases/{id}")
    press_arrow(tab, "No to question 1", "right")
    tab.click("Seal my changes")
    expect here.judges[1].send(Server.cases.file(id)).sheet == sheet("yn")

    press_arrow(tab, "Yes to question 1", "left")
    expect tab.is_checked("No to question 1") and tab.is_checked("No to question 2")
    expect tab.count(css("input:checked")) == 2
  })
}

test "an arrow on what the appeal needs leaves the governing count alone" {
  play(() => {
    here = court()
    id = here.draft(:any_of, :by_question)
    tab = here.clerk.open_tab("/cases/{id}/edit")
    press_arrow(tab, "Any one", "down")
    tab.click("Save draft")
    expect here.file(id).setup.needs is :all_of and here.file(id).setup.governs is :by_question
  })
}

test "an arrow on the governing count leaves what the appeal needs alone" {
  play(() => {
    here = court()
    id = here.draft(:all_of, :by_judge)
    tab = here.clerk.open_tab("/cases/{id}/edit")
    press_arrow(tab, "Judge by judge", "up")
    tab.click("Save draft")
    expect here.file(id).setup.needs is :all_of and here.file(id).setup.governs is :by_question
  })
}
