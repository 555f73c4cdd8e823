// The table of every vote, in windows that it may not fit.
import test_tabs { BrowserTab, css, open_tab }
import server/scenarios { wait }
import ../share/setup { max_judges }
import ./helpers/court { court, sheet }
import ./helpers/users { joined }
import ./main { play }

with scenarios, test_tabs

// At each width, the table says that there's more just when there is, and its far end can be
// reached.
fn check_hides_nothing(tab: BrowserTab) {
  for width in [1920, 1280, 1024, 960, 700, 390, 1280] {
    tab.resize(width, 900)
    wait(1s)
    is_cut_off = tab.overflows_horizontally(css(".vote-grid"))
    expect tab.screen().contains("Scroll sideways") == is_cut_off
    expect not tab.overflows_horizontally(css("html, .vote-grid td"))
    if is_cut_off { tab.scroll_by(css(".vote-grid"), 100_000.0, 0.0) }
    wait(1s)
    (frame, last) = (tab.bounding_box(css(".vote-grid")), tab.bounding_box(css(".outcomes")))
    expect frame.x <= last.x and last.x + last.width <= frame.x + frame.width
  }
}

test "no vote is out of sight without a sign, whatever the panel and the window" {
  set_time_limit(3m)
  (size, name_length) = each((2, 2), (3, 60), (6, 2), (9, 4), (12, 2), (max_judges, 4))
  play(() => {
    names = List.filled_by(size, at => "{at}".pad_start(name_length, 'W'))
    here = court(names.map(name => name[..]))
    id = here.open()
    here.vote(id, List.filled(size, sheet("yn")))
    here.close(id)
    tab = here.clerk.open_tab("/cases/{id}")
    check_hides_nothing(tab)
    expect tab.count(css(".vote-grid .mark")) == 3 * size
    if size == max_judges {
      expect tab.screen().contains("all 30 judges and the majorities")
    }
  })
}

test "nor is one in the made-up panels" {
  set_time_limit(2m)
  play(() => {
    check_hides_nothing(open_tab("/"))
    guide = joined("bo").open_tab("/guide")
    guide.click("One that needs any")
    check_hides_nothing(guide)
  })
}
