// Cases that were saved before there were judgments.
import test_tabs { css }
import server/scenarios
import ./helpers/before_judgments { court_from_before_judgments }
import ./helpers/court { sheet, split }
import ./main { play }

with scenarios, test_tabs

test "a case that had closed shows just what it did" {
  play(() => {
    tab = court_from_before_judgments().judges[0].open_tab("/cases/closed")
    expect tab.is_visible("Closed") and tab.is_visible("The two counts clash")
    expect tab.is_visible("Award: $500")
      and tab.has_text(css(".award"), "It stands only if the count by judge is followed.")
    expect tab.texts(css(".by-judge .holding"))
      == ["Bo and Cy (locked out during the voting)", "Di"]
    expect tab.texts(css(".standing")) == ["Stepped aside"]
    for words in ["judgment", "govern", "second vote", "first vote"] {
      expect not tab.screen().lower_ascii().contains(words)
    }

    tab.click("Docket")
    expect tab.texts(css("tbody .badge")) == ["Voting open", "Counts clash"]
  })
}

test "a case that was open takes no amount in the alternative, and closes as it would have" {
  play(() => {
    here = court_from_before_judgments()
    expect here.vote("open", [sheet("yn", 500)]) fails e
      and e.message == "Your answers dismiss the appeal, so nothing can be owed."
    here.vote("open", [sheet("yy", 900), sheet("yn"), sheet("ny")])
    here.close("open")
    tab = here.clerk.open_tab("/cases/open")
    expect tab.is_visible("The two counts clash") and tab.is_visible("Nothing is awarded")
    for words in ["judgment", "govern", "second vote", "first vote"] {
      expect not tab.screen().lower_ascii().contains(words)
    }

    tab.click("Docket")
    expect tab.texts(css("tbody .badge")).sorted() == ["Counts clash", "Counts clash", "Draft"]
  })
}

test "neither of those can have a second vote" {
  play(() => {
    here = court_from_before_judgments()
    here.vote("open", split())
    here.close("open")
    for id in ["open", "closed"] {
      expect here.file(id).decision is none
      expect here.open_second(id) fails e
        and e.message.starts_with("A case can't have a second vote")
    }
  })
}

test "an older draft takes the default count, and opens under the new rules" {
  play(() => {
    here = court_from_before_judgments()
    tab = here.clerk.open_tab("/cases/draft")
    expect tab.is_visible("Governing count: judge by judge")
    tab.click("Open voting")
    expect tab.is_visible("Voting open") and tab.is_visible("Governing count: judge by judge")
  })
}
