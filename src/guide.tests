// The made-up panels that explain the count.
import test_tabs { css, open_tab }
import server/scenarios
import ./helpers/users { joined }
import ./main { play }

with scenarios, test_tabs

test "a visitor mends a clash by changing one answer" {
  play(() => {
    tab = open_tab("/")
    expect tab.is_visible("The two counts clash")
    tab.click(css(`[title="Change Brandt's answer to question 2"]`))
    expect tab.is_visible("Appeal allowed on both counts")
    expect tab.texts(css(".majority")) == ["Yes 2–1", "Yes 3–0"]
  })
}

test "the guide has a clash of each kind, and its award follows the answers" {
  play(() => {
    tab = joined("bo").open_tab("/guide")
    expect tab.texts(css(".outcome")) == ["Allowed", "Dismissed"]
    tab.click("One that needs any")
    expect tab.texts(css(".outcome")) == ["Dismissed", "Allowed"]
      and tab.is_visible("Award: $1,200")
    tab.click(css(`[title="Change Abara's answer to question 1"]`))
    expect tab.is_visible("Award: $600")
  })
}

test "the guide's panel gives judgment by either count, and awards only if that allows the appeal" {
  play(() => {
    tab = joined("bo").open_tab("/guide")
    expect tab.is_visible("Judgment: the appeal is dismissed")
      and tab.is_visible("The amounts named")
    tab.type("Governing count", "by_question")
    expect tab.is_visible("Judgment: the appeal is allowed") and tab.is_visible("Award: $6,500")
    tab.click("One that needs any")
    tab.type("Governing count", "by_question")
    expect tab.is_visible("Judgment: the appeal is dismissed")
      and not tab.screen().contains("Award")
  })
}

test "the guide says who could read a vote, how judgment is given, and what protects a result" {
  play(() => {
    tab = joined("bo").open_tab("/guide")
    for words in [
      "whoever runs the server could read them",
      "close early only once every sitting judge has voted",
      "ends as “No quorum”",
      "“Needs a second vote”",
      "the case ends as “No judgment”",
      "they may name what's owed if it does",
      "the case says so beside their name",
    ] {
      expect tab.has_text(css("main"), words)
    }
  })
}
