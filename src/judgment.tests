// The judgment, as the page gives it. Each was worked out by hand.
import test_tabs { css }
import server/scenarios
import ./helpers/court { court, sheet, usual_votes }
import ./helpers/screens { decision_on, yes_reasons }
import ./main { play }

with scenarios, test_tabs

test "a first vote gives judgment if both counts allow the appeal, and that heads the printout" {
  play(() => {
    here = court()
    id = here.open()
    here.vote(id, usual_votes())
    here.close(id)
    tab = here.judges[2].open_tab("/cases/{id}")
    for is_printing in [true, false] {
      tab.set_printing(is_printing)
      expect tab.texts(css("h2"))[0] == "Judgment: the appeal is allowed"
      expect decision_on(tab)[1..] == [
        yes_reasons,
        "A contract?",
        "A breach?",
        "Di would have dismissed the appeal.",
        "The award is $500.",
      ]
    }

    tab.click("Docket")
    expect tab.texts(css("tbody .badge")) == ["Allowed"]
  })
}

test "a judgment that dismisses the appeal awards nothing, whatever was named in the alternative" {
  play(() => {
    here = court(["Bo", "Cy", "Di", "Ed", "Flo"])
    id = here.open(:all_of, :by_question)
    here.vote(id, [sheet("yy", 900), sheet("yn", 800), sheet("yn", 700), sheet("nn", 600)])
    here.wait_out(id)
    tab = here.clerk.open_tab("/cases/{id}")
    expect decision_on(tab) == [
      "Judgment: the appeal is dismissed",
      "Its reason is that more than half of the sitting judges answered “no” to:",
      "A breach?",
      "Bo would have allowed the appeal.",
      "Nothing is awarded.",
    ]
    expect tab.texts(css(".decision .question-number")) == ["2"]
    expect tab.is_visible("The amounts named") and tab.count(css(".meets, .line")) == 0
  })
}

test "a judgment can allow the appeal and award nothing" {
  play(() => {
    here = court()
    id = here.open()
    here.vote(id, [sheet("yy", 900), sheet("yy")])
    here.wait_out(id)
    expect decision_on(here.clerk.open_tab("/cases/{id}"))[4..]
      == ["No judge would have dismissed the appeal.", "Nothing is awarded."]
  })
}

test "a first vote that clashes or ties needs a second, whichever count governs" {
  play(() => {
    here = court()
    id = here.open(:all_of, each(:by_judge, :by_question))
    here.vote(
      id,
      each([sheet("yy", 900), sheet("yn"), sheet("ny")], [sheet("yy", 900), sheet("nn")]),
    )
    here.wait_out(id)
    expect here.file(id).decision == :needs_second_vote
    tab = here.judges[0].open_tab("/cases/{id}")
    expect decision_on(tab)[0] == "Needs a second vote" and not tab.screen().contains("Award")
    tab.click("Docket")
    expect tab.texts(css("tbody .badge")) == ["Needs a second vote"]
  })
}
