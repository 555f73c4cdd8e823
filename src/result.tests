// What a closed case shows. Each figure here was worked out by hand.
import test_tabs { BrowserTab, css }
import server/scenarios { becomes_true }
import ../share/findings { Amount, Money }
import ../share/setup { Needs, Question, Setup, max_judges, max_questions }
import ./ballots { Sheet }
import ./helpers/court { court, ferry_case, sheet }
import ./main { play }

with scenarios, test_tabs

// Closes a case on these votes, and opens it as Bo.
fn result_of(needs: Needs, judges: [Str], votes: [Sheet]) -> BrowserTab {
  here = court(judges)
  id = here.open(needs)
  here.vote(id, votes)
  here.wait_out(id)
  here.judges[0].open_tab("/cases/{id}")
}

test "a judge who is watching sees the votes unsealed, and the clash flagged" {
  play(() => {
    here = court()
    id = here.open()
    here.vote(id, [sheet("yy", 900), sheet("yn", none, "Fog excused it."), sheet("ny")])
    tab = here.judges[0].open_tab("/cases/{id}")
    expect not tab.screen().contains("Fog")
    here.close(id)

    expect becomes_true(5s, () => tab.is_visible("The two counts clash"))
    expect tab.has_text(
      css(".verdict"),
      "The majority's reasons allow the appeal, yet most judges would dismiss",
    )
    expect tab.texts(css(".outcome")) == ["Allowed", "Dismissed"]
    expect tab.texts(css(".by-question .holding"))
      == ["Yes by 2 of 3: Bo and Cy", "Yes by 2 of 3: Bo and Di"]
    expect tab.texts(css(".head-count")) == ["1", "2"]
    expect tab.texts(css(".by-judge .holding")) == ["Bo", "Cy and Di"]
    expect tab.has_text(css(".decision"), "nothing is awarded yet")
      and tab.texts(css(".award hgroup p")) == ["1 of 3 named an amount above zero."]
    expect tab.texts(css("tbody .mark"))
      == ["Yes", "Yes", "No", "Yes", "No", "Yes", "Allow", "Dismiss", "Dismiss"]
    expect tab.texts(css(".majority")) == ["Yes 2–1", "Yes 2–1"]
    expect tab.texts(css(".outcomes > span")) == ["Allowed by question", "Dismissed by judge"]
    expect tab.texts(css(".note strong")) == ["Cy"] and tab.is_visible("Fog excused it.")
  })
}

test "a judge who names 0 isn't said to have named nothing" {
  play(() => {
    tab = result_of(:all_of, ["Bo", "Cy", "Di"], [sheet("yy", 0), sheet("yn"), sheet("ny")])
    expect tab.texts(css(".award hgroup p")) == ["0 of 3 named an amount above zero."]
  })
}

test "wherever the amounts are counted, it's those above zero, and the sentence says so" {
  set_time_limit(2m)
  (amount, above_zero): (Amount?, Int) = each((none, 0), (0, 0), (0.01, 1))
  is_allowed = each(false, true)
  play(() => {
    others = if is_allowed { [sheet("yy", 0), sheet("yy")] } else { [sheet("yn"), sheet("nn")] }
    tab = result_of(:all_of, ["Bo", "Cy", "Di"], [sheet("yy", amount)] + others)
    start = if is_allowed {
      "An award needs more than half of the sitting judges, and "
    } else {
      ""
    }

    expect tab.texts(css(".award hgroup p"))
      == ["{start}{above_zero} of 3 named an amount above zero."]
  })
}

test "the award is the highest amount that a majority of all those sitting would meet" {
  play(() => {
    votes = [
      sheet("yy", 250.50), sheet("yy", 1000), sheet("yn"), sheet("yy", 100), sheet("yy", 600),
    ]
    tab = result_of(:all_of, ["Bo", "Cy", "Di", "Ed", "Flo", "Gus"], votes)
    expect tab.is_visible("Appeal allowed on both counts")
    expect tab.is_visible("The outcome and its reasons command the same majority.")
    expect tab.texts(css(".by-judge .holding")) == ["Bo, Cy, Ed, and Flo", "Di", "Gus"]
    expect tab.is_visible("Award: $100")
      and tab.has_text(css(".award"), "4 of 6 would award this much")
    expect tab.texts(css(".bars .number")) == ["$1,000", "$600", "$250.50", "$100", "$0", "No vote"]
    expect tab.texts(css(".meets .judge")) == ["Cy", "Flo", "Bo", "Ed"]
    expect tab.attribute(css(".bars li:nth-child(2) .bar"), "style")?.contains("width: 60%") == true
    expect tab.attribute(css(".bars li:nth-child(2) .line"), "style")?.contains(": 10%") == true
  })
}

test "an amount in the alternative is marked, and counts like any other" {
  play(() => {
    here = court()
    id = here.open(:all_of, :by_question)
    here.vote(id, [sheet("yy", 900), sheet("yy", 100), sheet("yn", 500)])
    here.close(id)
    tab = here.clerk.open_tab("/cases/{id}")
    expect tab.texts(css(".bars .number")) == ["$900", "$500 in the alternative", "$100"]
    expect tab.is_visible("Award: $500")
  })
}

test "an appeal can be allowed by most judges though each of its grounds fails" {
  play(() => {
    tab = result_of(:any_of, ["Bo", "Cy", "Di"], [sheet("yn", 300), sheet("ny", 800), sheet("nn")])
    expect tab.has_text(css(".verdict"), "the majority rejects every ground")
    expect tab.texts(css(".outcome")) == ["Dismissed", "Allowed"]
    expect tab.texts(css(".by-question .holding"))
      == ["No by 2 of 3: Cy and Di", "No by 2 of 3: Bo and Di"]
    expect tab.texts(css(".bars .number")) == ["$800", "$300", "$0"]
    expect tab.has_text(css(".decision"), "nothing is awarded yet")
    expect not tab.texts(css(".award"))[0].lower_ascii().contains("award")
      and tab.count(css(".meets, .line")) == 0
  })
}

test "a reason that half of the judges endorse isn't the majority's" {
  play(() => {
    tab = result_of(:all_of, ["Bo", "Cy", "Di", "Ed"], [sheet("yn"), sheet("ny"), sheet("nn")])
    expect tab.is_visible("Most judges agree on the outcome, but no reason for it has a majority.")
    expect tab.texts(css(".outcome")) == ["No majority", "Dismissed"]
    expect tab.texts(css("tbody tr:first-child .mark")) == ["Yes", "No", "No", "No vote"]
    expect tab.texts(css(".majority"))
      == List.filled(2, "No majority 1 said yes and 2 said no, of 4")
    expect tab.texts(css(".by-question .holding"))[0]
      == "No majority with 1 for and 2 against, of 4"
  })
}

test "two yeses and a no, of four, don't read as a majority for no" {
  play(() => {
    tab = result_of(:all_of, ["Bo", "Cy", "Di", "Ed"], [sheet("yy"), sheet("yy"), sheet("nn")])
    expect tab.texts(css(".majority"))
      == List.filled(2, "No majority 2 said yes and 1 said no, of 4")
  })
}

// The first n voters say yes to the question at position n, so one case has every split of its
// voters. One more judge steps aside, and isn't among those sitting.
test "however a bench divides, the table gives each answer its own number" {
  set_time_limit(3m)
  sitting = each(2..=5)
  voters = each(0..=sitting)
  play(() => {
    here = court(["Bo", "Cy", "Di", "Ed", "Flo", "Gus"][..sitting + 1])
    questions = List.filled_by(voters + 1, at => Question { id: at, text: "Q{at}?" })
    id = here.open_case(Setup { ..ferry_case(here.judge_ids), questions })
    here.judges[sitting].send(Server.ballots.step_aside(id))
    here.vote(id, List.filled_by(voters, at => sheet("n".repeat(at + 1).pad_end(voters + 1, 'y'))))
    here.wait_out(id)
    shown = here.clerk.open_tab("/cases/{id}").texts(css(".majority"))
    for yes in 0..=voters {
      no = voters - yes
      if 2 * yes > sitting {
        expect shown[yes] == "Yes {yes}–{no}"
      } else if 2 * no > sitting {
        expect shown[yes] == "No {no}–{yes}"
      } else {
        expect shown[yes] == "No majority {yes} said yes and {no} said no, of {sitting}"
      }
    }
  })
}

test "a case that closes with no votes decides nothing" {
  play(() => {
    tab = result_of(:all_of, ["Bo", "Cy"], [])
    expect tab.is_visible("No majority on either count")
      and tab.has_text(css(".decision"), "nothing is awarded yet")
    expect tab.texts(css(".head-count")) == ["0", "0", "2"]
  })
}

// Judge number n says yes to the first n questions, so those from the eighth on allow the appeal.
// They name the limit less n, and the sixteenth highest of those is judge 23's.
test "the largest panel decides the longest case" {
  set_time_limit(2m)
  play(() => {
    names = List.filled_by(max_judges, at => "J{at + 1}")
    here = court(names.map(name => name[..]))
    questions = List.filled_by(max_questions, at => Question { id: at, text: "Q{at}?" })
    id = here.open_case(Setup { ..ferry_case(here.judge_ids), questions, currency: :gbp })
    ballots = List.filled_by(max_judges, at => {
      letters = "y".repeat(min(at + 1, 8)).pad_end(8, 'n')
      amount = if at >= 7 {
        Amount.of(Money.units(100 * (1_000_000_000_000 - at - 1)))
      } else {
        none
      }

      sheet(letters, amount)
    })

    here.vote(id, ballots)
    here.close(id)
    tab = here.clerk.open_tab("/cases/{id}")
    expect tab.texts(css(".head-count")) == ["23", "7"]
    expect tab.texts(css(".majority"))[6..] == ["Yes 24–6", "Yes 23–7"]
    expect tab.is_visible("Award: £999,999,999,977") and tab.count(css(".meets")) == 16
  })
}

const nine_names: [Str] = [
  "Amara", "Benedict", "Charlotte", "Devendra", "Elena", "Farid", "Grace", "Hugo", "Ines",
]

test "nine judges and the majorities fit a window 1280 wide" {
  set_time_limit(2m)

  // These give the widest votes, and the widest majorities.
  votes = each(List.filled(9, sheet("nn")), List.filled(4, sheet("yn")))
  play(() => {
    tab = result_of(:all_of, nine_names, votes)
    tab.resize(1280, 900)
    expect not tab.overflows_horizontally(css("html, .vote-grid, .vote-grid td"))
    expect tab.texts(css(".vote-grid th")).join(" ") == "Question {nine_names.join(" ")} Majority"
  })
}

test "a printout has room for the votes of nine judges" {
  set_time_limit(2m)
  play(() => {
    names: [Str] = ["Bo", "Cy", "Di", "Ed", "Flo", "Gus", "Hal", "Ivy", "Jo"]
    tab = result_of(:all_of, names, List.filled(9, sheet("yn")))
    tab.resize(720, 1000)
    tab.set_printing(true)
    expect not tab.overflows_horizontally(css("html"))
  })
}

test "nothing in a result runs off the sheet, however many judges it has or long their words" {
  set_time_limit(3m)
  size = each(2, max_judges)
  play(() => {
    names = List.filled_by(size, at => "{at}".pad_start(60, 'W'))
    here = court(names.map(name => name[..]))
    questions = List.filled_by(max_questions, at => Question { id: at, text: "W".repeat(240) })
    setup = Setup {
      title: "W".repeat(120),
      facts: "W".repeat(5_000),
      questions,
      panel: here.judge_ids,
    }

    id = here.open_case(setup)
    here.vote(id, List.filled(size, sheet("yyyyyyyy", 999_999_999_999.99, "W".repeat(2_000))))
    here.close(id)
    tab = here.clerk.open_tab("/cases/{id}")
    tab.resize(720, 1000)
    tab.set_printing(true)
    expect not tab.overflows_horizontally(css("html, .card, .vote-grid, .vote-grid td"))
    expect tab.count(css(".vote-grid .mark")) == size * (max_questions + 1)

    // On paper, a vote gets its judge's name from this.
    expect tab.attribute(css("tbody tr:first-child td:nth-child(3)"), "data-label") == names[1]
  })
}

// In each vote every question carries, and only the last few judges would allow the appeal. The
// rest say no to one question each, and then to another.
test "nor does anything in two results, a judgment and what changed, on paper or on a phone" {
  set_time_limit(3m)
  play(() => {
    names = List.filled_by(max_judges, at => "{at}".pad_start(60, 'W'))
    here = court(names.map(name => name[..]))
    questions = List.filled_by(max_questions, at => Question { id: at, text: "W".repeat(240) })
    id = here.open_case(Setup { ..ferry_case(here.judge_ids, :all_of, :by_question), questions })
    for round in 1..=2 {
      if round == 2 { here.open_second(id) }
      ballots = List.filled_by(max_judges, at => {
        letters = if at < 24 { "n".pad_start((at + round) % 8 + 1, 'y') } else { "" }
        sheet(letters.pad_end(8, 'y'), if round == 1 { 1 } else { 999_999_999_999.99 })
      })

      here.vote(id, ballots, round)
      here.close(id)
    }

    tab = here.clerk.open_tab("/cases/{id}")
    expect tab.is_visible("The award is $999,999,999,999.99.")
      and tab.count(css(".changes p")) == 31
    for (width, is_printing) in [(390, false), (720, true)] {
      tab.resize(width, 1000)
      tab.set_printing(is_printing)
      expect not tab.overflows_horizontally(css("html, .card, .vote-grid td"))
    }
  })
}
