// A second vote, through the page. Each figure here was worked out by hand.
import test_tabs { BrowserTab, css }
import server/scenarios { becomes_true, wait }
import ../share/setup { Count, Needs, Setup }
import ../share/vote { Round }
import ./ballots { Sheet }
import ./helpers/court { Court, casting, court, ferry_case, sheet, split }
import ./helpers/screens { decision_on, yes_reasons }
import ./helpers/users { id_of, signed_in }
import ./main { play }
import ./people

with scenarios, test_tabs

fn first_result(tab: BrowserTab) -> List<Text> { tab.texts(css(".first-vote .result")) }

fn docket_of(tab: BrowserTab) -> List<Text> {
  tab.click("Docket")
  tab.texts(css("tbody .badge"))
}

test "a divided panel votes afresh, with the first result to read, and gives judgment" {
  set_time_limit(2m)
  play(() => {
    here = court()
    id = here.divided()
    (ann, bo) = (here.clerk.open_tab("/cases/{id}"), here.judges[0].open_tab("/cases/{id}"))
    first = bo.texts(css(".result"))
    expect bo.is_visible("The two counts clash") and not bo.is_visible("Open a second vote")
    expect bo.texts(css(".byline .badge")) == ["Needs a second vote"]
    ann.type("Voting closes", "2027-03-03T12:00")
    ann.click("Open a second vote")
    expect ann.is_visible("Second vote open") and ann.has_text(css(".byline"), "Closes Mar 3, 2027")

    expect becomes_true(5s, () => bo.is_visible("Your second vote"))
    expect bo.count(css("input:checked")) == 0 and bo.value("Your reasons") == ""
    for number in 1..=2 { bo.click("Yes to question {number}") }
    expect bo.value("Amount owed") == ""
    bo.type("Amount owed", "900")
    bo.click("Seal my vote")
    _ = here.judges[1].send(casting(id, sheet("yy", 400, "On reflection."), 2))
    expect becomes_true(5s, () => ann.is_visible("Awaiting Di."))
      and ann.is_disabled("Close voting now")
    expect here.close(id) fails e and e.message.starts_with("You can't close early")
    for at, person in [copy here.clerk] + here.judges {
      tab = person.open_tab("/cases/{id}")
      expect first_result(tab) == first and tab.count(css(".second-vote .result, .decision")) == 0
      expect tab.received_text().contains("On reflection.") == (at == 2)
      expect docket_of(tab) == ["Second vote open"]
      expect tab.is_visible("Cast your second vote") == (at == 3)
      tab.close()
    }

    _ = here.judges[2].send(casting(id, sheet("ny"), 2))
    wait(3s)
    expect here.clerk.open_tab("/").is_visible("Ready to close")
    ann.click("Close voting now")
    ann.click("Close and unseal")
    expect decision_on(ann) == [
      "Judgment: the appeal is allowed", yes_reasons, "A contract?", "A breach?",
      "Di would have dismissed the appeal.", "The award is $400.",
    ]
    expect ann.texts(css(".changes p")) == [
      "Cy changed question 2 from No to Yes and the amount from nothing to $400.",
      "Nobody else changed an answer or an amount.",
    ]
    expect ann.texts(css(".award h2")) == ["Award: $400", "The amounts named"]
    expect first_result(ann) == first and docket_of(ann) == ["Allowed"]
  })
}

fn check_refuses_alternative(here: Court, id: Str, round: Round) {
  dismissing = sheet(if here.file(id).setup.needs is :all_of { "yn" } else { "nn" }, 500)
  expect here.judges[1].send(casting(id, dismissing, round)) fails e
    and e.message == "Your answers dismiss the appeal, so nothing can be owed."
}

// Closes both of a case's votes on these ballots, and opens it as Bo.
fn after_voting_twice(needs: Needs, governs: Count, votes: [Sheet]) -> BrowserTab {
  here = court()
  id = here.open(needs, governs)
  if governs is :by_judge { check_refuses_alternative(here, id, 1) }
  here.vote(id, votes)
  here.close(id)
  tab = here.judges[0].open_tab("/cases/{id}")
  expect tab.has_text(css(".decision"), "nothing is awarded yet")
    and not tab.screen().contains("Award")
  here.open_second(id)
  if governs is :by_judge { check_refuses_alternative(here, id, 2) }
  here.vote(id, votes, 2)
  here.close(id)
  expect here.open_second(id) fails e and e.message.ends_with("there's never a third.")
  wait(3s)
  expect tab.texts(css(".verdict h2")) == List.filled(2, "The two counts clash")
  expect tab.texts(css(".changes p")) == ["Nobody changed an answer or an amount."]
  tab
}

test "judge by judge, a repeated split dismisses the appeal with no reason" {
  play(() => {
    tab = after_voting_twice(:all_of, :by_judge, split())
    expect decision_on(tab) == [
      "Judgment: the appeal is dismissed",
      "The two counts differed, and judge by judge governed.",
      "No reason has a majority.",
      "Bo would have allowed the appeal.",
      "Nothing is awarded.",
    ]
    expect not tab.screen().contains("Award") and docket_of(tab) == ["Dismissed"]
  })
}

test "question by question, it allows the appeal, and amounts in the alternative count" {
  play(() => {
    tab = after_voting_twice(:all_of, :by_question, [
      sheet("yy", 900), sheet("yn", 500), sheet("ny", 100),
    ])
    expect decision_on(tab) == [
      "Judgment: the appeal is allowed",
      "The two counts differed, and question by question governed.",
      yes_reasons,
      "A contract?",
      "A breach?",
      "Cy and Di would have dismissed the appeal.",
      "The award is $500.",
    ]
    amounts: List<Text> = ["$900", "$500 in the alternative", "$100 in the alternative"]
    expect tab.texts(css(".bars .number")) == amounts + amounts
    expect docket_of(tab) == ["Allowed"]
  })
}

fn one_ground_each() -> List<Sheet> { [sheet("yn", 900), sheet("ny", 500), sheet("nn")] }

test "question by question, an appeal whose every ground fails is dismissed" {
  play(() => {
    tab = after_voting_twice(:any_of, :by_question, one_ground_each())
    expect decision_on(tab) == [
      "Judgment: the appeal is dismissed",
      "The two counts differed, and question by question governed.",
      "Its reasons are that more than half of the sitting judges answered “no” to:",
      "A contract?",
      "A breach?",
      "Bo and Cy would have allowed the appeal.",
      "Nothing is awarded.",
    ]
    expect not tab.screen().contains("Award")
  })
}

test "judge by judge, that appeal is allowed with no reason" {
  play(() => {
    tab = after_voting_twice(:any_of, :by_judge, one_ground_each())
    expect decision_on(tab) == [
      "Judgment: the appeal is allowed",
      "The two counts differed, and judge by judge governed.",
      "No reason has a majority.",
      "Di would have dismissed the appeal.",
      "The award is $500.",
    ]
    expect not tab.screen().contains("It stands only if")
  })
}

test "a locked-out judge's first vote doesn't carry over, so there may be no judgment" {
  play(() => {
    here = court(["Bo", "Cy", "Di", "Ed"])
    id = here.open()
    here.judges[3].send(Server.ballots.step_aside(id))
    here.vote(id, split())
    here.close(id)
    signed_in("admin").send(Server.people.set_disabled(here.judge_ids[1], true))
    here.open_second(id)
    ed = here.judges[3].open_tab("/cases/{id}")
    expect ed.has_text(css(".second-vote .panel"), "3 sitting")
      and not ed.is_visible("Seal my vote")
    expect here.judges[3].send(casting(id, sheet("yy"), 2)) fails e and e.kind is :forbidden
    expect ed.texts(css(".second-vote li:nth-child(2) .lockout"))
      == ["Locked out during the second vote"]
    ed.close()

    here.vote(id, [sheet("yy", 900)], 2)
    _ = here.judges[2].send(casting(id, sheet("nn"), 2))
    here.wait_out(id)
    tab = here.clerk.open_tab("/cases/{id}")
    expect decision_on(tab)[..2]
      == ["No judgment", "The governing count, judge by judge, had no majority in the second vote."]
    expect tab.texts(css(".verdict h2")) == ["No majority on either count", "The two counts clash"]
    expect tab.texts(css(".by-judge .holding"))
      == ["Bo", "Di", "Cy (locked out during the second vote)", "Bo", "Cy and Di"]
    expect tab.count(css(".lockout")) == 1 and tab.is_visible("Set out again")
    expect docket_of(tab) == ["No judgment"]
  })
}

test "a second vote with no quorum, or that's withdrawn, stays sealed and gives no judgment" {
  set_time_limit(2m)
  is_withdrawn = each(false, true)
  play(() => {
    here = court()
    id = here.divided()
    ann = here.clerk.open_tab("/cases/{id}")
    first = ann.texts(css(".result"))
    ann.click("Open a second vote")
    here.vote(id, [sheet("nn", none, "On reflection.")], 2)
    if is_withdrawn {
      ann.click("Withdraw this vote")
      ann.click("Withdraw")
    } else {
      for judge in here.judges[1..] {
        tab = judge.open_tab("/cases/{id}")
        tab.click("Step aside")
        tab.click("Step aside for good")
      }

      expect becomes_true(5s, () => ann.has_text(css(".alert"), "it will end with no judgment"))
      ann.click("Close voting now")
      ann.click("Close with no quorum")
    }

    expect here.open_second(id) fails e and e.message.ends_with("there's never a third.")
    for person in [copy here.clerk, copy here.judges[1]] {
      tab = person.open_tab("/cases/{id}")
      expect tab.texts(css(".byline .badge, .decision h2")) == ["No judgment", "No judgment"]
      why = if is_withdrawn {
        "The clerk withdrew the second vote."
      } else {
        "The second vote had no quorum"
      }

      expect decision_on(tab)[1].starts_with(why) and not tab.is_visible("Open a second vote")
      expect first_result(tab) == first and tab.has_text(css(".first-vote .panel"), "3 sitting")
      expect tab.count(css(".first-vote .standing")) == 0
      expect docket_of(tab) == ["No judgment"]
        and not tab.received_text().contains("On reflection.")
    }
  })
}

test "each kind of change between the votes is put down to the judge who made it" {
  play(() => {
    here = court(["Bo", "Cy", "Di", "Ed", "Flo", "Gus", "Hal"])
    id = here.open(:all_of, :by_question)
    here.vote(id, [sheet("yy", 900), sheet("yn", 500), sheet("ny"), sheet("yy", 10), sheet("nn")])
    here.wait_out(id)
    here.open_second(id)
    here.judges[0].send(Server.ballots.step_aside(id, round: 2))
    for (at, vote) in [
      (1, sheet("ny")), (2, sheet("ny", none, "As before.")), (3, sheet("yy", 10.01)),
      (5, sheet("yy")),
    ] {
      _ = here.judges[at].send(casting(id, vote, 2))
    }

    here.wait_out(id)
    expect here.clerk.open_tab("/cases/{id}").texts(css(".changes p")) == [
      "Bo stepped aside from the second vote.",
      "Cy changed question 1 from Yes to No, question 2 from No to Yes, and the amount from $500 in the alternative to nothing.",
      "Ed changed the amount from $10 to $10.01.",
      "Flo voted only the first time.",
      "Gus voted only the second time.",
      "Nobody else changed an answer or an amount.",
    ]
  })
}

test "a change of amount is in the case's currency, and a 0 reads as nothing" {
  play(() => {
    here = court()
    id = here.open_case(Setup { ..ferry_case(here.judge_ids), currency: :eur })
    here.vote(id, [sheet("yy", 0), sheet("yn"), sheet("ny")])
    here.close(id)
    here.open_second(id)
    here.vote(id, [sheet("yy", 1_250.50), sheet("yy", 2_000), sheet("ny")], 2)
    here.close(id)
    tab = here.clerk.open_tab("/cases/{id}")
    expect decision_on(tab).last() == "The award is €1,250.50."
    expect tab.texts(css(".changes p")) == [
      "Bo changed the amount from nothing to €1,250.50.",
      "Cy changed question 2 from No to Yes and the amount from nothing to €2,000.",
      "Nobody else changed an answer or an amount.",
    ]
  })
}

test "in a second vote, a judge can take their vote back, and the clerk can move the time" {
  play(() => {
    here = court()
    id = here.divided()
    here.open_second(id)
    here.vote(id, [sheet("nn")], 2)
    (ann, bo) = (here.clerk.open_tab("/cases/{id}"), here.judges[0].open_tab("/cases/{id}"))
    bo.click("Take back my vote")
    bo.click("Take it back")
    ann.click("Change the time")
    ann.type("Voting closes", "2027-03-04T12:30")
    ann.click("Save")
    expect ann.has_text(css(".byline"), "Closes Mar 4, 2027, 12:30")
    expect ann.is_visible("Awaiting Bo, Cy, and Di.")
  })
}

test "what a judge began in the first vote doesn't carry into the second" {
  play(() => {
    here = court()
    id = here.open()
    wait(24h - 1m)
    bo = here.judges[0].open_tab("/cases/{id}")
    bo.click("No to question 1")
    bo.type("Your reasons", "Too late.")
    bo.click("Step aside")
    bo.set_network(:offline)
    here.wait_out(id)
    here.open_second(id)
    bo.set_network(:ok)
    expect becomes_true(1m, () => bo.screen().contains("Your second vote"))
    if bo.is_visible("Step aside for good") { bo.click("Step aside for good") }
    expect here.file(id).latest.seats[0].standing is :awaited
    expect bo.count(css("input:checked")) == 0 and bo.value("Your reasons") == ""
  })
}

test "a clerk who is made a judge can read and print her case, and can't go on until she's a clerk" {
  play(() => {
    (here, admin) = (court(), signed_in("admin"))
    (id, ann_id) = (here.divided(), id_of(admin, "Ann"))
    admin.send(Server.people.set_role(ann_id, :judge))
    tab = here.clerk.open_tab("/cases/{id}")
    expect decision_on(tab)[0] == "Needs a second vote" and tab.is_visible("The two counts clash")
    expect tab.is_visible("Print")
    expect not tab.is_visible("Open a second vote") and not tab.is_visible("Set out again")
    expect here.open_second(id) fails e and e.message == "Only this case's clerk can do that."

    admin.send(Server.people.set_role(ann_id, :clerk))
    tab.reload()
    expect tab.is_visible("Set out again")
    tab.click("Open a second vote")
    expect tab.is_visible("Second vote open")
  })
}
