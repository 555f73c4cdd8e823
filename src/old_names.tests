// Names that were saved before there were seated names, or any limit on their characters.
import test_tabs { BrowserTab, css }
import server/scenarios { anonymous, checkpoint }
import ./helpers/before_seated_names { court_from_before_seated_names }
import ./helpers/court { sheet }
import ./helpers/screens { decision_on }
import ./helpers/users { mailed_code, rename, signed_in }
import ./main { play }
import ./account
import ./people
import ./reset

with scenarios, test_tabs

test "a vote that had ended reads as it did, whatever names are taken later" {
  play(() => {
    here = court_from_before_seated_names()
    for name in ["Di", "Di Roy"] {
      if name != "Di" { rename(here.judges[2], name) }
      tab = here.clerk.open_tab("/cases/disguised")
      expect decision_on(tab)[4] == "Bo would have dismissed the appeal."
      expect not tab.screen().contains("seated as")
    }
  })
}

test "in a case that was under way, a judge is seated under the name that they had at the upgrade" {
  play(() => {
    here = court_from_before_seated_names()
    rename(here.judges[2], "Di Roy")
    here.open_second("divided")
    for id in ["open", "divided"] {
      here.vote(id, [sheet("yy"), sheet("yy"), sheet("yn")], here.file(id).latest.round)
      here.close(id)
      expect decision_on(here.clerk.open_tab("/cases/{id}"))[4]
        == "Di Roy (seated as Di) would have dismissed the appeal."
    }

    tab = here.clerk.open_tab("/cases/divided")
    expect tab.texts(css(".first-vote .seats .name")) == ["Bo", "Cy", "Bo"]
    expect tab.texts(css(".changes p"))[2]
      .starts_with("Di Roy (seated as Di) (Bo in the first vote) ")
  })
}

test "a saved name that overrides the direction of text leaves its line alone, and can be changed" {
  play(() => {
    here = court_from_before_seated_names(["Bo", "Cy\u{202e}", "Di", "Ann"])
    tab = here.judges[1].open_tab("/cases/twice")
    line = "Cy changed question 2 from No to Yes and the amount from nothing to $1,250."
    expect tab.texts(css(".changes p"))[0] == line

    tab.visit("/account")
    expect tab.value("Your name") == "Cy\u{202e}"
    tab.type("Your name", "Cy")
    tab.click("Change name")
    expect here.judges[1].send(Server.account.my_name()) == "Cy"
    tab.visit("/cases/twice")
    expect tab.texts(css(".changes p"))[0] == line
  })
}

test "someone who was invited under a name that's now refused can be sent a new link" {
  (saved, typed) = each(("Cy\u{202e}", "Cy"), ("\u{200e}", "Ed"))
  play(() => {
    here = court_from_before_seated_names(["Bo", saved, "Di", "Ann"])
    scenarios.wait(1m)
    if typed == "Cy" {
      expect here.clerk.send(Server.people.invite("Rex", "ed@example.com", :judge)) fails e
        and e.message.starts_with("They've already been invited, as Cy. ")
    }

    since = checkpoint()
    here.clerk.send(Server.people.invite(typed, "ed@example.com", :judge))
    anonymous().send(Server.reset.set_password(mailed_code("ed", since), "a-password"))
    expect signed_in("ed").send(Server.account.my_name()) == saved
  })
}

const hebrew = "שרה"

// Nothing that could steer the text round it may be left in a name. One that runs from right to
// left has to be alone, or between U+2068 and U+2069, since it would carry its neighbors with it.
fn check_is_undisturbed(tab: BrowserTab) {
  lines = tab.texts(css("main :is(p, li, td, th, strong, small, .byline > *), .account > *"))
  expect lines.any(line => line.contains("Rex") or line.contains(hebrew))
  for line in lines + [tab.screen().replace("\n", " ").replace(hebrew, "Rex")] {
    rest = line.replace("\u{2068}{hebrew}\u{2069}", "").replace("\u{2068}Rex\u{2069}", "")
    expect rest == hebrew or not rest.contains(hebrew)
    expect not rest.chars.any(c => {
      c is '\u{0}'..='\u{1f}' | '\u{7f}'..='\u{9f}' | '\u{2028}'..='\u{202e}'
        | '\u{2066}'..='\u{2069}'
    })
  }
}

test "whatever names were saved, none disturbs the text round it on any screen" {
  set_time_limit(3m)
  name = each(
    "\u{202e}Rex\u{202a}\u{202b}\u{202c}\u{202d}",
    "\u{2069}\u{2066}Rex\u{2067}\u{2068}",
    "Rex\u{0}\u{1c}\u{85}\u{2028}\u{2029}",
    "{hebrew}",
    "\u{2069}{hebrew}\u{202e}",
  )
  play(() => {
    here = court_from_before_seated_names(List.filled(4, name))
    rename(here.judges[0], "Bo")
    here.open_second("divided")
    here.wait_out("divided")
    (draft, open) = (here.draft(), here.open())
    tab = here.clerk.open_tab("/")
    for address in ["/", "/people"]
        + ["twice", "divided", "disguised", open, draft].map(id => "/cases/{id}") {
      tab.visit(address)
      check_is_undisturbed(tab)
    }

    // The editor has the seated judges, one to choose, and a refusal that names one.
    signed_in("admin").send(Server.people.set_disabled(here.judge_ids[1], true))
    tab.click("Open voting")
    expect tab.screen().contains("can't sign in any more")
    check_is_undisturbed(tab)
    tab.visit("/new")
    tab.type("Judges", "di@")
    check_is_undisturbed(tab)
    tab.click(css("[role=option]"))
    check_is_undisturbed(tab)
  })
}
