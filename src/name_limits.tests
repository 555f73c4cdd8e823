// Which names may be given, and that a saved one which wouldn't be does no harm.
// name_changes.tests has who may change one, and kept_names.tests has the names on ended votes.
import calls { Edit }
import test_tabs { BrowserTab, css, open_tab }
import server/scenarios { anonymous, checkpoint }
import ./helpers/before_seated_names { court_from_before_seated_names }
import ./helpers/screens { enter_name, header_name }
import ./helpers/users { invited, joined, mailed_code, rename, signed_in }
import ./main { play }
import ./account
import ./people
import ./reset

with scenarios, test_tabs

const no_letter = "Enter a name that has a letter or a digit."

const hidden_character = "A name can't have a line break, another control character, or a character that overrides the direction of text."

const refused: List<(Str, Str)> = [
  ("\u{200e}", no_letter), ("\u{ad}", no_letter), ("\u{3164}", no_letter), ("\u{2800}", no_letter),
  ("Cy\u{202e}", hidden_character), ("Cy\u{2067}", hidden_character), ("C\ny", hidden_character),
  ("C\u{0}y", hidden_character),
]

const ordinary: List<Str> = [
  "Bo Åberg",
  "O'Neil-Roy, Jr.",
  "李明",
  "שרה לוי",
  "علي",
  "علی\u{200c}رضا",
]

test "the server itself refuses a name that's blank or too long" {
  play(() => {
    ann = joined("ann")
    for name in ["", "   ", "a".repeat(101)] {
      change = `{"change":{"was":"ann","now":"NAME"}}`.replace("NAME", name)
      reply = ann.post("/_calls/account/change_name", change)
      expect reply.status() == 400 and reply.contains("Enter a name of up to 100 characters.")
    }

    expect ann.send(Server.account.my_name()) == "ann"
  })
}

test "a name that's blank or too long is refused beside its field" {
  play(() => {
    (bo, _) = invited("Bo")
    tab = bo.open_tab("/account")
    for name in ["", "   ", "b".repeat(101)] {
      enter_name(tab, name)
      expect tab.has_text(
        css("form > :has([autocomplete=name])"),
        "Enter a name of up to 100 characters.",
      )
      expect bo.send(Server.account.my_name()) == "Bo" and header_name(tab) == ["Bo"]
    }

    for name in ["b".repeat(100), "å".repeat(100), "Bo"] {
      enter_name(tab, name)
      expect bo.send(Server.account.my_name()) == name and header_name(tab) == [name]
      expect not tab.screen().contains("Enter a name")
    }
  })
}

test "the server refuses a name that shows nothing or has a control character, and nothing changes" {
  play(() => {
    ((bo, _), admin) = (invited("Bo"), signed_in("admin"))
    (everyone, since) = (admin.send(Server.people.list()), checkpoint())
    for (name, why) in refused {
      for reply in [
        anonymous().post_call(Server.account.join(name, "cy@example.com", "a-password", none)),
        admin.post_call(Server.people.invite(name, "cy@example.com", :judge)),
        bo.post_call(Server.account.change_name(Edit.of("Bo", name))),
      ] {
        expect reply.status() == 400 and reply.contains(why)
      }
    }

    scenarios.wait(1m)
    expect admin.send(Server.people.list()) == everyone
    expect since.outgoing_calls("MAIL cy@example.com").is_empty()
  })
}

test "an ordinary name in any script is saved as it was given, in all three ways" {
  name = ordinary[each(0..ordinary.size)]
  play(() => {
    ((bo, _), admin, since) = (invited("Bo"), signed_in("admin"), checkpoint())
    rename(bo, name)
    admin.send(Server.people.invite(name, "cy@example.com", :judge))
    anonymous().send(Server.account.join(name, "di@example.com", "a-password", none))
    code = mailed_code("di", since)
    anonymous().send(Server.account.join(name, "di@example.com", "a-password", code))
    expect admin.send(Server.people.list()).count(person => person.name == name) == 3
  })
}

// A one-line field can't hold a line break, and nobody can type a NUL.
fn check_says_why(tab: BrowserTab, field: Str, button: Str) {
  for (name, why) in refused[..6] {
    tab.type(field, name)
    tab.click(button)
    expect tab.texts(css("form > :has(.field-error)")) == ["{field} {why}"]
  }
}

test "each of the three forms says why, beside the field" {
  set_time_limit(2m)
  play(() => {
    visitor = open_tab("/")
    visitor.click("Create an account")
    visitor.type("Email", "cy@example.com")
    visitor.type("Password", "a-password")
    check_says_why(visitor, "Name", "Join")

    admin = signed_in("admin")
    office = admin.open_tab("/people")
    office.type("Their email", "cy@example.com")
    check_says_why(office, "Their name", "Invite")
    check_says_why(admin.open_tab("/account"), "Your name", "Change name")
    expect admin.send(Server.people.list()).map(person => person.name) == ["Admin"]
  })
}

// Names that were saved before there was any limit on their characters.

test "a saved name that overrides the direction of text leaves its line alone, and can be changed" {
  play(() => {
    here = court_from_before_seated_names(["Bo", "Cy\u{202e}", "Di", "Ann"])
    tab = here.judges[1].open_tab("/cases/twice")
    line = "Cy changed question 2 from No to Yes and the amount from nothing to $1,250."
    expect tab.texts(css(".changes p"))[0] == line

    tab.visit("/account")
    expect tab.value("Your name") == "Cy\u{202e}"
    tab.type("Your name", "Cy")
    tab.click("Change name")
    expect here.judges[1].send(Server.account.my_name()) == "Cy"
    tab.visit("/cases/twice")
    expect tab.texts(css(".changes p"))[0] == line
  })
}

test "someone who was invited under a name that's now refused can be sent a new link" {
  (saved, typed) = each(("Cy\u{202e}", "Cy"), ("\u{200e}", "Ed"))
  play(() => {
    here = court_from_before_seated_names(["Bo", saved, "Di", "Ann"])
    scenarios.wait(1m)
    if typed == "Cy" {
      expect here.clerk.send(Server.people.invite("Rex", "ed@example.com", :judge)) fails e
        and e.message.starts_with("They've already been invited, as Cy. ")
    }

    since = checkpoint()
    here.clerk.send(Server.people.invite(typed, "ed@example.com", :judge))
    anonymous().send(Server.reset.set_password(mailed_code("ed", since), "a-password"))
    expect signed_in("ed").send(Server.account.my_name()) == saved
  })
}

const hebrew = "שרה"

// Nothing that could steer the text round it may be left in a name. One that runs from right to
// left has to be alone, or between U+2068 and U+2069, since it would carry its neighbors with it.
fn check_is_undisturbed(tab: BrowserTab) {
  lines = tab.texts(css("main :is(p, li, td, th, strong, small, .byline > *), .account > *"))
  expect lines.any(line => line.contains("Rex") or line.contains(hebrew))
  for line in lines + [tab.screen().replace("\n", " ").replace(hebrew, "Rex")] {
    rest = line.replace("\u{2068}{hebrew}\u{2069}", "").replace("\u{2068}Rex\u{2069}", "")
    expect rest == hebrew or not rest.contains(hebrew)
    expect not rest.chars.any(c => {
      c is '\u{0}'..='\u{1f}' | '\u{7f}'..='\u{9f}' | '\u{2028}'..='\u{202e}'
        | '\u{2066}'..='\u{2069}'
    })
  }
}

test "whatever names were saved, none disturbs the text round it on any screen" {
  set_time_limit(3m)
  name = each(
    "\u{202e}Rex\u{202a}\u{202b}\u{202c}\u{202d}",
    "\u{2069}\u{2066}Rex\u{2067}\u{2068}",
    "Rex\u{0}\u{1c}\u{85}\u{2028}\u{2029}",
    "{hebrew}",
    "\u{2069}{hebrew}\u{202e}",
  )
  play(() => {
    here = court_from_before_seated_names(List.filled(4, name))
    rename(here.judges[0], "Bo")
    here.open_second("divided")
    here.wait_out("divided")
    (draft, open) = (here.draft(), here.open())
    tab = here.clerk.open_tab("/")
    for address in ["/", "/people"]
        + ["twice", "divided", "disguised", open, draft].map(id => "/cases/{id}") {
      tab.visit(address)
      check_is_undisturbed(tab)
    }

    // The editor has the seated judges, one to choose, and a refusal that names one.
    signed_in("admin").send(Server.people.set_disabled(here.judge_ids[1], true))
    tab.click("Open voting")
    expect tab.screen().contains("can't sign in any more")
    check_is_undisturbed(tab)
    tab.visit("/new")
    tab.type("Judges", "di@")
    check_is_undisturbed(tab)
    tab.click(css("[role=option]"))
    check_is_undisturbed(tab)
  })
}
