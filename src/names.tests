// Which names are taken, in joining, inviting and changing a name.
import calls { Edit }
import test_tabs { BrowserTab, css, open_tab }
import server/scenarios { anonymous, as_user, checkpoint }
import ./account
import ./helpers/users { invited, mailed_code, rename, signed_in }
import ./main { play }
import ./people

with scenarios, test_tabs

const no_letter = "Enter a name that has a letter or a digit."

const hidden_character = "A name can't have a line break, another control character, or a character that overrides the direction of text."

const refused: List<(Str, Str)> = [
  ("\u{200e}", no_letter), ("\u{ad}", no_letter), ("\u{3164}", no_letter), ("\u{2800}", no_letter),
  ("Cy\u{202e}", hidden_character), ("Cy\u{2067}", hidden_character), ("C\ny", hidden_character),
  ("C\u{0}y", hidden_character),
]

const ordinary: List<Str> = [
  "Bo Åberg",
  "O'Neil-Roy, Jr.",
  "李明",
  "שרה לוי",
  "علي",
  "علی\u{200c}رضا",
]

test "the server refuses a name that shows nothing or has a control character, and nothing changes" {
  play(() => {
    ((bo, _), admin) = (invited("Bo"), signed_in("admin"))
    (everyone, since) = (admin.send(Server.people.list()), checkpoint())
    for (name, why) in refused {
      for reply in [
        anonymous().post_call(Server.account.join(name, "cy@example.com", "a-password", none)),
        admin.post_call(Server.people.invite(name, "cy@example.com", :judge)),
        bo.post_call(Server.account.change_name(Edit.of("Bo", name))),
      ] {
        expect reply.status() == 400 and reply.contains(why)
      }
    }

    scenarios.wait(1m)
    expect admin.send(Server.people.list()) == everyone
    expect since.outgoing_calls("MAIL cy@example.com").is_empty()
  })
}

test "an ordinary name in any script is saved as it was given, in all three ways" {
  name = ordinary[each(0..ordinary.size)]
  play(() => {
    ((bo, _), admin, since) = (invited("Bo"), signed_in("admin"), checkpoint())
    rename(bo, name)
    admin.send(Server.people.invite(name, "cy@example.com", :judge))
    anonymous().send(Server.account.join(name, "di@example.com", "a-password", none))
    code = mailed_code("di", since)
    anonymous().send(Server.account.join(name, "di@example.com", "a-password", code))
    expect admin.send(Server.people.list()).count(person => person.name == name) == 3
  })
}

// A one-line field can't hold a line break, and nobody can type a NUL.
fn check_says_why(tab: BrowserTab, field: Str, button: Str) {
  for (name, why) in refused[..6] {
    tab.type(field, name)
    tab.click(button)
    expect tab.texts(css("form > :has(.field-error)")) == ["{field} {why}"]
  }
}

test "each of the three forms says why, beside the field" {
  set_time_limit(2m)
  play(() => {
    visitor = open_tab("/")
    visitor.click("Create an account")
    visitor.type("Email", "cy@example.com")
    visitor.type("Password", "a-password")
    check_says_why(visitor, "Name", "Join")

    admin = signed_in("admin")
    office = admin.open_tab("/people")
    office.type("Their email", "cy@example.com")
    check_says_why(office, "Their name", "Invite")
    check_says_why(admin.open_tab("/account"), "Your name", "Change name")
    expect admin.send(Server.people.list()).map(person => person.name) == ["Admin"]
  })
}
