import test_tabs { css, open_tab }
import server/scenarios { anonymous, checkpoint }
import ./account
import ./helpers/court { court }
import ./helpers/users { id_of, invited, mailed_code, signed_in }
import ./main { play }
import ./people
import ./reset

test "an admin invites someone as a clerk, demotes them, and disables them"
    with scenarios, test_tabs {
  play(() => {
    (office, since) = (signed_in("admin").open_tab("/"), checkpoint())
    office.click("People")
    office.type("Their name", "ann")
    office.type("Their email", "ann@example.com")
    office.type("Their role", "clerk")
    office.click("Invite")
    anonymous().send(Server.reset.set_password(mailed_code("ann", since), "a-password"))

    ann = signed_in("ann")
    expect ann.send(Server.people.list()).size == 2
    expect office.texts(css("tbody .badge")) == ["Admin", "Clerk"]
    office.click("Change ann@example.com")
    office.click("Make judge")
    expect ann.send(Server.people.list()) fails e and e.kind is :forbidden
    office.click("Change ann@example.com")
    office.click("Disable")
    expect ann.send(Server.people.list()) fails e and e.kind is :signed_out
  })
}

test "a clerk can't give a role, or lock anyone out" with scenarios {
  play(() => {
    ((ann, _), _, _) = (invited("ann", :clerk), invited("bo", :clerk), invited("di"))
    ann.send(Server.people.invite("ed", "ed@example.com", :judge))
    inviting = Server.people.invite("cy", "cy@example.com", :clerk)
    expect ann.send(inviting) fails e and e.kind is :forbidden
    for person in ann.send(Server.people.list()) {
      expect ann.send(Server.people.set_disabled(person.id, true)) fails e and e.kind is :forbidden
      expect ann.send(Server.people.withdraw(person.id)) fails e and e.kind is :forbidden
      expect not person.may_change
    }
  })
}

test "an admin can disable another, even the first, but not themselves" with scenarios {
  play(() => {
    ((ann, ann_id), first) = (invited("ann", :admin), signed_in("admin"))
    ann.send(Server.people.set_disabled(id_of(ann, "admin"), true))
    expect first.send(Server.people.list()) fails e and e.kind is :signed_out
    expect ann.send(Server.people.set_disabled(ann_id, true)) fails e and e.kind is :forbidden
  })
}

test "no invitation changes a name on a case that has closed" with scenarios {
  play(() => {
    var here = court(["Bo"])
    here.clerk.send(Server.people.invite("Quinn", "quinn@example.com", :judge))
    here.judge_ids.push(id_of(here.clerk, "Quinn"))
    id = here.open()
    here.wait_out(id)
    closed = here.file(id)
    expect closed.latest.counted?.opinions.map(it => it.judge.text()) == ["Bo", "Quinn"]

    (other, _) = invited("Ed", :clerk)
    renaming = Server.people.invite("Rex", "quinn@example.com", :judge)
    expect other.send(renaming) fails e
      and e.message == "They've already been invited, as Quinn. Use that name to send a new link."
    expect here.file(id) == closed

    // This is how an admin corrects a name. It makes a new account, which has no seat.
    signed_in("admin").send(Server.people.withdraw(here.judge_ids[1]))
    other.send(renaming)
    expect id_of(other, "Quinn") != here.judge_ids[1] and here.file(id) == closed
  })
}

test "inviting someone again replaces their link, unless it's refused" with scenarios {
  play(() => {
    ((ann, _), start) = (invited("Ann", :clerk), checkpoint())
    inviting = Server.people.invite("Quinn", "quinn@example.com", :judge)
    ann.send(inviting)
    (first, since) = (mailed_code("Quinn", start), checkpoint())
    ann.send(inviting)
    second = mailed_code("Quinn", since)
    expect ann.send(Server.people.invite("Rex", "quinn@example.com", :judge)) fails e
      and e.field == "name"

    expect anonymous().send(Server.reset.set_password(first, "a-password")) fails _
    anonymous().send(Server.reset.set_password(second, "a-password"))
    expect signed_in("quinn").send(Server.account.my_name()) == "Quinn"
  })
}

test "a clerk who invites someone again under a new name is told why not"
    with scenarios, test_tabs {
  play(() => {
    (ann, _) = invited("Ann", :clerk)
    ann.send(Server.people.invite("Quinn", "quinn@example.com", :judge))
    office = ann.open_tab("/people")
    office.type("Their name", "Rex")
    office.type("Their email", "Quinn@Example.com")
    office.click("Invite")
    expect office.has_text(css("form"), "They've already been invited, as Quinn.")
    expect office.has_text(css("tbody"), "Quinn") and not office.has_text(css("tbody"), "Rex")
  })
}

test "an invitation whose name had a stray space can be sent again" with scenarios {
  play(() => {
    (ann, _) = invited("Ann", :clerk)
    ann.send(Server.people.invite("Quinn ", "quinn@example.com", :judge))
    ann.send(Server.people.invite("Quinn", "quinn@example.com", :judge))
  })
}

test "a name that looks the same sends a new link and changes nothing, and any other is refused"
    with scenarios {
  alike: [Str] = ["Zoé Quinn", " Zoé Quinn ", "Zoé  Quinn", "Zoé\u{a0}Quinn", "Zoe\u{301} Quinn"]
  play(() => {
    ((ann, _), first) = (invited("Ann", :clerk), alike[each(0..alike.size)])
    for name in [first] + alike {
      since = checkpoint()
      ann.send(Server.people.invite(name, "zoe@example.com", :judge))
      _ = mailed_code("zoe", since)
    }

    for name in ["Zoe Quinn", "zoé quinn", "ZoéQuinn", "Zoé"] {
      expect ann.send(Server.people.invite(name, "zoe@example.com", :judge)) fails e
        and e.field == "name"
    }

    expect ann.send(Server.people.list()).any(person => person.name == first)
  })
}
