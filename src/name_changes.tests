// Who may change a name, and where the new one shows. name_limits.tests has which may be given, and
// kept_names.tests has the names on ended votes. Inviting someone again is in people.tests.
import calls { Edit }
import test_tabs { css }
import server/scenarios { anonymous, becomes_true, checkpoint, kill, start }
import ./account
import ./helpers/court { Court, casting, court, sheet }
import ./helpers/screens { enter_name, header_name }
import ./helpers/users { mailed_code, signed_in }
import ./main { play }
import ./people
import ./cases
import ./reset

with scenarios, test_tabs

test "the first admin takes her own name, and keeps it and her role through a restart" {
  play(() => {
    (here, admin) = (court(), signed_in("admin"))
    (tab, office) = (admin.open_tab("/account"), here.clerk.open_tab("/people"))
    expect tab.value("Your name") == "Admin"
    enter_name(tab, "Ada Lund")
    expect tab.is_visible("Your name has been changed.") and header_name(tab) == ["Ada Lund"]
    expect becomes_true(5s, () => office.texts(css("tbody td:first-child"))[0] == "Ada Lund")
    tab.click("People")
    expect tab.texts(css("tbody td:first-child")) == ["Ada Lund", "Ann", "Bo", "Cy", "Di"]
    tab.visit("/cases/{Court { ..here, clerk: admin }.open()}")
    expect tab.is_visible("Clerk: Ada Lund")

    kill()
    start([])
    admins = admin.send(Server.people.list()).filter(it => it.role is :admin)
    expect admins.map(it => (it.name, it.email)) == [("Ada Lund", "admin@example.com")]
    expect signed_in("admin").send(Server.account.my_name()) == "Ada Lund"
  })
}

test "a draft and the judges to choose from take a new name, and the seat is kept" {
  play(() => {
    here = court()
    id = here.draft()
    (ann, editor) = (here.clerk.open_tab("/cases/{id}"), here.clerk.open_tab("/cases/{id}/edit"))
    enter_name(here.judges[0].open_tab("/account"), "Bo Åberg")
    expect becomes_true(5s, () => ann.texts(css(".seats .name")) == ["Bo Åberg", "Cy", "Di"])
    expect becomes_true(5s, () => editor.is_visible("Remove: Bo Åberg"))
    expect editor.count(css("[aria-label^='Remove: ']")) == 3
    editor.click("Remove: Bo Åberg")  // The list leaves out whoever is seated.
    editor.type("Judges", "Bo")
    expect editor.texts(css("[role=option]")) == ["Bo Åberg bo@example.com"]
    ann.click("Open voting")
    expect ann.is_visible("Voting open") and here.file(id).setup.panel == here.judge_ids
  })
}

test "a sealed vote stays sealed and its judge's, and is counted under the new name" {
  play(() => {
    here = court()
    id = here.open()
    here.vote(id, [sheet("yy", 900)])
    (ann, bo) = (here.clerk.open_tab("/cases/{id}"), here.judges[0].open_tab("/cases/{id}"))
    enter_name(here.judges[0].open_tab("/account"), "Bo Åberg")
    expect becomes_true(5s, () => ann.texts(css(".seats .name")) == ["Bo Åberg", "Cy", "Di"])
    expect ann.texts(css(".standing")) == ["Sealed", "Not yet", "Not yet"]
    expect here.file(id).latest.counted is none and here.file(id).sheet is none
    expect becomes_true(5s, () => header_name(bo) == ["Bo Åberg"])
    expect bo.is_checked("Yes to question 1") and bo.is_checked("Yes to question 2")
    expect bo.value("Amount owed") == "900.00"

    _ = here.judges[1].send(casting(id, sheet("yy", 500)))
    _ = here.judges[2].send(casting(id, sheet("yn")))
    expect becomes_true(5s, () => not ann.is_disabled("Close voting now"))
    ann.click("Close voting now")
    ann.click("Close and unseal")
    expect ann.texts(css(".bars :is(.judge, .number)"))
      == ["Bo Åberg (seated as Bo)", "$900", "Cy", "$500", "Di", "$0"]
    expect ann.is_visible("Award: $500")
  })
}

test "two judges who share a name each have their own seat and their own sealed vote" {
  play(() => {
    here = court()
    enter_name(here.judges[1].open_tab("/account"), "Di")
    (id, votes) = (here.open(), [sheet("nn"), sheet("yy", 500), sheet("yy", 100)])
    here.vote(id, votes)
    for at, judge in here.judges {
      file = judge.send(Server.cases.file(id))
      expect file.latest.seats.map(seat => seat.name.text()) == ["Bo", "Di", "Di"]
      expect file.latest.seats.filter(seat => seat.is_mine).map(seat => seat.id)
        == [here.judge_ids[at]]
      expect file.sheet == votes[at] and file.latest.counted is none
    }

    here.close(id)
    expect here.clerk.open_tab("/cases/{id}").texts(css(".bars :is(.judge, .number)"))
      == ["Di", "$500", "Di", "$100", "Bo", "$0"]
  })
}

test "nobody else can change a name, and someone who's invited can once they've accepted" {
  play(() => {
    (here, admin, since) = (court(["Bo"]), signed_in("admin"), checkpoint())
    renaming = Server.account.change_name(Edit.of("Bo", "Rex"))
    expect anonymous().send(renaming) fails e and e.kind is :signed_out
    for other in [copy here.clerk, copy admin] {
      expect other.send(renaming) fails _
      expect other.send(Server.people.invite("Rex", "bo@example.com", :judge)) fails _
    }

    expect here.judges[0].send(Server.account.my_name()) == "Bo"

    here.clerk.send(Server.people.invite("Edd", "ed@example.com", :judge))
    expect here.clerk.send(Server.people.invite("Ed", "ed@example.com", :judge)) fails e
      and e.field == "name"
    anonymous().send(Server.reset.set_password(mailed_code("ed", since), "a-password"))
    tab = signed_in("ed").open_tab("/account")
    expect tab.value("Your name") == "Edd"
    enter_name(tab, "Ed")
    expect admin.send(Server.people.list()).map(it => it.name).sorted()
      == ["Admin", "Ann", "Bo", "Ed"]
  })
}
