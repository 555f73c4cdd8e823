import test_tabs { css }
import server/members
import server/saved_state
import server/scenarios { becomes_true, kill, main_host, start, wait }
import ./ballots
import ./helpers/court { Court, casting, court, sheet }
import ./helpers/users { id_of, signed_in }
import ./main { play }
import ./people
import ./voting

with scenarios, test_tabs

fn locked_out(here: Court, id: Str) -> List<Text> {
  file = here.file(id)
  file.latest.seats
    .filter(seat => file.latest.locked_out.has(seat.id))
    .map(seat => seat.name.text())
}

test "a lockout shows at once and for good, on just the cases that were taking votes" {
  play(() => {
    here = court(["Bo", "Di", "Cy"])
    (earlier, id, admin) = (here.open(), here.open(), signed_in("admin"))
    here.vote(earlier, List.filled(3, sheet("yy")))
    here.close(earlier)
    closed = here.file(earlier)
    here.vote(id, [sheet("yy", 900), sheet("yy", 100)])
    bo = here.judges[0].open_tab("/cases/{id}")
    expect bo.count(css(".lockout")) == 0

    admin.send(Server.people.set_disabled(here.judge_ids[2], true))
    expect becomes_true(5s, () => bo.count(css(".lockout")) == 1)
    expect bo.texts(css(".seats li:nth-child(3) .lockout")) == ["Locked out during the voting"]
    expect here.close(id) fails e and e.message.starts_with("You can't close early")

    admin.send(Server.people.set_disabled(here.judge_ids[2], false))
    _ = signed_in("Cy").send(casting(id, sheet("yy", 500)))
    here.close(id)
    expect becomes_true(5s, () => bo.is_visible("Award: $500"))
    for is_printing in [false, true] {
      bo.set_printing(is_printing)
      expect bo.is_visible("Locked out during the voting")
      expect bo.is_visible("Bo, Di, and Cy (locked out during the voting)")
    }

    expect here.file(earlier) == closed and locked_out(here, here.open()).is_empty()
  })
}

test "a withdrawn invitation is a lockout too, which stays however the case ends" {
  play(() => {
    var here = court(["Bo"])
    here.clerk.send(Server.people.invite("Quinn", "quinn@example.com", :judge))
    here.judge_ids.push(id_of(here.clerk, "Quinn"))
    (closed, withdrawn, lone) = (here.open(), here.open(), here.open())
    signed_in("admin").send(Server.people.withdraw(here.judge_ids[1]))
    here.clerk.send(Server.voting.withdraw(withdrawn))
    here.judges[0].send(Server.ballots.step_aside(lone, is_warned: true))
    wait(25h)
    for id in [closed, withdrawn, lone] {
      expect locked_out(here, id) == ["Quinn"]
      expect here.clerk.open_tab("/cases/{id}").is_visible("Locked out during the voting")
    }
  })
}

test "a lockout counts if the judge was sitting then, even if they step aside later" {
  play(() => {
    var here = court(["Bo", "Cy", "Di", "Ed"])
    (id, admin) = (here.open(), signed_in("admin"))
    here.judges[0].send(Server.ballots.step_aside(id))
    for person_id in here.judge_ids[..2] + [id_of(admin, "Ann")] {
      for is_disabled in [true, true, false] {
        admin.send(Server.people.set_disabled(person_id, is_disabled))
      }
    }

    signed_in("Cy").send(Server.ballots.step_aside(id))
    here.clerk = signed_in("Ann")
    expect locked_out(here, id) == ["Cy"]
  })
}

test "a call that locks nobody out leaves no mark" {
  play(() => {
    here = court()
    (id, admin) = (here.open(), signed_in("admin"))
    admin.send(Server.people.set_disabled(here.judge_ids[0], false))
    expect admin.send(Server.people.withdraw(here.judge_ids[1])) fails e and e.code == "in_use"
    expect here.clerk.send(Server.people.set_disabled(here.judge_ids[2], true)) fails e
      and e.kind is :forbidden
    expect locked_out(here, id).is_empty()
  })
}

test "a start notes the lockouts that an earlier release left in force, on open cases alone" {
  play(() => {
    var here = court(["Bo", "Cy"])
    for name in ["Quinn", "Rex"] {
      here.clerk.send(Server.people.invite(name, "{name.lower_ascii()}@example.com", :judge))
      here.judge_ids.push(id_of(here.clerk, name))
    }

    earlier = here.open()
    here.wait_out(earlier)
    (closed, id) = (here.file(earlier), here.open())
    kill()
    main_host().run_function(() => {
      with saved_state.Store = database.open(state.store_options) {
        database.change(rules.no_caller(), (_, tx) => {
          members.disable(edit tx, here.judge_ids[1], members.allowed_by_app(), database)
          members.withdraw_invitation(
            edit tx,
            here.judge_ids[2],
            members.allowed_by_app(),
            database,
          )
        })

        database.close()
      }
    })

    start([])
    expect locked_out(here, id) == ["Cy", "Quinn"] and here.file(earlier) == closed
  })
}
