import server/scenarios { becomes_true, kill, start, wait }
import ../share/setup { Setup }
import ./helpers/court { court, ferry_case }
import ./helpers/users { id_of, invited, signed_in }
import ./main { play }
import ./people
import ./cases
import ./docket
import ./drafts

with scenarios

test "opening a case shows it to its judges alone, and fixes it" {
  play(() => {
    here = court()
    (id, setup) = (here.open(), ferry_case(here.judge_ids))
    expect here.judges[0].send(Server.cases.file(id)).latest.seats.map(seat => seat.name.text())
      == ["Bo", "Cy", "Di"]
    for outsider in [invited("Ed").0, signed_in("admin")] {
      expect outsider.send(Server.cases.file(id)) fails e and e.kind is :not_found
      expect outsider.send(Server.docket.list()).is_empty()
    }

    fixed = "This case has already gone to its panel, so it can't be changed."
    for edited in [Setup { ..setup, needs: :any_of }, Setup { ..setup, governs: :by_question }] {
      expect here.clerk.send(Server.drafts.update(id, Edit.of(setup, edited))) fails e
        and e.message == fixed
    }

    expect here.clerk.send(Server.drafts.delete(id, Seen.of(setup))) fails e and e.message == fixed
  })
}

test "voting opens only for two judges or more, and with a closing time in the coming year" {
  play(() => {
    here = court()
    (lone, full) = (ferry_case([here.judge_ids[0]]), ferry_case(here.judge_ids))
    (lone_id, id, now) = (here.clerk.send(Server.drafts.create(lone)), here.draft(), Clock.now())
    expect here.clerk.send(Server.drafts.open(lone_id, Seen.of(lone), now + 1h)) fails e
      and e.message == "Seat at least two judges before you open the voting."
    expect here.clerk.send(Server.drafts.open(id, Seen.of(lone), now + 1h)) fails e
      and e.code == "changed_elsewhere"
    expect here.clerk.send(Server.drafts.open(id, Seen.of(full), now)) fails e
      and e.message == "That time has already passed."
    expect here.clerk.send(Server.drafts.open(id, Seen.of(full), now + 24h * 367)) fails e
      and e.message == "Choose a time within a year."
    signed_in("admin").send(Server.people.set_disabled(here.judge_ids[1], true))
    expect here.clerk.send(Server.drafts.open(id, Seen.of(full), now + 1h)) fails e
      and e.message.starts_with("Cy can't sign in")
  })
}

test "a case closes by itself at the time that it was moved to, even after a restart" {
  play(() => {
    here = court()
    id = here.open()
    :open(first) = here.file(id).latest.stage else panic("it's open")
    later = here.clerk.send(Server.voting.move_closing(id, Edit.of(first, first + 2h)))
    wait(25h)
    expect here.file(id).latest.stage == :open(later)
    kill()
    wait(2h)
    start([])
    expect becomes_true(5s, () => here.file(id).latest.stage == :closed(later))
    expect here.clerk.send(Server.voting.move_closing(id, Edit.of(later, later + 9h))) fails e
      and e.message == "Voting on this case has closed."
  })
}

test "neither a judge nor a demoted clerk can end the voting" {
  play(() => {
    here = court()
    (id, admin) = (here.open(), signed_in("admin"))
    admin.send(Server.people.set_role(id_of(admin, "Ann"), :judge))
    admin.send(Server.people.set_role(here.judge_ids[0], :clerk))
    for other in [copy here.clerk, copy here.judges[0], copy here.judges[1]] {
      expect not other.send(Server.cases.file(id)).may_run
      expect other.send(here.closing(id)) fails e and e.kind is :forbidden
      expect other.send(Server.voting.withdraw(id)) fails e and e.kind is :forbidden
    }
  })
}

test "a withdrawn case is never closed" {
  play(() => {
    here = court()
    id = here.open()
    here.clerk.send(Server.voting.withdraw(id))
    expect here.close(id) fails e and e.message == "The clerk has withdrawn this case."
    wait(25h)
    expect here.file(id).latest.stage is :withdrawn(_)
  })
}
