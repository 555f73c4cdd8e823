import tasks
import server/scenarios { kill, start, wait }
import ../share/vote { Seat }
import ./helpers/court { casting, court, sheet }
import ./helpers/users { invited }
import ./main { play }
import ./cases

with scenarios

test "a judge casts a vote, changes it and takes it back" {
  play(() => {
    here = court()
    (id, bo) = (here.open(), copy here.judges[0])
    first = bo.send(casting(id, sheet("yy", 12.50, "Plainly.")))
    kill()
    start([])
    expect bo.send(Server.cases.file(id)).sheet == sheet("yy", 12.50, "Plainly.")
    expect here.file(id).latest.seats.map(seat => seat.standing) == [:voted, :awaited, :awaited]
    expect here.file(id).sheet is none

    second = bo.send(Server.ballots.cast(id, Edit.of(first, sheet("ny"))))
    expect bo.send(casting(id, sheet("nn"))) fails e and e.code == "changed_elsewhere"
    expect bo.send(Server.ballots.take_back(id, Seen.of(first))) fails e
      and e.code == "changed_elsewhere"
    bo.send(Server.ballots.take_back(id, Seen.of(second)))
    expect here.file(id).latest.seats.all(seat => seat.standing is :awaited)
  })
}

test "a vote that doesn't fit the case is refused, with the reason" {
  play(() => {
    here = court()
    id = here.open()
    for (vote, reason) in [
      (sheet("y-"), "Answer question 2 before you seal your vote."),
      (sheet("y"), "Give one answer to each of the case's questions."),
      (sheet("yyy"), "Give one answer to each of the case's questions."),
      (sheet("yn", 0.01), "Your answers dismiss the appeal, so nothing can be owed."),
    ] {
      sending = Server.ballots.cast(id, Edit.of(sheet("--"), vote))
      expect here.judges[0].send(sending) fails e and e.message == reason
    }

    here.vote(here.open(:any_of), [sheet("yn", 0.01)])
  })
}

test "neither the clerk nor a stranger can vote, and nobody can on a draft" {
  play(() => {
    here = court()
    id = here.open()
    expect here.clerk.send(casting(id, sheet("yy"))) fails e
      and e.message == "Only a judge on this panel can vote."
    expect invited("Ed").0.send(casting(id, sheet("yy"))) fails e and e.kind is :not_found
    expect here.vote(here.draft(), [sheet("yy")]) fails e and e.kind is :not_found
  })
}

test "no vote is cast or taken back after closing, whoever closed the case" {
  play(() => {
    here = court()
    id = here.open()
    is_early = each(true, false)
    here.vote(id, List.filled(if is_early { 3 } else { 1 }, sheet("yy")))
    if is_early { here.close(id) } else { wait(24h) }
    closed = "Voting on this case has closed."
    expect here.judges[1].send(casting(id, sheet("nn"))) fails e and e.message == closed
    expect here.judges[0].send(Server.ballots.take_back(id, Seen.of(sheet("yy")))) fails e
      and e.message == closed
  })
}

test "a judge who steps aside loses their vote, and can't cast another" {
  play(() => {
    here = court()
    (id, bo) = (here.open(), copy here.judges[0])
    here.vote(id, [sheet("yy")])
    bo.send(Server.ballots.step_aside(id))
    expect here.file(id).latest.seats.map(seat => seat.standing) == [:aside, :awaited, :awaited]
    expect bo.send(Server.cases.file(id)).sheet is none
    expect here.vote(id, [sheet("yy")]) fails e
      and e.message == "You've stepped aside from this case."
    expect here.clerk.send(Server.ballots.step_aside(id)) fails e and e.kind is :forbidden
    here.wait_out(id)
    expect here.judges[1].send(Server.ballots.step_aside(id)) fails e
      and e.message == "Voting on this case has closed."
  })
}

test "a clerk who saw every vote in can't close on one that has been taken back" {
  play(() => {
    here = court()
    id = here.open()
    here.vote(id, List.filled(3, sheet("yy")))
    closing = here.closing(id)
    here.judges[1].send(Server.ballots.take_back(id, Seen.of(sheet("yy"))))
    expect here.clerk.send(closing) fails e and e.message.starts_with("The votes that are in")
    expect here.close(id) fails e and e.message.starts_with("You can't close early")

    here.clerk.send(Server.voting.withdraw(id))
    expect here.file(id).latest.stage is :withdrawn(_) and here.file(id).latest.counted is none
  })
}

test "when votes race with the closing, it cuts none of them off" {
  play(() => {
    here = court()
    id = here.open()
    all_in = here.file(id).latest.seats.map(seat => Seat { ..seat, standing: :voted })
    closing = Server.voting.close(id, Seen.of(all_in))
    simulate(only: [], () => {
      replies = tasks.map_index(4, at => match at {
        3 => here.clerk.post_call(closing)
        else => here.judges[at].post_call(casting(id, sheet("yy")))
      })

      accepted = replies.map(reply => reply.status() == 200)
      file = here.file(id)
      expect not accepted[..3].has(false) and file.latest.seats == all_in
      expect (file.latest.stage is :closed(_)) == accepted[3]
    })
  })
}

test "when votes are taken back as the clerk closes, it closes only with all of them in" {
  play(() => {
    here = court()
    id = here.open()
    here.vote(id, List.filled(3, sheet("yy")))
    closing = here.closing(id)
    simulate(only: [], () => {
      replies = tasks.map_index(4, at => match at {
        3 => here.clerk.post_call(closing)
        else => here.judges[at].post_call(Server.ballots.take_back(id, Seen.of(sheet("yy"))))
      })

      accepted = replies.map(reply => reply.status() == 200)
      file = here.file(id)
      expect file.latest.seats.map(seat => seat.standing is :awaited) == accepted[..3]
      expect (file.latest.stage is :closed(_)) == not accepted[..3].has(true)
    })
  })
}

test "a vote is saved once, even if the server crashes or its disk fails" {
  play(() => {
    here = court()
    id = here.open()
    same_call = here.judges[0].with_header("idempotency-key", "first-vote")
    _ = simulate(() => same_call.post_call(casting(id, sheet("yy", 70))))
    expect same_call.send(casting(id, sheet("yy", 70))) == sheet("yy", 70)
    here.wait_out(id)
    expect here.file(id).latest.counted?.tally.conclusions.yes == 1
  })
}
