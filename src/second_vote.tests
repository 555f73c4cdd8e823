// Opening a second vote, and the rules that apply to it anew.
import calls { Edit, Seen }
import tasks
import server/scenarios { kill, start, wait }
import ./helpers/court { casting, court, reopening, sheet, split, usual_votes }
import ./helpers/users { id_of, invited, signed_in }
import ./main { play }
import ./people
import ./voting
import ./ballots
import ./cases

with scenarios

test "there's no second vote unless the first was counted and gave no judgment" {
  play(() => {
    here = court()
    (open, withdrawn, lone, judged) = (here.open(), here.open(), here.open(), here.open())
    here.clerk.send(Server.voting.withdraw(withdrawn))
    for judge in here.judges { judge.send(Server.ballots.step_aside(lone, is_warned: true)) }
    here.close(lone)
    for id in [open, withdrawn, lone] {
      expect here.open_second(id) fails e and e.message == "The first vote hasn't been counted."
      expect here.file(id).decision is none
    }

    expect here.open_second(here.draft()) fails e and e.kind is :invalid
    here.vote(judged, usual_votes())
    here.close(judged)
    expect here.open_second(judged) fails e
      and e.message == "The first vote gave judgment, so there's no second."
  })
}

test "a case whose clerk never opens its second vote goes on waiting" {
  play(() => {
    here = court()
    id = here.divided()
    kill()
    wait(24h * 400)
    start([])
    wait(1m)
    expect signed_in("Bo").send(Server.cases.file(id)).decision == :needs_second_vote
  })
}

test "only the case's clerk opens a second vote, with a closing time in the coming year" {
  play(() => {
    here = court()
    id = here.divided()
    expect here.judges[0].send(reopening(id)) fails e and e.kind is :forbidden
    expect invited("Ed", :clerk).0.send(reopening(id)) fails e and e.kind is :not_found
    for (delay, reason) in [
      (0s, "That time has already passed."),
      (24h * 367, "Choose a time within a year."),
    ] {
      expect here.clerk.send(Server.voting.open_second(id, Clock.now() + delay)) fails e
        and e.message == reason
    }

    here.open_second(id)
    expect here.open_second(id) fails e and e.message.ends_with("there's never a third.")
  })
}

test "nothing that's sent for the first vote lands in the second" {
  play(() => {
    here = court()
    (id, bo) = (here.divided(), copy here.judges[0])
    first_closing = here.closing(id)
    expect here.vote(id, split(), 2) fails e
      and e.message == "This case hasn't gone to a second vote."
    here.open_second(id)
    here.vote(id, split(), 2)
    (before, closes_at) = (here.file(id), here.closing_time(id))
    late = "The first vote has closed, and the case has gone to a second."
    expect bo.send(casting(id, sheet("nn"))) fails e and e.message == late
    expect bo.send(Server.ballots.take_back(id, Seen.of(split()[0]))) fails e and e.message == late
    expect bo.send(Server.ballots.step_aside(id)) fails e and e.message == late
    expect here.clerk.send(first_closing) fails e and e.message == late
    expect here.clerk.send(Server.voting.withdraw(id)) fails e and e.message == late
    expect here.clerk.send(
      Server.voting.move_closing(id, Edit.of(closes_at, closes_at + 1h))
    ) fails e and e.message == late
    expect here.file(id) == before
  })
}

test "a second vote closes by itself, on its own ballots, even after a restart" {
  play(() => {
    here = court()
    id = here.divided()
    first = here.file(id)
    here.open_second(id)
    here.vote(id, [sheet("yy", 900), sheet("yy", 400)], 2)
    kill()
    wait(25h)
    start([])
    wait(5s)
    file = here.file(id)
    expect file.decision is some(:judgment(given))
      and given.award == 400
      and given.dissenters.is_empty()
    expect file.first?.counted == first.latest.counted and file.first?.seats == first.latest.seats
  })
}

test "a lockout shows on just the votes that it touched" {
  play(() => {
    var here = court(["Bo", "Cy", "Di", "Ed", "Flo"])
    admin = signed_in("admin")
    admin.send(Server.people.invite("Quinn", "quinn@example.com", :judge))
    here.judge_ids.push(id_of(admin, "Quinn"))
    (id, [bo, cy, di, ed, flo, quinn]) = (here.open(), here.judge_ids) else panic("six sit")

    // Bo is kept out of the first vote, Cy of both, Di of neither and Ed of the second. Flo has
    // left.
    here.judges[4].send(Server.ballots.step_aside(id))
    for judge_id in [bo, cy, flo] { admin.send(Server.people.set_disabled(judge_id, true)) }
    here.wait_out(id)
    admin.send(Server.people.set_disabled(di, true))
    for judge_id in [bo, di] { admin.send(Server.people.set_disabled(judge_id, false)) }
    admin.send(Server.people.withdraw(quinn))
    here.open_second(id)
    expect here.file(id).latest.locked_out == [cy, quinn]
    admin.send(Server.people.set_disabled(ed, true))
    expect here.file(id).latest.locked_out == [cy, ed, quinn]
      and here.file(id).first?.locked_out == [bo, cy]
  })
}

test "when a clerk opens it twice as judges vote, there's one second vote with just those accepted" {
  play(() => {
    here = court(["Bo", "Cy", "Di"])
    id = here.divided()
    first = here.file(id).latest.counted
    simulate(only: [], () => {
      replies = tasks.map_index(4, at => match at {
        0 | 1 => here.judges[at].post_call(casting(id, sheet("nn"), 2))
        else => here.clerk.post_call(reopening(id))
      })

      accepted = replies.map(reply => reply.status() == 200)
      file = here.file(id)
      expect accepted[2] != accepted[3] and file.first?.counted == first
      expect file.latest.seats.map(seat => seat.standing is :voted)
        == [accepted[0], accepted[1], false]
    })
  })
}
