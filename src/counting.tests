import server/scenarios
import ../share/findings { Findings }
import ../share/tally { Division }
import ./helpers/court { court, sheet }
import ./helpers/users { signed_in }
import ./main { play }
import ./cases
import ./ballots
import ./people

with scenarios

test "closing shows the same votes and the same count to the clerk and the panel, and nobody else" {
  play(() => {
    here = court()
    id = here.open()
    here.vote(id, [sheet("yy", 900, "A plain breach."), sheet("yn"), sheet("ny")])
    expect here.file(id).latest.counted is none
    here.close(id)

    counted = here.file(id).latest.counted else panic("it has closed")
    expect counted.opinions.map(it => it.judge.text()) == ["Bo", "Cy", "Di"]
    expect counted.opinions[0].findings == Findings { answers: [:yes, :yes], amount: 900 }
    expect counted.opinions[0].note == "A plain breach."
    expect counted.tally.by_question is :allowed and counted.tally.by_judge is :dismissed
    for judge in here.judges {
      expect judge.send(Server.cases.file(id)).latest.counted == counted
    }

    expect signed_in("admin").send(Server.cases.file(id)) fails e and e.kind is :not_found
  })
}

test "a judge who doesn't vote counts as sitting, and one who steps aside doesn't" {
  play(() => {
    here = court(["Bo", "Cy", "Di", "Ed"])
    id = here.open()
    here.vote(id, [sheet("yy", 900), sheet("yy", 400), sheet("nn")])
    steps_aside = each(true, false)
    if steps_aside { here.judges[2].send(Server.ballots.step_aside(id)) }
    here.wait_out(id)

    counted = (here.file(id).latest.counted else panic("it has closed")).tally
    if steps_aside {
      expect counted.sitting == 3 and counted.award == 400
      expect counted.conclusions == Division { yes: 2, no: 0, majority: :yes }
    } else {
      expect counted.sitting == 4 and counted.award == 0
      expect counted.conclusions == Division { yes: 2, no: 1, majority: none }
    }
  })
}

test "a clerk needn't wait for a judge who has stepped aside" {
  play(() => {
    here = court(["Bo", "Di", "Cy"])
    id = here.open()
    here.vote(id, [sheet("yy", 900), sheet("yy", 100)])
    here.judges[2].send(Server.ballots.step_aside(id))
    here.close(id)

    counted = (here.file(id).latest.counted else panic("it has closed")).tally
    expect counted.sitting == 2 and counted.award == 100
    expect counted.by_question is :allowed and counted.by_judge is :allowed
  })
}

test "a disabled judge keeps their seat and their vote" {
  play(() => {
    here = court()
    id = here.open()
    here.vote(id, [sheet("yy", 900), sheet("yy", 400)])
    signed_in("admin").send(Server.people.set_disabled(here.judge_ids[0], true))
    here.wait_out(id)
    expect here.file(id).latest.counted?.tally.award == 400
  })
}
