// What a change of name does to a vote that has ended, which is nothing.
import tasks
import server/scenarios { kill, start }
import ./account
import ./helpers/court { Ending, court, sheet, split, usual_votes }
import ./helpers/users { rename }
import ./main { play }
import ./docket

with scenarios

test "however a case finished, it stays as it was when its people take each other's names" {
  set_time_limit(2m)
  (ending, is_second) = (each(Ending.all), each(false, true))
  play(() => {
    here = court()
    id = if is_second { here.divided() } else { here.open() }
    if is_second { here.open_second(id) }
    here.vote(id, usual_votes(), here.file(id).latest.round)
    here.end(id, ending)
    (file, listed) = (here.file(id), here.clerk.send(Server.docket.list()))
    names: [Str] = ["Ann", "Bo", "Cy", "Di"]
    for turn in 1..=2 {
      for at, person in [copy here.clerk] + here.judges { rename(person, names[(at + turn) % 4]) }
      expect here.file(id) == file and here.clerk.send(Server.docket.list()) == listed
    }

    kill()
    start([])
    expect here.file(id) == file and here.clerk.send(Server.account.my_name()) == "Cy"
  })
}

test "each vote keeps the names that it ended with, and the clerk's follows her until the last" {
  play(() => {
    here = court()
    id = here.open()
    here.vote(id, split())
    rename(here.judges[0], "Bo 1")
    here.close(id)
    rename(here.judges[0], "Bo 2")
    rename(here.clerk, "Ann 2")
    expect here.file(id).latest.seats[0].name.text() == "Bo 1 (seated as Bo)"
      and here.file(id).clerk == "Ann 2"
    expect here.judges[1].send(Server.docket.list())[0].clerk == "Ann 2"

    here.open_second(id)
    expect here.file(id).latest.seats[0].name.text() == "Bo 2" and here.file(id).clerk == "Ann 2"
    here.vote(id, split(), 2)
    rename(here.judges[0], "Bo 3")
    rename(here.clerk, "Ann 3")
    here.close(id)
    rename(here.judges[0], "Bo 4")
    rename(here.clerk, "Ann 4")

    file = here.file(id)
    expect file.first?.seats.map(it => it.name.text()) == ["Bo 1 (seated as Bo)", "Cy", "Di"]
    expect file.first?.counted?.opinions.map(it => it.judge.text())
      == ["Bo 1 (seated as Bo)", "Cy", "Di"]
    expect file.latest.seats.map(it => it.name.text()) == ["Bo 3 (seated as Bo)", "Cy", "Di"]
      and file.clerk == "Ann 3"
    expect file.decision is some(:judgment(given))
      and given.dissenters.map(it => it.text()) == ["Bo 3 (seated as Bo)"]
  })
}

test "when names change as the clerk closes, it closes, and the result that's first shown stays" {
  play(() => {
    here = court()
    id = here.open()
    here.vote(id, List.filled(3, sheet("yy")))
    closing = here.closing(id)
    simulate(only: [], () => {
      seen = tasks.map_index(4, at => {
        if at == 3 { here.clerk.send(closing) } else { rename(here.judges[at], "J{at}") }
        here.file(id)
      })

      last = here.file(id)
      expect last.latest.stage is :closed(_)
      for file in seen {
        if file.latest.stage is :closed(_) { expect file == last }
      }
    })
  })
}
