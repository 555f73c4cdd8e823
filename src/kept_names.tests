// The names that a vote keeps once it has ended. name_limits.tests has which may be given, and
// name_changes.tests has who may change one.
import tasks
import test_tabs { BrowserTab, css }
import server/scenarios { becomes_true, kill, start }
import ./helpers/before_judgments { court_from_before_judgments }
import ./helpers/before_seated_names { court_from_before_seated_names }
import ./helpers/court { Court, Ending, court, sheet, split, usual_votes }
import ./helpers/screens { decision_on }
import ./helpers/users { rename, signed_in }
import ./main { play }
import ./ballots
import ./docket
import ./people

with scenarios, test_tabs

// Former names: a change of name does nothing to a vote that has ended.

test "however a case finished, it stays as it was when its people take each other's names" {
  set_time_limit(2m)
  (ending, is_second) = (each(Ending.all), each(false, true))
  play(() => {
    here = court()
    id = if is_second { here.divided() } else { here.open() }
    if is_second { here.open_second(id) }
    here.vote(id, usual_votes(), here.file(id).latest.round)
    here.end(id, ending)
    (file, listed) = (here.file(id), here.clerk.send(Server.docket.list()))
    names: [Str] = ["Ann", "Bo", "Cy", "Di"]
    for turn in 1..=2 {
      for at, person in [copy here.clerk] + here.judges { rename(person, names[(at + turn) % 4]) }
      expect here.file(id) == file and here.clerk.send(Server.docket.list()) == listed
    }

    kill()
    start([])
    expect here.file(id) == file and here.clerk.send(Server.account.my_name()) == "Cy"
  })
}

test "each vote keeps the names that it ended with, and the clerk's follows her until the last" {
  play(() => {
    here = court()
    id = here.open()
    here.vote(id, split())
    rename(here.judges[0], "Bo 1")
    here.close(id)
    rename(here.judges[0], "Bo 2")
    rename(here.clerk, "Ann 2")
    expect here.file(id).latest.seats[0].name.text() == "Bo 1 (seated as Bo)"
      and here.file(id).clerk == "Ann 2"
    expect here.judges[1].send(Server.docket.list())[0].clerk == "Ann 2"

    here.open_second(id)
    expect here.file(id).latest.seats[0].name.text() == "Bo 2" and here.file(id).clerk == "Ann 2"
    here.vote(id, split(), 2)
    rename(here.judges[0], "Bo 3")
    rename(here.clerk, "Ann 3")
    here.close(id)
    rename(here.judges[0], "Bo 4")
    rename(here.clerk, "Ann 4")

    file = here.file(id)
    expect file.first?.seats.map(it => it.name.text()) == ["Bo 1 (seated as Bo)", "Cy", "Di"]
    expect file.first?.counted?.opinions.map(it => it.judge.text())
      == ["Bo 1 (seated as Bo)", "Cy", "Di"]
    expect file.latest.seats.map(it => it.name.text()) == ["Bo 3 (seated as Bo)", "Cy", "Di"]
      and file.clerk == "Ann 3"
    expect file.decision is some(:judgment(given))
      and given.dissenters.map(it => it.text()) == ["Bo 3 (seated as Bo)"]
  })
}

test "when names change as the clerk closes, it closes, and the result that's first shown stays" {
  play(() => {
    here = court()
    id = here.open()
    here.vote(id, List.filled(3, sheet("yy")))
    closing = here.closing(id)
    simulate(only: [], () => {
      seen = tasks.map_index(4, at => {
        if at == 3 { here.clerk.send(closing) } else { rename(here.judges[at], "J{at}") }
        here.file(id)
      })

      last = here.file(id)
      expect last.latest.stage is :closed(_)
      for file in seen {
        if file.latest.stage is :closed(_) { expect file == last }
      }
    })
  })
}

// Seated names: a judge whose name changes after a case opens is given under both.

// The judges' names in the table of every vote, and then on the panel.
fn names_in(tab: BrowserTab, part: Str) -> (List<Text>, List<Text>) {
  (
    tab.texts(css("{part} .vote-grid th:not(:first-child, :last-child)")),
    tab.texts(css("{part} .seats .name")),
  )
}

test "a judge who takes a colleague's name for the closing is given under both, wherever she's named" {
  set_time_limit(2m)
  is_on_time = each(false, true)
  play(() => {
    here = court()
    id = here.open()
    here.vote(id, [sheet("yy", 900), sheet("yy", 500), sheet("yn", none, "Fog excused it.")])
    rename(here.judges[2], "Bo")
    if is_on_time { here.wait_out(id) } else { here.close(id) }
    rename(here.judges[2], "Di")
    names: List<Text> = ["Bo", "Cy", "Bo (seated as Di)"]
    for _ in 1..=2 {
      tab = here.clerk.open_tab("/cases/{id}")
      expect decision_on(tab)[4..]
        == ["Bo (seated as Di) would have dismissed the appeal.", "The award is $500."]
      expect names_in(tab, "main") == (names, names) and tab.texts(css(".bars .judge")) == names
      expect tab.texts(css(".holding")) == [
        "Yes by 3 of 3: Bo, Cy, and Bo (seated as Di)",
        "Yes by 2 of 3: Bo and Cy",
        "Bo and Cy",
        "Bo (seated as Di)",
      ]
      expect tab.texts(css(".note strong")) == ["Bo (seated as Di)"]
      tab.close()
      kill()
      start([])
    }
  })
}

test "one who has changed back by the closing has just her own name" {
  play(() => {
    here = court()
    id = here.open()
    here.vote(id, usual_votes())
    for name in ["Bo", "Di"] { rename(here.judges[2], name) }
    here.close(id)
    tab = here.clerk.open_tab("/cases/{id}")
    expect decision_on(tab)[4] == "Di would have dismissed the appeal."
    expect not tab.screen().contains("seated as")
  })
}

test "a name that's taken between the votes is given with the first, once the second has ended" {
  play(() => {
    here = court()
    id = here.divided()
    rename(here.judges[2], "Di Roy")
    here.open_second(id)
    tab = here.clerk.open_tab("/cases/{id}")
    expect tab.texts(css(".second-vote .seats .name")) == ["Bo", "Cy", "Di Roy"]
    expect tab.is_visible("Awaiting Bo, Cy, and Di Roy.")

    here.vote(id, [sheet("yy", 900), sheet("yy", 500), sheet("ny")], 2)
    here.close(id)
    expect becomes_true(5s, () => tab.is_visible("What changed between the votes"))
    expect decision_on(tab)[4..]
      == ["Di Roy (seated as Di) would have dismissed the appeal.", "The award is $500."]
    first: List<Text> = ["Bo", "Cy", "Di"]
    second: List<Text> = ["Bo", "Cy", "Di Roy (seated as Di)"]
    expect names_in(tab, ".first-vote") == (first, first)
    expect names_in(tab, ".second-vote") == (second, second)
  })
}

test "each case seats a judge under the name that she had as it opened" {
  play(() => {
    here = court()
    earlier = here.open()
    rename(here.judges[2], "Di Roy")
    later = here.open()
    rename(here.judges[2], "Di Lund")
    for (id, seated) in [(earlier, "Di"), (later, "Di Roy")] {
      here.vote(id, usual_votes())
      here.close(id)
      expect decision_on(here.clerk.open_tab("/cases/{id}"))[4..]
        == ["Di Lund (seated as {seated}) would have dismissed the appeal.", "The award is $500."]
    }
  })
}

test "a lockout comes after both of a judge's names, and isn't in the judgment" {
  play(() => {
    here = court()
    id = here.open()
    here.vote(id, usual_votes())
    rename(here.judges[2], "Di Roy")
    signed_in("admin").send(Server.people.set_disabled(here.judge_ids[2], true))
    here.close(id)
    tab = here.clerk.open_tab("/cases/{id}")
    expect tab.texts(css(".by-judge .holding"))
      == ["Bo and Cy", "Di Roy (seated as Di) (locked out during the voting)"]
    expect decision_on(tab)[4] == "Di Roy (seated as Di) would have dismissed the appeal."
  })
}

test "a judge who steps aside and then changes her name is on the panel under both" {
  play(() => {
    here = court()
    id = here.open()
    here.judges[2].send(Server.ballots.step_aside(id))
    rename(here.judges[2], "Di Roy")
    here.vote(id, usual_votes()[..2])
    here.close(id)
    tab = here.clerk.open_tab("/cases/{id}")
    expect tab.texts(css(".seats :is(.name, .standing)"))
      == ["Bo", "Cy", "Di Roy (seated as Di)", "Stepped aside"]
    expect tab.is_visible("2 sitting, so a majority is 2.")
    expect decision_on(tab)[4..]
      == ["No judge would have dismissed the appeal.", "The award is $500."]
  })
}

test "a judge whose name changed between the votes is listed under both, and the first result stays" {
  play(() => {
    here = court()
    id = here.divided()
    tab = here.clerk.open_tab("/cases/{id}")
    first = tab.texts(css(".result"))
    for at, name in ["Bo Åberg", "Di", "Cy"] { rename(here.judges[at], name) }
    here.open_second(id)
    here.vote(id, [sheet("yy", 900), sheet("yy")], 2)
    here.judges[2].send(Server.ballots.step_aside(id, round: 2))
    here.close(id)
    expect becomes_true(5s, () => tab.is_visible("What changed between the votes"))
    expect tab.texts(css(".changes p")) == [
      "Di (seated as Cy) changed question 2 from No to Yes.",
      "Cy (seated as Di) stepped aside from the second vote.",
      "Nobody else changed an answer or an amount.",
    ]
    expect tab.texts(css(".second-vote .seats .name"))
      == ["Bo Åberg (seated as Bo)", "Di (seated as Cy)", "Cy (seated as Di)"]
    expect tab.texts(css(".first-vote .result")) == first
  })
}

test "the list of what changed gives each of a judge's earlier names once" {
  play(() => {
    here = court(["Bo", "Cy", "Di", "Ed"])
    id = here.open()
    for at, name in ["Bo", "Cy 1", "Di 1", "Ed 1"] { rename(here.judges[at], name) }
    here.wait_out(id)
    for at, name in ["Bo 2", "Cy 1", "Di", "Ed 2"] { rename(here.judges[at], name) }
    here.open_second(id)
    here.vote(id, List.filled(4, sheet("yy")), 2)
    here.close(id)
    expect here.clerk.open_tab("/cases/{id}").texts(css(".changes p"))[..4] == [
      "Bo 2 (seated as Bo) voted only the second time.",
      "Cy 1 (seated as Cy) voted only the second time.",
      "Di (Di 1 in the first vote) voted only the second time.",
      "Ed 2 (seated as Ed) (Ed 1 in the first vote) voted only the second time.",
    ]
  })
}

// Either of the first two judges takes one of three names, so they often share one or change back.
type Name = bo | cy | rex
type Renames = List<(Bool, Name)> where it.size <= 3

// The changes of name before a vote opens and while it's open, and how it ends.
data Course { before: Renames, during: Renames, ending: Ending }

fn rename_all(here: Court, edit present: List<Text>, renames: Renames) {
  for (is_second, name) in renames {
    at = if is_second { 1 } else { 0 }
    rename(here.judges[at], name.name)
    present[at] = name.name
  }
}

test "whenever names change, and however a vote ends, it says who was seated" (
  first: Course,
  second: Course,
  afterward: Renames,
) {
  set_time_limit(3m)
  play(() => {
    here = court(["bo", "cy", "di"])
    id = here.draft()
    var present: List<Text> = ["bo", "cy", "di"], seated = List<Text>()
    var ended = List<List<JudgeName>>()
    for course in [first, second] {
      rename_all(here, edit present, course.before)
      if ended.is_empty() {
        seated = present
        here.open_draft(id)
      } else {
        here.open_second(id)
      }

      rename_all(here, edit present, course.during)
      expect here.file(id).latest.seats.map(it => it.name)
        == present.map(called => JudgeName { called })
      here.vote(id, split(), here.file(id).latest.round)
      here.end(id, course.ending)
      ended.push(List.filled_by(3, at => JudgeName {
        called: present[at],
        seated_as: if present[at] != seated[at] { seated[at] } else { none },
      }))

      if course.ending is :withdrawn | :no_quorum { break }
    }

    rename_all(here, edit present, afterward)
    file = here.file(id)
    expect file.latest.seats.map(it => it.name) == ended.last()
    if file.latest.counted is some(counted) {
      expect counted.opinions.map(it => it.judge) == ended.last()
    }

    if file.first is some(vote) {
      expect vote.seats.map(it => it.name) == ended[0]
      expect vote.counted?.opinions.map(it => it.judge) == ended[0]
    }
  })
}

// Cases that an earlier release saved.

test "a case that had closed keeps its names, and one that was open takes the new ones" {
  play(() => {
    here = court_from_before_judgments()
    closed = here.file("closed")
    rename(here.clerk, "Ann Lund")
    rename(here.judges[0], "Bo Åberg")
    expect here.file("closed") == closed
    expect here.file("open").clerk == "Ann Lund"
      and here.file("open").latest.seats[0].name.text() == "Bo Åberg"
  })
}

test "a vote that had ended reads as it did, whatever names are taken later" {
  play(() => {
    here = court_from_before_seated_names()
    for name in ["Di", "Di Roy"] {
      if name != "Di" { rename(here.judges[2], name) }
      tab = here.clerk.open_tab("/cases/disguised")
      expect decision_on(tab)[4] == "Bo would have dismissed the appeal."
      expect not tab.screen().contains("seated as")
    }
  })
}

test "in a case that was under way, a judge is seated under the name that they had at the upgrade" {
  play(() => {
    here = court_from_before_seated_names()
    rename(here.judges[2], "Di Roy")
    here.open_second("divided")
    for id in ["open", "divided"] {
      here.vote(id, [sheet("yy"), sheet("yy"), sheet("yn")], here.file(id).latest.round)
      here.close(id)
      expect decision_on(here.clerk.open_tab("/cases/{id}"))[4]
        == "Di Roy (seated as Di) would have dismissed the appeal."
    }

    tab = here.clerk.open_tab("/cases/divided")
    expect tab.texts(css(".first-vote .seats .name")) == ["Bo", "Cy", "Bo"]
    expect tab.texts(css(".changes p"))[2]
      .starts_with("Di Roy (seated as Di) (Bo in the first vote) ")
  })
}
