// A judge whose name changes after a case opens is given under both, once a vote has ended.
import test_tabs { BrowserTab, css }
import server/scenarios { becomes_true, kill, start }
import ../share/names { JudgeName }
import ./helpers/court { Court, Ending, court, sheet, split, usual_votes }
import ./helpers/screens { decision_on }
import ./helpers/users { rename, signed_in }
import ./main { play }
import ./ballots
import ./people

with scenarios, test_tabs

// The judges' names in the table of every vote, and then on the panel.
fn names_in(tab: BrowserTab, part: Str) -> (List<Text>, List<Text>) {
  (
    tab.texts(css("{part} .vote-grid th:not(:first-child, :last-child)")),
    tab.texts(css("{part} .seats .name")),
  )
}

test "a judge who takes a colleague's name for the closing is given under both, wherever she's named" {
  set_time_limit(2m)
  is_on_time = each(false, true)
  play(() => {
    here = court()
    id = here.open()
    here.vote(id, [sheet("yy", 900), sheet("yy", 500), sheet("yn", none, "Fog excused it.")])
    rename(here.judges[2], "Bo")
    if is_on_time { here.wait_out(id) } else { here.close(id) }
    rename(here.judges[2], "Di")
    names: List<Text> = ["Bo", "Cy", "Bo (seated as Di)"]
    for _ in 1..=2 {
      tab = here.clerk.open_tab("/cases/{id}")
      expect decision_on(tab)[4..]
        == ["Bo (seated as Di) would have dismissed the appeal.", "The award is $500."]
      expect names_in(tab, "main") == (names, names) and tab.texts(css(".bars .judge")) == names
      expect tab.texts(css(".holding")) == [
        "Yes by 3 of 3: Bo, Cy, and Bo (seated as Di)",
        "Yes by 2 of 3: Bo and Cy",
        "Bo and Cy",
        "Bo (seated as Di)",
      ]
      expect tab.texts(css(".note strong")) == ["Bo (seated as Di)"]
      tab.close()
      kill()
      start([])
    }
  })
}

test "one who has changed back by the closing has just her own name" {
  play(() => {
    here = court()
    id = here.open()
    here.vote(id, usual_votes())
    for name in ["Bo", "Di"] { rename(here.judges[2], name) }
    here.close(id)
    tab = here.clerk.open_tab("/cases/{id}")
    expect decision_on(tab)[4] == "Di would have dismissed the appeal."
    expect not tab.screen().contains("seated as")
  })
}

test "a name that's taken between the votes is given with the first, once the second has ended" {
  play(() => {
    here = court()
    id = here.divided()
    rename(here.judges[2], "Di Roy")
    here.open_second(id)
    tab = here.clerk.open_tab("/cases/{id}")
    expect tab.texts(css(".second-vote .seats .name")) == ["Bo", "Cy", "Di Roy"]
    expect tab.is_visible("Awaiting Bo, Cy, and Di Roy.")

    here.vote(id, [sheet("yy", 900), sheet("yy", 500), sheet("ny")], 2)
    here.close(id)
    expect becomes_true(5s, () => tab.is_visible("What changed between the votes"))
    expect decision_on(tab)[4..]
      == ["Di Roy (seated as Di) would have dismissed the appeal.", "The award is $500."]
    first: List<Text> = ["Bo", "Cy", "Di"]
    second: List<Text> = ["Bo", "Cy", "Di Roy (seated as Di)"]
    expect names_in(tab, ".first-vote") == (first, first)
    expect names_in(tab, ".second-vote") == (second, second)
  })
}

test "each case seats a judge under the name that she had as it opened" {
  play(() => {
    here = court()
    earlier = here.open()
    rename(here.judges[2], "Di Roy")
    later = here.open()
    rename(here.judges[2], "Di Lund")
    for (id, seated) in [(earlier, "Di"), (later, "Di Roy")] {
      here.vote(id, usual_votes())
      here.close(id)
      expect decision_on(here.clerk.open_tab("/cases/{id}"))[4..]
        == ["Di Lund (seated as {seated}) would have dismissed the appeal.", "The award is $500."]
    }
  })
}

test "a lockout comes after both of a judge's names, and isn't in the judgment" {
  play(() => {
    here = court()
    id = here.open()
    here.vote(id, usual_votes())
    rename(here.judges[2], "Di Roy")
    signed_in("admin").send(Server.people.set_disabled(here.judge_ids[2], true))
    here.close(id)
    tab = here.clerk.open_tab("/cases/{id}")
    expect tab.texts(css(".by-judge .holding"))
      == ["Bo and Cy", "Di Roy (seated as Di) (locked out during the voting)"]
    expect decision_on(tab)[4] == "Di Roy (seated as Di) would have dismissed the appeal."
  })
}

test "a judge who steps aside and then changes her name is on the panel under both" {
  play(() => {
    here = court()
    id = here.open()
    here.judges[2].send(Server.ballots.step_aside(id))
    rename(here.judges[2], "Di Roy")
    here.vote(id, usual_votes()[..2])
    here.close(id)
    tab = here.clerk.open_tab("/cases/{id}")
    expect tab.texts(css(".seats :is(.name, .standing)"))
      == ["Bo", "Cy", "Di Roy (seated as Di)", "Stepped aside"]
    expect tab.is_visible("2 sitting, so a majority is 2.")
    expect decision_on(tab)[4..]
      == ["No judge would have dismissed the appeal.", "The award is $500."]
  })
}

test "the list of what changed gives each of a judge's earlier names once" {
  play(() => {
    here = court(["Bo", "Cy", "Di", "Ed"])
    id = here.open()
    for at, name in ["Bo", "Cy 1", "Di 1", "Ed 1"] { rename(here.judges[at], name) }
    here.wait_out(id)
    for at, name in ["Bo 2", "Cy 1", "Di", "Ed 2"] { rename(here.judges[at], name) }
    here.open_second(id)
    here.vote(id, List.filled(4, sheet("yy")), 2)
    here.close(id)
    expect here.clerk.open_tab("/cases/{id}").texts(css(".changes p"))[..4] == [
      "Bo 2 (seated as Bo) voted only the second time.",
      "Cy 1 (seated as Cy) voted only the second time.",
      "Di (Di 1 in the first vote) voted only the second time.",
      "Ed 2 (seated as Ed) (Ed 1 in the first vote) voted only the second time.",
    ]
  })
}

// Either of the first two judges takes one of three names, so they often share one or change back.
type Name = bo | cy | rex
type Renames = List<(Bool, Name)> where it.size <= 3

// The changes of name before a vote opens and while it's open, and how it ends.
data Course { before: Renames, during: Renames, ending: Ending }

fn rename_all(here: Court, edit present: List<Text>, renames: Renames) {
  for (is_second, name) in renames {
    at = if is_second { 1 } else { 0 }
    rename(here.judges[at], name.name)
    present[at] = name.name
  }
}

test "whenever names change, and however a vote ends, it says who was seated" (
  first: Course,
  second: Course,
  afterward: Renames,
) {
  set_time_limit(3m)
  play(() => {
    here = court(["bo", "cy", "di"])
    id = here.draft()
    var present: List<Text> = ["bo", "cy", "di"], seated = List<Text>()
    var ended = List<List<JudgeName>>()
    for course in [first, second] {
      rename_all(here, edit present, course.before)
      if ended.is_empty() {
        seated = present
        here.open_draft(id)
      } else {
        here.open_second(id)
      }

      rename_all(here, edit present, course.during)
      expect here.file(id).latest.seats.map(it => it.name)
        == present.map(called => JudgeName { called })
      here.vote(id, split(), here.file(id).latest.round)
      here.end(id, course.ending)
      ended.push(List.filled_by(3, at => JudgeName {
        called: present[at],
        seated_as: if present[at] != seated[at] { seated[at] } else { none },
      }))

      if course.ending is :withdrawn | :no_quorum { break }
    }

    rename_all(here, edit present, afterward)
    file = here.file(id)
    expect file.latest.seats.map(it => it.name) == ended.last()
    if file.latest.counted is some(counted) {
      expect counted.opinions.map(it => it.judge) == ended.last()
    }

    if file.first is some(vote) {
      expect vote.seats.map(it => it.name) == ended[0]
      expect vote.counted?.opinions.map(it => it.judge) == ended[0]
    }
  })
}
