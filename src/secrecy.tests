import calls { Edit, Seen }
import server/scenarios { anonymous, wait }
import server/two_worlds
import ../share/setup { Needs }
import ../share/vote { Round }
import ./ballots { Sheet }
import ./helpers/court { Court, casting, court, sheet, split, try_to_open }
import ./helpers/users { signed_in }
import ./main { play }
import ./voting

with scenarios

// This plays the scene twice, with different votes from Bo. Then everyone else makes every call,
// and it fails if any of their replies differ. The clerk's closing is meant to tell.
test "nobody can tell how Bo has voted, not even the clerk or an admin" {
  set_time_limit(5m)

  // Two votes may differ in everything, in their reasons alone, or only in the amount and the note.
  (needs, first, second) = each(
    (Needs.all_of, sheet("yy", 900, "A plain breach."), sheet("nn")),
    (Needs.any_of, sheet("yn", 100), sheet("ny", 100)),
    (Needs.any_of, sheet("yy", 100), sheet("yy", none, "Nothing was lost.")),
  )

  two_worlds.run(play, except: ["POST /_calls/voting/close"], worlds => {
    here = court()
    here.open_second(here.divided())  // so that two_worlds learns this call
    vote_in_secret(edit worlds, here, here.open(needs), 1, first, second)
  })
}

test "nor can they tell in a second vote, or what he has named in the alternative" {
  set_time_limit(5m)
  two_worlds.run(play, except: ["POST /_calls/voting/close"], worlds => {
    here = court()
    id = here.open(:all_of, :by_question)
    here.vote(id, split())
    here.close(id)
    here.open_second(id)
    vote_in_secret(edit worlds, here, id, 2, split()[0], sheet("nn", 500, "On reflection."))
  })
}

fn vote_in_secret(
  edit worlds: two_worlds.Worlds,
  here: Court,
  id: Str,
  round: Round,
  first: Sheet,
  second: Sheet,
) {
  bo = copy here.judges[0]
  outsiders = [copy here.clerk, copy here.judges[1], signed_in("admin"), anonymous()]
  _ = worlds.secretly_either(
    owner: bo,
    outsiders: outsiders,
    () => bo.post_call(casting(id, first, round)),
    () => bo.post_call(casting(id, second, round)),
  )

  _ = here.judges[1].send(casting(id, sheet("yy", 100), round))

  // two_worlds can't make up these calls by itself.
  closes_at = here.closing_time(id)
  try_to_open(id, outsiders)
  for outsider in outsiders {
    _ = outsider.post_call(
      Server.voting.move_closing(id, Edit.of(closes_at, closes_at + 1h), round: round)
    )
    _ = outsider.post_call(Server.ballots.take_back(id, Seen.of(sheet("yy", 100)), round: round))
  }
}

test "withdrawing a case unseals nothing, even once its closing time has gone by" {
  play(() => {
    here = court()
    id = here.open()
    here.vote(id, List.filled(3, sheet("yy", 900)))
    here.clerk.send(Server.voting.withdraw(id))
    wait(25h)
    for person in [copy here.clerk, copy here.judges[0]] {
      expect person.send(Server.cases.file(id)).latest.counted is none
      expect person.send(Server.docket.list())[0].status is :withdrawn
    }
  })
}
