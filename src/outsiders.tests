import calls { Seen }
import server/scenarios { TestClient, anonymous }
import server/two_worlds
import ./helpers/court { casting, court, ferry_case, sheet, try_to_open }
import ./helpers/users { id_of, invited, signed_in }
import ./main { play }
import ./people
import ./ballots

with scenarios

// These play a scene twice, and fail if any export then sends an outsider something different. So
// they also cover the exports that the proofs don't list, and any that are added later.

test "nobody but its clerk can tell that a draft exists, not even its judges" {
  set_time_limit(5m)
  two_worlds.run(play, worlds => {
    here = court(["Bo", "Cy"])
    outsiders = [copy here.judges[0], invited("Ed", :clerk).0, signed_in("admin"), anonymous()]
    created = worlds.secretly(
      owner: here.clerk,
      outsiders: outsiders,
      () => here.clerk.post_call(Server.drafts.create(ferry_case(here.judge_ids))),
    )
    try_to_take_part(created.text_at(""), outsiders)
  })
}

test "someone with no part in a case can't tell that it has closed, or on what votes" {
  set_time_limit(5m)
  two_worlds.run(play, worlds => {
    here = court(["Bo", "Cy"])
    outsiders = [invited("Di").0, invited("Ed", :clerk).0, signed_in("admin"), anonymous()]
    id = here.open()
    here.vote(id, [sheet("yy", 900, "A plain breach."), sheet("yy", 400)])
    closing = here.closing(id)
    _ = worlds.secretly(
      owner: here.clerk,
      outsiders: outsiders,
      () => here.clerk.post_call(closing),
    )
    try_to_take_part(id, outsiders)
  })
}

test "an admin who locks a judge out can't tell that they sit on a case" {
  set_time_limit(5m)
  two_worlds.run(play, worlds => {
    var here = court(["Bo"])
    admin = signed_in("admin")
    admin.send(Server.people.invite("Quinn", "quinn@example.com", :judge))
    here.judge_ids.push(id_of(admin, "Quinn"))
    id = here.draft()
    opening = Server.drafts.open(id, Seen.of(ferry_case(here.judge_ids)), Clock.now() + 24h)
    _ = worlds.secretly(owner: here.clerk, outsiders: [admin], () => here.clerk.post_call(opening))
    admin.send(Server.people.set_disabled(here.judge_ids[0], true))
    admin.send(Server.people.withdraw(here.judge_ids[1]))
    try_to_take_part(id, [admin])
  })
}

// two_worlds can't make up these calls by itself.
fn try_to_take_part(id: Str, outsiders: [TestClient]) {
  try_to_open(id, outsiders)
  for outsider in outsiders {
    expect outsider.send(casting(id, sheet("yy"))) fails _
    expect outsider.send(Server.ballots.take_back(id, Seen.of(sheet("--")))) fails _
  }
}
