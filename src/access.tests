import calls { Edit, Seen }
import server/access_test { Customer }
import server/request_search
import server/scenarios { TestClient, anonymous }
import server/two_worlds
import ../share/setup { Setup }
import ./account
import ./helpers/court { casting, ferry_case, reopening, sheet, try_to_open }
import ./helpers/users { id_of, invited, joined, rename, signed_in }
import ./main { play }
import ./people
import ./drafts
import ./voting
import ./ballots
import ./cases

// This fails if a user can see or change what's another's, or use what's only for staff. It finds
// each export by itself.
test "each route keeps users apart" with scenarios {
  set_time_limit(5m)
  access_test.run(play, set_up_users, [
    :shared("/_calls/account/join"),
    :shared("/_calls/reset/*"),
  ])
}

// The test above lets staff see anything, so here the users to keep apart are clerks.
test "each route keeps clerks apart" with scenarios {
  set_time_limit(5m)
  access_test.run(play, set_up_clerks, [
    :shared("/_calls/account/join"),
    :shared("/_calls/reset/*"),
    :shared("/_calls/people/*"),
    :shared_input("/_calls/drafts/*", "panel"),  // Any clerk may seat any judge.
  ])
}

// This sends generated calls, moves the clock and restarts the server. It fails if a call breaks a
// rule or gets a 500, which would mean that a mutation is missing a refusal.
test "no request breaks a rule" (seed: request_search.Seed) with scenarios {
  set_time_limit(5m)

  // The search can't follow a code in a mail, so account_model.tests generates those calls.
  request_search.run(play, seed, set_up_office, except: ["POST /_calls/reset/set_password"])
}

// The first two tests let a `:shared` route send anything. This one plays a scene twice, changing
// only a secret, and fails if any route then sends an outsider something different.
test "only clerks can tell what a judge's email address is" with scenarios {
  set_time_limit(5m)
  two_worlds.run(play, worlds => {
    (admin, (bo, _)) = (signed_in("admin"), invited("bo"))
    _ = worlds.secretly_either(
      owner: admin,
      outsiders: [bo, anonymous()],
      () => admin.post_call(Server.people.invite("Ann", "ann@example.com", :judge)),
      () => admin.post_call(Server.people.invite("Ann", "amy@example.com", :judge)),
    )
    try_to_open("none", [bo, anonymous()])
  })
}

// List what a lower role may use after `except`, so that a route that's added later is refused too.
const only_for_admins = """
  /_calls/people/* except /_calls/people/list /_calls/people/candidates /_calls/people/invite
  """

// This is called for each of two users, on one server. If the test can't make an export work, it
// prints a line to add here, and a release waits for that.
fn set_up_users(name: Str) -> Customer {
  (user, signed_out, admin) = (joined(name), joined("old-{name}"), signed_in("admin"))
  expect signed_out.post("/_calls/sign_out", "").status() == 204
  ((clerk, _), (leaver, leaver_id)) =
    (invited("clerk-{name}", :clerk), invited("left-{name}", :clerk))
  set_out_cases(clerk, user, leaver, name, [id_of(admin, name), leaver_id])
  Customer {
    people: [user],
    staff: [copy admin, copy clerk],
    staff_only: ["/_calls/people/*", "/_calls/drafts/*", "/_calls/voting/*"],
    refused: [(signed_out, "/_calls/account/my_name"), (clerk, only_for_admins)],
    leavers: [(leaver, admin.new_call(Server.people.set_disabled(leaver_id, true)))],
  }
}

fn set_up_clerks(name: Str) -> Customer {
  (clerk, _) = invited(name, :clerk)

  // Judges don't belong to a clerk, so they don't get the name by which a leak is recognized.
  initial = name.first_bytes(1)
  ((judge, judge_id), (other, other_id)) = (invited("x{initial}"), invited("y{initial}"))
  set_out_cases(clerk, judge, other, name, [judge_id, other_id])
  Customer { people: [clerk, judge, other] }
}

// An admin may change anyone's account, so only the search has one among its people.
fn set_up_office(name: Str) -> Customer {
  (customer, (admin, _)) = (set_up_clerks(name), invited("admin-{name}", :admin))
  guest = "guest-{name}"
  admin.send(Server.people.invite(guest, "{guest}@example.com", :judge))
  admin.send(Server.people.withdraw(id_of(admin, guest)))
  admin.send(Server.people.invite(guest, "{guest}@example.com", :judge))
  guest_id = id_of(admin, guest)
  admin.send(Server.people.set_role(guest_id, :clerk))
  admin.send(Server.people.set_disabled(guest_id, true))
  admin.send(Server.people.set_disabled(guest_id, false))
  Customer { people: customer.people + [admin] }
}

// Leaves the clerk with a draft, a case whose first vote has closed and whose second is open, and
// open ones with and without a quorum, by way of most of the mutations.
fn set_out_cases(
  clerk: TestClient,
  judge: TestClient,
  other: TestClient,
  name: Str,
  panel: List<Text>,
) {
  (setup, vote) = (Setup { ..ferry_case(panel), title: "{name} v. Tern" }, sheet("yy", 5, name))
  draft_id = clerk.send(Server.drafts.create(setup))
  _ = clerk.send(Server.drafts.update(draft_id, Edit.of(setup, Setup { ..setup, needs: :any_of })))
  clerk.send(Server.drafts.delete(clerk.send(Server.drafts.create(setup)), Seen.of(setup)))
  for (is_closed, has_quorum) in [(true, true), (false, false), (false, true)] {
    (id, closes_at) = (clerk.send(Server.drafts.create(setup)), Clock.now() + 24h)
    clerk.send(Server.drafts.open(id, Seen.of(setup), closes_at))
    _ = clerk.send(Server.voting.move_closing(id, Edit.of(closes_at, closes_at + 24h)))
    judge.send(
      Server.ballots.take_back(id, Seen.of(judge.send(casting(id, sheet("nn", none, name)))))
    )
    _ = judge.send(casting(id, vote))
    _ = other.send(casting(id, sheet("ny")))
    if not has_quorum {
      judge.send(Server.ballots.step_aside(id, is_warned: true))
      other.send(Server.ballots.step_aside(id))
    }

    if is_closed {
      clerk.send(Server.voting.close(id, Seen.of(clerk.send(Server.cases.file(id)).latest.seats)))
      clerk.send(reopening(id))
      _ = judge.send(casting(id, vote, 2))
      rename(judge, "{judge.send(Server.account.my_name())} Jr")
    }
  }
}
