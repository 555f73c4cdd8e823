import server/access_test { Customer }
import server/scenarios { anonymous }
import server/two_worlds
import ../share/setup { Setup }
import ./account { joined, signed_in }
import ./court { ferry_case }
import ./main { play }
import ./people { invited }
import ./drafts

// This fails if a user can see or change what's another's, or use what's only for staff. It finds
// each export by itself.
test "each route keeps users apart" with scenarios {
  set_time_limit(5m)
  access_test.run(play, set_up_users, [
    :shared("/_calls/account/join"),
    :shared("/_calls/reset/*"),
  ])
}

// The test above lets staff see anything, so here the users to keep apart are clerks.
test "each route keeps clerks apart" with scenarios {
  set_time_limit(5m)
  access_test.run(play, set_up_clerks, [
    :shared("/_calls/account/join"),
    :shared("/_calls/reset/*"),
    :shared("/_calls/people/*"),
  ])
}

// The tests above let a `:shared` route send anything. This one plays a scene twice, changing only
// a secret, and fails if any route then sends an outsider something different.
test "only clerks can tell what a judge's email address is" with scenarios {
  set_time_limit(5m)
  two_worlds.run(play, worlds => {
    (admin, (bo, _)) = (signed_in("admin"), invited("bo"))
    _ = worlds.secretly_either(
      owner: admin,
      outsiders: [bo, anonymous()],
      () => admin.post_call(Server.people.invite("Ann", "ann@example.com", :judge)),
      () => admin.post_call(Server.people.invite("Ann", "amy@example.com", :judge)),
    )
  })
}

// List what a lower role may use after `except`, so that a route that's added later is refused too.
const only_for_admins = "/_calls/people/* except /_calls/people/list /_calls/people/invite"

// This is called for each of two users, on one server. If the test can't make an export work, it
// prints a line to add here, and a release waits for that.
fn set_up_users(name: Str) -> Customer {
  (user, signed_out, admin) = (joined(name), joined("old-{name}"), signed_in("admin"))
  expect signed_out.post("/_calls/sign_out", "").status() == 204
  ((clerk, _), (leaver, leaver_id)) =
    (invited("clerk-{name}", :clerk), invited("left-{name}", :clerk))
  _ = clerk.send(Server.drafts.create(Setup { ..ferry_case([]), title: "{name} v. Tern" }))
  _ = leaver.send(Server.drafts.create(ferry_case([])))
  Customer {
    people: [user],
    staff: [copy admin, copy clerk],
    staff_only: ["/_calls/people/*", "/_calls/drafts/*"],
    refused: [(signed_out, "/_calls/account/my_name"), (clerk, only_for_admins)],
    leavers: [(leaver, admin.new_call(Server.people.set_disabled(leaver_id, true)))],
  }
}

fn set_up_clerks(name: Str) -> Customer {
  (clerk, _) = invited(name, :clerk)
  _ = clerk.send(Server.drafts.create(Setup { ..ferry_case([]), title: "{name} v. Tern" }))
  Customer { people: [clerk] }
}
