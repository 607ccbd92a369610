import server/access_test { Customer }
import server/scenarios { anonymous }
import server/two_worlds
import ./account { signed_in }
import ./main { play }
import ./people { invited }

// This fails if a user can see or change what's another's, or use what's only for staff. It finds
// each export by itself, so keep it when you replace the example. If the app is meant to share
// something, list that here.
test "each route keeps users apart" with scenarios {
  set_time_limit(5m)
  access_test.run(play, set_up_users, [
    :shared("/_calls/reset/*"),
    :shared("/_calls/salon/history"),
    :shared("/_calls/partners/choices"),  // Colleagues know each other's names.
  ])
}

// The test above lets a `:shared` route send anything. This one plays a scene twice, changing only
// a secret, and fails if any route then sends an outsider something different. Copy it for each
// thing that your app hides, such as a private title or a bid.
test "only the owner can tell what a member's email address is" with scenarios {
  set_time_limit(5m)
  two_worlds.run(play, worlds => {
    (owner, (bo, _)) = (signed_in("owner"), invited("bo"))
    _ = worlds.secretly_either(
      owner: owner,
      outsiders: [bo, anonymous()],
      () => owner.post_call(Server.people.invite("Ann", "ann@example.com", :apprentice)),
      () => owner.post_call(Server.people.invite("Ann", "amy@example.com", :apprentice)),
    )
  })
}

// This is called for each of two users, on one server.
fn set_up_users(name: Str) -> Customer {
  ((user, _), (signed_out, _), owner) = (invited(name), invited("old-{name}"), signed_in("owner"))
  expect signed_out.post("/_calls/sign_out", "").status() == 204
  (leaver, leaver_id) = invited("left-{name}", :stylist)
  Customer {
    people: [user],
    staff: [copy owner],
    staff_only: ["/_calls/people/*", "/_calls/salon/* except /_calls/salon/history"],
    refused: [(signed_out, "/_calls/account/me")],
    leavers: [(leaver, owner.new_call(Server.people.set_disabled(leaver_id, true)))],
  }
}
