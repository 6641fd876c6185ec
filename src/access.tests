import server/access_test { Customer }
import server/scenarios { anonymous }
import server/two_worlds
import ./account { joined, signed_in }
import ./main { play }
import ./people { invited }

// This fails if a user can see or change what's another's, or use what's only for the chair. It
// finds each export by itself, so whatever the panel is meant to share has to be listed here.
test "each route keeps users apart" with scenarios {
  set_time_limit(5m)
  access_test.run(play, set_up_users, [
    :shared("/_calls/account/join"),
    :shared("/_calls/reset/*"),
    :shared("/_calls/books/list"),
  ])
}

// The test above lets a `:shared` route send anything. This one plays a scene twice, changing only
// a secret, and fails if any route then sends an outsider something different.
test "only the chair can tell what a member's email address is" with scenarios {
  set_time_limit(5m)
  two_worlds.run(play, worlds => {
    (chair, (bo, _)) = (signed_in("chair"), invited("bo"))
    _ = worlds.secretly_either(
      owner: chair,
      outsiders: [bo, anonymous()],
      () => chair.post_call(Server.people.invite("Ann", "ann@example.com")),
      () => chair.post_call(Server.people.invite("Ann", "amy@example.com")),
    )
  })
}

// What someone may use is listed after `except`, so that a route that's added later is refused too.
const needs_account = """
  /_calls/* except /_calls/account/join /_calls/account/sign_in /_calls/reset/* /_calls/session
  /_calls/sign_out
  """

// This is called for each of two users, on one server.
fn set_up_users(name: Str) -> Customer {
  (user, signed_out, chair) = (joined(name), joined("old-{name}"), signed_in("chair"))
  expect signed_out.post("/_calls/sign_out", "").status() == 204
  (leaver, leaver_id) = invited("left-{name}")
  chair.send(Server.people.set_role(leaver_id, :chair))
  chair.send(Server.people.set_disabled(leaver_id, true))
  Customer {
    people: [user],
    staff: [copy chair],
    staff_only: ["/_calls/people/*", "/_calls/books/add"],
    refused: [(signed_out, needs_account), (leaver, needs_account)],
  }
}
