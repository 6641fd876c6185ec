import server/access_test { Customer }
import server/scenarios { anonymous }
import server/two_worlds
import ./account { joined, signed_in }
import ./helpers { new_book, new_judge }
import ./main { play }
import ./people { invited }
import ./panel
import ./step_backs
import ./piles
import ./entries
import ./books

// The panel shares the plan, so this tests the roles. It finds each export by itself, and fails if
// one lets in someone who is `refused` below.
test "each route refuses those who may not use it" with scenarios {
  set_time_limit(5m)
  access_test.run(play, set_up_users, [:shared("/*")])
}

// The test above lets a `:shared` route send anything. This one plays a scene twice, changing only
// a secret, and fails if any route then sends an outsider something different.
test "only the chair can tell what a member's email address is" with scenarios {
  set_time_limit(5m)
  two_worlds.run(play, worlds => {
    (chair, bo) = (signed_in("chair"), new_judge("bo"))
    salt = new_book("Salt", read_by: [copy bo])
    _ = worlds.secretly_either(
      owner: chair,
      outsiders: [copy bo.client, anonymous()],
      () => chair.post_call(Server.people.invite("Ann", "ann@example.com")),
      () => chair.post_call(Server.people.invite("Ann", "amy@example.com")),
    )

    bo.client.send(Server.piles.set_finished(salt, true))
  })
}

test "another judge can't tell why someone stepped back" with scenarios {
  set_time_limit(5m)
  two_worlds.run(play, worlds => {
    (ann, bo, salt) = (new_judge("ann"), new_judge("bo"), new_book("Salt"))
    outsiders = [copy bo.client, joined("eve"), anonymous()]
    bo.take_book(salt)
    _ = worlds.secretly_either(
      owner: ann.client,
      outsiders: outsiders,
      () => ann.client.post_call(Server.step_backs.declare(salt, "I edited it.")),
      () => ann.client.post_call(Server.step_backs.declare(salt, "The author is my sister.")),
    )

    for outsider in outsiders {
      _ = outsider.post_call(Server.piles.set_finished(salt, true))
    }
  })
}

// What someone may use is listed after `except`, so that a route that's added later is refused too.
const needs_account = """
  /_calls/* except /_calls/account/join /_calls/account/sign_in /_calls/reset/* /_calls/session
  /_calls/sign_out
  """

const needs_seat =
  "/_calls/* except /_calls/account/* /_calls/reset/* /_calls/session /_calls/sign_out"

const needs_chair = "/_calls/people/* /_calls/panel/* /_calls/entries/*"

// This is called for each of two names, on one server.
fn set_up_users(name: Str) -> Customer {
  (chair, (judge, judge_id)) = (signed_in("chair"), invited(name))
  (newcomer, signed_out) = (joined("new-{name}"), joined("old-{name}"))
  expect signed_out.post("/_calls/sign_out", "").status() == 204

  (former_judge, former_id) = invited("former-{name}")
  chair.send(Server.panel.unseat(former_id))

  (leaver, leaver_id) = invited("left-{name}")
  chair.send(Server.people.set_role(leaver_id, :chair))
  chair.send(Server.people.set_disabled(leaver_id, true))

  book_id = new_book(name)
  chair.send(Server.piles.add(book_id, judge_id))
  chair.send(Server.piles.remove(book_id, judge_id))
  judge.send(Server.piles.add(book_id, judge_id))
  judge.send(Server.piles.set_finished(book_id, true))

  chair.send(
    Server.entries.withdraw(
      calls.Seen.of(chair.send(Server.books.one(new_book("old-{name}"))).book)
    )
  )

  Customer {
    people: [copy judge],
    staff: [chair],
    refused: [
      (signed_out, needs_account),
      (leaver, needs_account),
      (newcomer, needs_seat),
      (former_judge, needs_seat),
      (judge, needs_chair),
    ],
  }
}
