import server/access_test { Customer }
import server/scenarios { TestClient, anonymous }
import server/two_worlds
import ./account { joined, signed_in }
import ./exchange { Exchange }
import ./helpers { TestJudge, as_shown, new_book, new_judge, split_prize, withdraw_book }
import ./main { play }
import ./people { invited }
import ./panel
import ./step_backs
import ./piles
import ./entries
import ./books
import ./merges
import ./offers
import ./settling
import ./overview

// The panel shares the plan, so this tests the roles. It finds each export by itself, and fails if
// one lets in someone who is `refused` below.
test "each route refuses those who may not use it" with scenarios {
  set_time_limit(5m)
  access_test.run(play, set_up_users, [:shared("/*")])
}

// The test above can't pair every kind of exchange with its books, and says so in a note.
test "only its judges can agree to an exchange, of any kind" with scenarios {
  play(() => {
    it = split_prize()
    it.chair.send(Server.piles.remove(it.salt, it.ben.id))
    it.chair.send(Server.panel.unseat(it.dev.id))
    listed = it.chair.send(Server.books.list())
    for taker in [copy it.cat.id, copy it.dev.id] {
      exchanges: List<Exchange> = [
        :free_place(it.salt, taker),
        :hand_over(it.tide, it.ann.id, taker),
        :swap(it.tide, it.ann.id, taker, it.moss),
      ]
      for exchange in exchanges {
        call = Server.offers.agree(exchange, as_shown(listed, exchange))
        expect anonymous().post_call(call).status() == 401
        for outsider in [copy it.ben.client, copy it.dev.client, copy it.chair] {
          expect outsider.post_call(call).status() == 403
        }
      }
    }
  })
}

// The first test lets a `:shared` route send anything. This one plays a scene twice, changing only
// a secret, and fails if any route then sends an outsider something different.
test "only the chair can tell what a member's email address is" with scenarios {
  set_time_limit(5m)
  two_worlds.run(play, worlds => {
    (chair, bo) = (signed_in("chair"), new_judge("bo"))
    salt = new_book("Salt", read_by: [copy bo])
    _ = worlds.secretly_either(
      owner: chair,
      outsiders: [copy bo.client, anonymous()],
      () => chair.post_call(Server.people.invite("Ann", "ann@example.com")),
      () => chair.post_call(Server.people.invite("Ann", "amy@example.com")),
    )

    bo.set_finished(salt, true)
    _ = bo.client.post_call(Server.entries.add_list("Fen, A. Writer, 100", 1))
    _ = bo.client.post_call(
      Server.settling.settle(calls.Seen.of(bo.client.send(Server.overview.show()).judges))
    )
  })
}

test "another judge can't tell why someone stepped back" with scenarios {
  set_time_limit(5m)
  two_worlds.run(play, worlds => {
    (ann, bo, salt) = (new_judge("ann"), new_judge("bo"), new_book("Salt"))
    outsiders = [copy bo.client, joined("eve"), anonymous()]
    bo.take_book(salt)
    _ = worlds.secretly_either(
      owner: ann.client,
      outsiders: outsiders,
      () => ann.client.post_call(Server.step_backs.declare(salt, "I edited it.")),
      () => ann.client.post_call(Server.step_backs.declare(salt, "The author is my sister.")),
    )

    exchange = Exchange.free_place(salt, new_judge("cy").id)
    signed_in("chair").send(Server.offers.propose(exchange))
    for outsider in outsiders {
      _ = outsider.post_call(Server.piles.set_finished(salt, true))
      _ = outsider.post_call(Server.offers.take_back(exchange))
    }
  })
}

// What someone may use is listed after `except`, so that a route that's added later is refused too.
const needs_account = """
  /_calls/* except /_calls/account/join /_calls/account/sign_in /_calls/reset/* /_calls/session
  /_calls/sign_out
  """

const needs_seat =
  "/_calls/* except /_calls/account/* /_calls/reset/* /_calls/session /_calls/sign_out"

const needs_chair = """
  /_calls/people/* /_calls/panel/* /_calls/entries/* /_calls/offers/propose /_calls/offers/make_now
  /_calls/settling/* /_calls/drafts/* /_calls/merges/*
  """

// This is called for each of two names, on one server.
fn set_up_users(name: Str) -> Customer {
  (chair, (judge, judge_id)) = (signed_in("chair"), invited(name))
  (newcomer, signed_out) = (joined("new-{name}"), joined("old-{name}"))
  expect signed_out.post("/_calls/sign_out", "").status() == 204

  (former_judge, former_id) = invited("former-{name}")
  chair.send(Server.panel.unseat(former_id))

  (leaver, leaver_id) = invited("left-{name}")
  chair.send(Server.people.set_role(leaver_id, :chair))
  chair.send(Server.people.set_disabled(leaver_id, true))

  use_the_plan(name, chair, TestJudge { client: judge, id: judge_id })
  Customer {
    people: [copy judge],
    staff: [chair],
    refused: [
      (signed_out, needs_account),
      (leaver, needs_account),
      (newcomer, needs_seat),
      (former_judge, needs_seat),
      (judge, needs_chair),
    ],
  }
}

// The test can't make up these calls by itself, so it's shown one of each that works.
fn use_the_plan(name: Str, chair: TestClient, judge: TestJudge) {
  _ = chair.send(Server.entries.add_list("listed-{name}, A. Writer, 100", 1))
  withdraw_book(new_book("old-{name}"))

  own = new_book("own-{name}", readers: 1, read_by: [copy judge])
  judge.set_finished(own, true)
  judge.set_finished(own, false)
  twice = chair.send(Server.merges.preview(new_book("twice-{name}"), own))
  chair.send(Server.merges.merge(calls.Seen.of(twice.pair)))

  (one, two) = (new_judge("one-{name}"), new_judge("two-{name}"))
  shared = new_book(name, readers: 3, read_by: [copy one, copy two])
  _ = new_book("spare-{name}", read_by: [copy one, two])
  exchanges: List<Exchange> = [
    :free_place(shared, judge.id),
    :hand_over(shared, one.id, judge.id),
    :swap(shared, one.id, judge.id, own),
  ]
  for exchange in exchanges {
    judge.decline(exchange)
    judge.take_back(exchange)
    chair.send(Server.offers.propose(exchange))
    if exchange is not :free_place(_, _) { _ = judge.agree(exchange) }
  }

  for exchange in exchanges {
    chair.send(Server.offers.make_now(exchange))
    judge.drop_book(shared)
    one.take_book(shared)
  }

  _ = judge.agree(exchanges[0])
  judge.drop_book(shared)
  judge.take_book(new_book("new-{name}"))
}
