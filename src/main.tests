// Scenes run the real main on a simulated network, disk and clock.
import calls { Seen }
import server/scenarios
import server/scenarios { TestClient }
import ./account { joined, signed_in }  // `joined` is for stet eval.
import ./books
import ./exchange { Exchange }
import ./exchanges { Proposal }
import ./helpers { TestJudge }
import ./offers { two_circles }
import ./overview
import ./panel
import ./piles
import ./settling
import ./step_backs

// Starts the server and runs a scene. Put any settings that the server needs here, as in "LIMIT=5".
pub fn play(scene: fn()) {
  settings: [Str] = [
    "ADMIN_EMAIL=chair@example.com",
    "ADMIN_PASSWORD=a-password",
    "SMTP={scenarios.mail_relay_address("smtp")}",
    "MAIL_FROM=app@example.com",
    "SITE_URL=https://app.example",
  ]

  scenarios.run(main, settings: settings, scene)
}

// ## Generated sessions
// Four judges and the chair act at random on four books. The test keeps its own record of who has
// stepped back, and looks at what the server shows after each step.

type Which = Int where 0 <= it <= 3

type Act =
  | take_book
  | drop_book
  | step_back
  | undo
  | finish
  | agree
  | decline
  | make_now
  | unseat
  | seat
  | settle

data Step { act: Act, judge: Which, book: Which }

test "whatever the panel does, no step back is overruled and no split plan is complete" (
  steps: List<Step>,
) with scenarios {
  set_time_limit(2m)
  play(() => {
    (it, chair) = (two_circles(), signed_in("chair"))
    judges = [copy it.ann, copy it.bo, copy it.cy, copy it.di]
    book_ids = [copy it.salt, copy it.fen, copy it.moth, copy it.ash]
    var away = Set<(Text, Text)>()
    for step in steps.first_items(25) {
      (judge, book_id) = (judges[step.judge], book_ids[step.book])
      status = act(step, chair, judge, book_id)
      expect status is 200 | 400 | 403
      if status == 200 and step.act is :step_back { away.add((judge.id, book_id)) }
      if status == 200 and step.act is :undo { away.swap_remove((judge.id, book_id)) }
      check_plan(chair, away)
    }
  })
}

// Returns the reply's status. A step about an exchange uses `book` to choose one from the screen.
fn act(step: Step, chair: TestClient, judge: TestJudge, book_id: Str) -> Int {
  shown = proposals(chair)
  exchange = shown.get(step.book)?.exchange else Exchange.free_place(book_id, judge.id)
  loads = chair.send(Server.overview.show()).judges
  reply = match step.act {
    :take_book => judge.client.post_call(Server.piles.add(book_id, judge.id))
    :drop_book => judge.client.post_call(Server.piles.remove(book_id, judge.id))
    :step_back => judge.client.post_call(Server.step_backs.declare(book_id, ""))
    :undo => judge.client.post_call(Server.step_backs.undo(book_id))
    :finish => judge.client.post_call(Server.piles.set_finished(book_id, true))
    :agree => judge.client.post_call(Server.offers.agree(exchange))
    :decline => judge.client.post_call(Server.offers.decline(exchange))
    :make_now => chair.post_call(Server.offers.make_now(exchange))
    :unseat => chair.post_call(Server.panel.unseat(judge.id))
    :seat => chair.post_call(Server.panel.seat(judge.id))
    :settle => chair.post_call(Server.settling.settle(Seen.of(loads)))
  }

  reply.status()
}

fn proposals(chair: TestClient) -> List<Proposal> {
  found = chair.send(Server.exchanges.list())
  found.offered + found.suggested + found.declined
}

fn check_plan(chair: TestClient, away: Set<(Text, Text)>) {
  (listed, plan) = (chair.send(Server.books.list()), chair.send(Server.overview.show()))
  for book in listed {
    expect book.readers.size <= 2 and book.readers.all(reader => not away.has((reader.id, book.id)))
  }

  for proposal in proposals(chair) {
    expect proposal.moves.all(move => not away.has((move.taker.id, move.book.id)))
  }

  var reached = Set.of(plan.judges.first_items(1).map(judge => copy judge.id))
  for _ in plan.judges {
    for book in listed {
      readers = Set.of(book.readers.map(reader => copy reader.id))
      if reached.has_any(readers) { reached.add_all(readers) }
    }
  }

  is_covered = listed.all(book => book.readers.size == 2)
  expect plan.is_complete == (is_covered and reached.size == plan.judges.size)
  expect plan.is_complete or not plan.is_settled
}
