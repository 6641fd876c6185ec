import tasks
import server/scenarios { kill, start }
import ./account { signed_in }
import ./books
import ./helpers { TestJudge, as_shown, new_book, new_judge, readers_of }
import ./main { play }
import ./panel
import ./piles
import ./overview

with scenarios

// Ann and Bo read Salt and Fen, and Cy and Di read Moth and Ash.
pub data TwoCircles {
  ann: TestJudge,
  bo: TestJudge,
  cy: TestJudge,
  di: TestJudge,
  salt: Text,
  fen: Text,
  moth: Text,
  ash: Text,
}

pub fn two_circles() -> TwoCircles {
  (ann, bo, cy, di) = (new_judge("ann"), new_judge("bo"), new_judge("cy"), new_judge("di"))
  salt = new_book("Salt", pages: 500, read_by: [copy ann, copy bo])
  fen = new_book("Fen", pages: 200, read_by: [copy ann, copy bo])
  moth = new_book("Moth", pages: 480, read_by: [copy cy, copy di])
  ash = new_book("Ash", pages: 220, read_by: [copy cy, copy di])
  TwoCircles { ann, bo, cy, di, salt, fen, moth, ash }
}

// Ann's Salt for Cy's Moth.
pub fn TwoCircles.swap(self) -> Exchange { :swap(@salt, @ann.id, @cy.id, @moth) }

fn TwoCircles.is_unchanged(self) -> Bool {
  readers_of(@salt) == ["ann", "bo"] and readers_of(@moth) == ["cy", "di"]
}

fn TwoCircles.is_swapped(self) -> Bool {
  readers_of(@salt) == ["bo", "cy"] and readers_of(@moth) == ["di", "ann"]
}

test "a swap is made once both judges agree, even across a restart" {
  play(() => {
    it = two_circles()
    expect it.ann.agree(it.swap()) is :waiting and it.ann.agree(it.swap()) is :waiting
    expect it.is_unchanged()
    kill()
    start([])
    expect it.cy.agree(:swap(it.moth, it.cy.id, it.ann.id, it.salt)) is :made
    expect it.is_swapped()
  })
}

test "nobody answers for another judge, and the chair's proposal is no answer" {
  play(() => {
    (it, chair) = (two_circles(), signed_in("chair"))
    chair.send(Server.offers.propose(it.swap()))
    seen = as_shown(chair.send(Server.books.list()), it.swap())
    for outsider in [copy it.bo.client, chair] {
      expect outsider.send(Server.offers.agree(it.swap(), seen)) fails e and e.kind is :forbidden
      expect outsider.send(Server.offers.decline(it.swap())) fails e and e.kind is :forbidden
    }

    expect it.ann.take_back(it.swap()) fails e and e.kind is :forbidden
    expect it.ann.agree(it.swap()) is :waiting and it.is_unchanged()
  })
}

test "a declined exchange stays declined until that judge takes it back" {
  play(() => {
    (it, chair) = (two_circles(), signed_in("chair"))
    _ = it.ann.agree(it.swap())
    it.cy.decline(it.swap())
    expect it.ann.agree(it.swap()) fails e and e.message == "cy has declined that exchange."
    expect chair.send(Server.offers.make_now(it.swap())) fails e and e.message.contains("declined")
    for other in [copy it.ann.client, chair] {
      expect other.send(Server.offers.take_back(it.swap())) fails e and e.kind is :forbidden
    }

    it.cy.take_back(it.swap())
    expect it.cy.agree(it.swap()) is :waiting
  })
}

test "the chair can't assign a free place that its judge has declined, until they reconsider" {
  play(() => {
    (chair, ann, bo, cy) = (signed_in("chair"), new_judge("ann"), new_judge("bo"), new_judge("cy"))
    (salt, fen) = (new_book("Salt", readers: 3, read_by: [ann]), new_book("Fen"))
    bo.decline(:free_place(salt, bo.id))
    expect chair.send(Server.piles.add(salt, bo.id)) fails e
      and e.message == "bo has declined a place on “Salt”."

    // The refusal is about that judge and that book alone.
    chair.send(Server.piles.add(fen, bo.id))
    chair.send(Server.piles.add(salt, cy.id))
    expect readers_of(salt) == ["ann", "cy"]

    if each(true, false) {
      bo.take_back(:free_place(salt, bo.id))
      chair.send(Server.piles.add(salt, bo.id))
    } else {
      bo.take_book(salt)
    }

    expect readers_of(salt) == ["ann", "cy", "bo"]
  })
}

test "if a judge declines a place just as the chair assigns it, only one of them succeeds" {
  play(() => {
    simulate(only: [], () => {
      (chair, ann, bo) = (signed_in("chair"), new_judge("ann"), new_judge("bo"))
      salt = new_book("Salt", read_by: [ann])
      is_accepted = tasks.map_index(2, i => {
        reply = if i == 0 {
          chair.post_call(Server.piles.add(salt, bo.id))
        } else {
          bo.client.post_call(Server.offers.decline(:free_place(salt, bo.id)))
        }

        reply.status() == 200
      })

      expect is_accepted[0] != is_accepted[1] and readers_of(salt).has("bo") == is_accepted[0]
    })
  })
}

test "an offer that's been taken back no longer counts as agreement" {
  play(() => {
    it = two_circles()
    _ = it.ann.agree(it.swap())
    it.ann.take_back(it.swap())
    expect it.cy.agree(it.swap()) is :waiting and it.is_unchanged()
  })
}

test "stepping back ends an offer of that book, and undoing it doesn't revive the offer" {
  play(() => {
    (it, chair) = (two_circles(), signed_in("chair"))
    _ = it.ann.agree(it.swap())
    it.ann.step_back(it.moth)
    expect it.cy.agree(it.swap()) fails e and e.message.contains("no longer applies")
    expect chair.send(Server.offers.propose(it.swap())) fails e
      and e.message.contains("no longer applies")
    expect chair.send(Server.offers.make_now(it.swap())) fails e
      and e.message.contains("no longer applies")
    it.ann.undo_step_back(it.moth)
    expect it.cy.agree(it.swap()) is :waiting and it.is_unchanged()
  })
}

test "an offer lapses if its book is finished, its judge leaves, or the circles are joined" {
  play(() => {
    (it, chair) = (two_circles(), signed_in("chair"))
    _ = it.ann.agree(it.swap())
    match each(0, 1, 2) {
      0 => it.ann.set_finished(it.salt, true)
      1 => chair.send(Server.panel.unseat(it.ann.id))
      else => _ = new_book("Bridge", read_by: [copy it.bo, copy it.di])
    }

    expect it.cy.agree(it.swap()) fails e and e.message.contains("no longer applies")
    expect readers_of(it.moth) == ["cy", "di"]
  })
}

test "an exchange is refused whole if half of it can't be made, or it joins no circles" {
  play(() => {
    (it, chair) = (two_circles(), signed_in("chair"))
    it.di.step_back(it.salt)
    (ann, bo, cy, di) = (it.ann.id, it.bo.id, it.cy.id, it.di.id)
    exchanges: List<Exchange> = [
      :swap(it.moth, di, ann, it.salt),  // The first half alone would join the circles.
      :swap(it.salt, ann, cy, it.fen),
      :swap(it.salt, ann, cy, it.salt),
      :swap(it.salt, ann, bo, it.fen),
      :hand_over(it.salt, ann, ann),
      :hand_over(it.salt, ann, "nobody"),
      :free_place(it.salt, cy),
    ]
    for exchange in exchanges {
      expect chair.send(Server.offers.make_now(exchange)) fails e
        and e.message.contains("no longer applies")
      expect it.is_unchanged()
    }
  })
}

test "two swaps that are accepted at once don't both happen" {
  play(() => {
    simulate(only: [], () => {
      it = two_circles()
      swaps = [it.swap(), Exchange.swap(it.fen, it.bo.id, it.di.id, it.ash)]
      _ = (it.ann.agree(swaps[0]), it.bo.agree(swaps[1]))
      accepters = [copy it.cy.client, copy it.di.client]
      listed = it.cy.client.send(Server.books.list())
      replies = tasks.map_index(2, i => {
        accepters[i].post_call(Server.offers.agree(swaps[i], as_shown(listed, swaps[i])))
      })

      expect replies.count(reply => reply.status() == 200) == 1
      expect it.ann.client.send(Server.overview.show()).is_complete
    })
  })
}

test "the chair can make an exchange without waiting" {
  play(() => {
    it = two_circles()
    signed_in("chair").send(Server.offers.make_now(it.swap()))
    expect it.is_swapped()
  })
}

test "a judge can have 100 offers and refusals standing, and can then still answer others" {
  set_time_limit(2m)
  play(() => {
    it = two_circles()
    (ann, cy) = (it.ann, it.cy)
    anns = List.filled_by(11, i => new_book("Ann {i}", read_by: [copy ann, copy it.bo]))
    cys = List.filled_by(10, i => new_book("Cy {i}", readers: 3, read_by: [copy cy, copy it.di]))
    swaps =
      anns.flat_map(given => cys.map(returned => Exchange.swap(given, ann.id, cy.id, returned)))
    for swap in swaps[..50] { _ = ann.agree(swap) }
    for swap in swaps[50..100] { ann.decline(swap) }

    expect ann.agree(swaps[100]) fails e and e.message.contains("100 offers and refusals")
    expect ann.decline(swaps[100]) fails e and e.kind is :invalid
    ann.take_back(swaps[0])
    expect ann.agree(swaps[100]) is :waiting

    // Nobody else is held up, and she can answer them or take a free place.
    signed_in("chair").send(Server.offers.propose(swaps[101]))
    expect ann.agree(swaps[101]) is :waiting and cy.agree(swaps[102]) is :waiting
    ann.decline(swaps[102])
    expect ann.agree(:free_place(cys[0], ann.id)) is :made
  })
}
