import tasks
import server/scenarios { kill, start }
import ./account { signed_in }
import ./books
import ./helpers { Prize, as_shown, new_book, new_judge, readers_of, split_prize }
import ./main { play }
import ./panel
import ./piles
import ./overview

with scenarios

fn is_unchanged(it: Prize) -> Bool {
  readers_of(it.salt) == ["ann", "ben"] and readers_of(it.moss) == ["cat", "dev"]
}

fn is_swapped(it: Prize) -> Bool {
  readers_of(it.salt) == ["ben", "cat"] and readers_of(it.moss) == ["dev", "ann"]
}

test "a swap is made once both judges agree, even across a restart" {
  play(() => {
    it = split_prize()
    expect it.ann.agree(it.salt_for_moss()) is :waiting
      and it.ann.agree(it.salt_for_moss()) is :waiting
    expect is_unchanged(it)
    kill()
    start([])
    expect it.cat.agree(:swap(it.moss, it.cat.id, it.ann.id, it.salt)) is :made
    expect is_swapped(it)
  })
}

test "nobody answers for another judge, and the chair's proposal is no answer" {
  play(() => {
    it = split_prize()
    it.chair.send(Server.offers.propose(it.salt_for_moss()))
    seen = as_shown(it.chair.send(Server.books.list()), it.salt_for_moss())
    for outsider in [copy it.ben.client, copy it.chair] {
      expect outsider.send(Server.offers.agree(it.salt_for_moss(), seen)) fails e
        and e.kind is :forbidden
      expect outsider.send(Server.offers.decline(it.salt_for_moss())) fails e
        and e.kind is :forbidden
    }

    expect it.ann.take_back(it.salt_for_moss()) fails e and e.kind is :forbidden
    expect it.ann.agree(it.salt_for_moss()) is :waiting and is_unchanged(it)
  })
}

test "a declined exchange stays declined until that judge takes it back" {
  play(() => {
    it = split_prize()
    _ = it.ann.agree(it.salt_for_moss())
    it.cat.decline(it.salt_for_moss())
    expect it.ann.agree(it.salt_for_moss()) fails e
      and e.message == "cat has declined that exchange."
    expect it.chair.send(Server.offers.make_now(it.salt_for_moss())) fails e
      and e.message.contains("declined")
    for other in [copy it.ann.client, copy it.chair] {
      expect other.send(Server.offers.take_back(it.salt_for_moss())) fails e
        and e.kind is :forbidden
    }

    it.cat.take_back(it.salt_for_moss())
    expect it.cat.agree(it.salt_for_moss()) is :waiting
  })
}

test "the chair can't assign a free place that its judge has declined, until they reconsider" {
  play(() => {
    (chair, ann, ben, cat) =
      (signed_in("chair"), new_judge("ann"), new_judge("ben"), new_judge("cat"))
    (salt, tide) = (new_book("Salt", readers: 3, read_by: [ann]), new_book("Tide"))
    ben.decline(:free_place(salt, ben.id))
    expect chair.send(Server.piles.add(salt, ben.id)) fails e
      and e.message == "ben has declined a place on “Salt”."

    // The refusal is about that judge and that book alone.
    chair.send(Server.piles.add(tide, ben.id))
    chair.send(Server.piles.add(salt, cat.id))
    expect readers_of(salt) == ["ann", "cat"]

    if each(true, false) {
      ben.take_back(:free_place(salt, ben.id))
      chair.send(Server.piles.add(salt, ben.id))
    } else {
      ben.take_book(salt)
    }

    expect readers_of(salt) == ["ann", "cat", "ben"]
  })
}

test "if a judge declines a place just as the chair assigns it, only one of them succeeds" {
  play(() => {
    simulate(only: [], () => {
      (chair, ann, ben) = (signed_in("chair"), new_judge("ann"), new_judge("ben"))
      salt = new_book("Salt", read_by: [ann])
      is_accepted = tasks.map_index(2, i => {
        reply = if i == 0 {
          chair.post_call(Server.piles.add(salt, ben.id))
        } else {
          ben.client.post_call(Server.offers.decline(:free_place(salt, ben.id)))
        }

        reply.status() == 200
      })

      expect is_accepted[0] != is_accepted[1] and readers_of(salt).has("ben") == is_accepted[0]
    })
  })
}

test "an offer that's been taken back no longer counts as agreement" {
  play(() => {
    it = split_prize()
    _ = it.ann.agree(it.salt_for_moss())
    it.ann.take_back(it.salt_for_moss())
    expect it.cat.agree(it.salt_for_moss()) is :waiting and is_unchanged(it)
  })
}

test "stepping back ends an offer of that book, and undoing it doesn't revive the offer" {
  play(() => {
    it = split_prize()
    _ = it.ann.agree(it.salt_for_moss())
    it.ann.step_back(it.moss)
    expect it.cat.agree(it.salt_for_moss()) fails e and e.message.contains("no longer applies")
    expect it.chair.send(Server.offers.propose(it.salt_for_moss())) fails e
      and e.message.contains("no longer applies")
    expect it.chair.send(Server.offers.make_now(it.salt_for_moss())) fails e
      and e.message.contains("no longer applies")
    it.ann.undo_step_back(it.moss)
    expect it.cat.agree(it.salt_for_moss()) is :waiting and is_unchanged(it)
  })
}

test "an offer lapses if its book is finished, its judge leaves, or the circles are joined" {
  play(() => {
    it = split_prize()
    _ = it.ann.agree(it.salt_for_moss())
    match each(0, 1, 2) {
      0 => it.ann.set_finished(it.salt, true)
      1 => it.chair.send(Server.panel.unseat(it.ann.id))
      else => _ = new_book("Bridge", read_by: [copy it.ben, copy it.dev])
    }

    expect it.cat.agree(it.salt_for_moss()) fails e and e.message.contains("no longer applies")
    expect readers_of(it.moss) == ["cat", "dev"]
  })
}

test "an exchange is refused whole if half of it can't be made, or it joins no circles" {
  play(() => {
    it = split_prize()
    it.dev.step_back(it.salt)
    (ann, ben, cat, dev) = (it.ann.id, it.ben.id, it.cat.id, it.dev.id)
    exchanges: List<Exchange> = [
      :swap(it.moss, dev, ann, it.salt),  // The first half alone would join the circles.
      :swap(it.salt, ann, cat, it.tide),
      :swap(it.salt, ann, cat, it.salt),
      :swap(it.salt, ann, ben, it.tide),
      :hand_over(it.salt, ann, ann),
      :hand_over(it.salt, ann, "nobody"),
      :free_place(it.salt, cat),
    ]
    for exchange in exchanges {
      expect it.chair.send(Server.offers.make_now(exchange)) fails e
        and e.message.contains("no longer applies")
      expect is_unchanged(it)
    }
  })
}

test "two swaps that are accepted at once don't both happen" {
  play(() => {
    simulate(only: [], () => {
      it = split_prize()
      swaps = [it.salt_for_moss(), Exchange.swap(it.tide, it.ben.id, it.dev.id, it.fern)]
      _ = (it.ann.agree(swaps[0]), it.ben.agree(swaps[1]))
      accepters = [copy it.cat.client, copy it.dev.client]
      listed = it.cat.client.send(Server.books.list())
      replies = tasks.map_index(2, i => {
        accepters[i].post_call(Server.offers.agree(swaps[i], as_shown(listed, swaps[i])))
      })

      expect replies.count(reply => reply.status() == 200) == 1
      expect it.ann.client.send(Server.overview.show()).is_complete
    })
  })
}

test "the chair can make an exchange without waiting" {
  play(() => {
    it = split_prize()
    it.chair.send(Server.offers.make_now(it.salt_for_moss()))
    expect is_swapped(it)
  })
}

test "a judge can have 100 offers and refusals standing, and can then still answer others" {
  set_time_limit(2m)
  play(() => {
    it = split_prize()
    (ann, cat) = (it.ann, it.cat)
    anns = List.filled_by(11, i => new_book("Ann {i}", read_by: [copy ann, copy it.ben]))
    cats =
      List.filled_by(10, i => new_book("Cat {i}", readers: 3, read_by: [copy cat, copy it.dev]))
    swaps =
      anns.flat_map(given => cats.map(returned => Exchange.swap(given, ann.id, cat.id, returned)))
    for swap in swaps[..50] { _ = ann.agree(swap) }
    for swap in swaps[50..100] { ann.decline(swap) }

    expect ann.agree(swaps[100]) fails e and e.message.contains("100 offers and refusals")
    expect ann.decline(swaps[100]) fails e and e.kind is :invalid
    ann.take_back(swaps[0])
    expect ann.agree(swaps[100]) is :waiting

    // Nobody else is held up, and she can answer them or take a free place.
    signed_in("chair").send(Server.offers.propose(swaps[101]))
    expect ann.agree(swaps[101]) is :waiting and cat.agree(swaps[102]) is :waiting
    ann.decline(swaps[102])
    expect ann.agree(:free_place(cats[0], ann.id)) is :made
  })
}
