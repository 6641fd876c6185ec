// A judge has to say no just once.
import calls { Seen }
import tasks
import test_tabs { css }
import server/scenarios { kill, start }
import server/store
import ./exchange { Exchange }
import ./exchanges
import ./helpers { new_book, new_judge, readers_of, settle_plan, split_prize, withdraw_book }
import ./main { play }
import ./offers
import ./overview
import ./panel
import ./people
import ./piles
import ./state { Offer, Offers }

with scenarios, test_tabs

test "a refusal outlasts a tick that's cleared, and a restart" {
  play(() => {
    it = split_prize()
    from_ann = it.salt_to_cat(it.ann)
    _ = it.ann.agree(from_ann)
    it.cat.decline(from_ann)
    for is_finished in [true, false] { it.ann.set_finished(it.salt, is_finished) }

    kill()
    start([])
    expect it.cat.refusals() == [copy from_ann]
    expect it.chair.send(Server.offers.make_now(from_ann)) fails e
      and e.message.starts_with("cat has declined")

    it.cat.take_back(from_ann)
    it.chair.send(Server.offers.make_now(from_ann))
    expect it.loads() == [200, 300, 800, 700] and it.chair.send(Server.overview.show()).is_complete
  })
}

test "declining to hand a book over outlasts its taker's step back, and covers just that exchange" {
  play(() => {
    it = split_prize()
    from_ann = it.salt_to_cat(it.ann)
    it.ann.decline(from_ann)
    it.cat.step_back(it.salt)
    expect it.ann.refusals() == [copy from_ann]

    it.cat.undo_step_back(it.salt)
    expect it.chair.send(Server.offers.make_now(from_ann)) fails e
      and e.message == "ann has declined that exchange."
    it.chair.send(Server.offers.make_now(it.salt_to_cat(it.ben)))
    expect it.loads() == [300, 200, 800, 700]
  })
}

test "a judge can find a refusal in a settled plan, and take it back" {
  play(() => {
    it = split_prize()
    it.cat.decline(it.salt_to_cat(it.ann))
    tide_to_dev = Exchange.hand_over(it.tide, it.ann.id, it.dev.id)
    expect it.ann.agree(tide_to_dev) is :waiting and it.dev.agree(tide_to_dev) is :made
    settle_plan()

    tab = it.cat.client.open_tab("/exchanges")
    expect tab.is_visible("Declined by cat") and tab.count(css(".load-change")) == 0
    tab.click("Reconsider")
    expect it.cat.refusals().is_empty() and it.chair.send(Server.overview.show()).is_settled
  })
}

test "a refusal shows loads and links only while its exchange could be made" {
  play(() => {
    it = split_prize()
    it.cat.decline(it.salt_to_cat(it.ann))
    for is_finished in [true, false] {
      it.ann.set_finished(it.salt, is_finished)
      tab = it.cat.client.open_tab("/exchanges")
      card = ".proposal:last-of-type"
      expect tab.texts(css("{card} h3")) == ["ann hands a book to cat"]
      if is_finished {
        expect tab.texts(css("{card} .move p")) == ["Would have gone to cat"]
        expect tab.count(css("{card} .load-change")) == 0
        expect tab.has_text(css(card), "This exchange can't be made now")
      } else {
        expect tab.texts(css("{card} .move p")) == ["Would go to cat, to read with ben"]
        expect tab.texts(css("{card} .load-change"))
          == ["ann: 300 → 200 pages", "cat: 700 → 800 pages"]
      }
    }
  })
}

test "a refusal ends for good when its judge loses their seat, or either book is withdrawn" {
  play(() => {
    it = split_prize()
    it.cat.decline(it.salt_for_moss())
    match each(0, 1, 2, 3) {
      0 => it.chair.send(Server.panel.unseat(it.cat.id))
      1 => it.chair.send(Server.people.set_disabled(it.cat.id, true))
      2 => withdraw_book(it.salt)
      else => withdraw_book(it.moss)
    }

    expect it.chair.send(Server.exchanges.list()).declined.is_empty()
  })
}

test "a refusal is still listed once the other judge's invitation is withdrawn" {
  play(() => {
    it = split_prize()
    it.chair.send(Server.people.invite("eve", "eve@example.com"))
    eve_id = people.id_of(it.chair, "eve")
    it.ann.decline(:hand_over(it.salt, it.ann.id, eve_id))
    it.chair.send(Server.people.withdraw(eve_id))
    tab = it.ann.client.open_tab("/exchanges")
    expect tab.is_visible("ann hands a book to Former judge") and tab.is_visible("Reconsider")
  })
}

test "the screen doesn't blame a refusal when no exchange would help anyway" {
  play(() => {
    (ann, ben) = (new_judge("ann"), new_judge("ben"))
    salt = new_book("Salt", read_by: [copy ann])
    ben.decline(:free_place(salt, ben.id))
    ben.step_back(salt)
    expect ann.client.open_tab("/exchanges").has_text(css(".empty"), "No exchange would join")
  })
}

// ## Declining a book

test "a judge who declines a book gets it from nobody else, but can take it" {
  play(() => {
    it = split_prize()
    _ = it.ben.agree(it.salt_to_cat(it.ben))
    it.cat.decline(it.salt_to_cat(it.ann))
    for viewer in [copy it.chair, copy it.ann.client, copy it.ben.client, copy it.cat.client] {
      found = viewer.send(Server.exchanges.list())
      expect found.offered.is_empty() and not found.suggested.is_empty()
      expect found.suggested.all(card => not card.exchange.adds(it.cat.id, it.salt))
    }

    office = it.chair.open_tab("/books/{it.salt}")
    expect office.texts(css(".panel .status")) == ["Reading", "Reading", "Declined"]
    office.click("Take ann off")
    expect office.has_text(css(".panel li", showing: "cat"), "Declined")
    expect office.is_visible("Assign to dev") and not office.is_visible("Assign to cat")
    expect it.chair.send(Server.piles.add(it.salt, it.cat.id)) fails e
      and e.message == "cat has declined a place on “Salt”."

    cats = it.cat.client.open_tab("/judges/{it.cat.id}")
    expect cats.texts(css(".could-take .book-title")) == ["Salt"]
    cats.click("Take Salt")
    expect readers_of(it.salt) == ["ben", "cat"] and it.cat.refusals().is_empty()
  })
}

test "no exchange that gives a judge a book that they've declined is proposed or made" {
  play(() => {
    it = split_prize()
    it.cat.decline(it.salt_to_cat(it.ann))
    exchange: Exchange = match each(0, 1, 2) {
      0 => it.salt_to_cat(it.ben)
      1 => :swap(it.salt, it.ben.id, it.cat.id, it.moss)
      else => :swap(it.moss, it.cat.id, it.ben.id, it.salt)
    }

    why = "cat has declined a place on “Salt”."
    expect it.ben.agree(exchange) fails e and e.message == why
    expect it.cat.agree(exchange) fails e and e.message == why
    expect it.chair.send(Server.offers.propose(exchange)) fails e and e.message == why
    expect it.chair.send(Server.offers.make_now(exchange)) fails e and e.message == why
  })
}

test "a declined book stays declined when its giver leaves, until it's withdrawn" {
  play(() => {
    it = split_prize()
    it.cat.decline(it.salt_to_cat(it.ann))
    it.chair.send(Server.panel.unseat(it.ann.id))
    expect it.chair.send(Server.piles.add(it.salt, it.cat.id)) fails e
      and e.message.contains("has declined")
    expect it.cat.refusals() == [it.salt_to_cat(it.ann)]

    withdraw_book(it.salt)
    it.chair.send(Server.piles.add(new_book("Salt"), it.cat.id))
    expect readers_of(it.salt) == ["cat"]
  })
}

test "declining a swap covers just that swap, and taking its book doesn't end the refusal" {
  play(() => {
    it = split_prize()
    swap = it.salt_for_moss()
    it.cat.decline(swap)
    it.ben.drop_book(it.salt)
    taker = if each(true, false) { copy it.chair } else { copy it.cat.client }
    taker.send(Server.piles.add(it.salt, it.cat.id))
    expect readers_of(it.salt) == ["ann", "cat"] and it.cat.refusals() == [swap]
  })
}

test "a refusal is blocked while its taker has declined the book too" {
  play(() => {
    it = split_prize()
    it.ann.decline(it.salt_to_cat(it.ann))
    it.cat.decline(it.salt_to_cat(it.ben))
    tab = it.ann.client.open_tab("/exchanges")
    expect tab.has_text(css(".proposal", showing: "Declined by ann"), "can't be made now")
    expect tab.has_text(css(".proposal", showing: "Declined by cat"), "whoever it would come from")
  })
}

test "taking a book ends each of its judge's saved refusals of it, and no others" {
  var saved: Offers = store.Table()
  for (key, exchange, judge) in [
    ("from ann", Exchange.hand_over("salt", "ann", "cat"), "cat"),
    ("from ben", Exchange.hand_over("salt", "ben", "cat"), "cat"),
    ("giver's", Exchange.hand_over("salt", "dev", "cat"), "dev"),
    ("tide", Exchange.free_place("tide", "cat"), "cat"),
  ] {
    saved.put(key, Offer { exchange, proposer_id: judge, declined_by: judge })
  }

  take_back_all(edit saved, ("cat", "salt"))
  expect saved.all().keys() == ["giver's", "tide"]
}

test "if a judge declines a book just as the chair hands it to them, only one of them succeeds" {
  play(() => {
    simulate(only: [], () => {
      it = split_prize()
      is_accepted = tasks.map_index(2, i => {
        reply = if i == 0 {
          it.chair.post_call(Server.offers.make_now(it.salt_to_cat(it.ben)))
        } else {
          it.cat.client.post_call(Server.offers.decline(it.salt_to_cat(it.ann)))
        }

        reply.status() == 200
      })

      expect is_accepted[0] != is_accepted[1] and readers_of(it.salt).has("cat") == is_accepted[0]
    })
  })
}
