import calls { Seen }
import tasks
import test_tabs { css }
import server/scenarios { kill, start }
import ./exchange { Exchange }
import ./exchanges
import ./helpers { edit_book, new_book, new_judge, split_prize }
import ./main { play }
import ./offers
import ./overview
import ./panel
import ./piles
import ./settling

with scenarios, test_tabs

test "a judge sets, changes and clears their limit on their own pile" {
  play(() => {
    it = split_prize()
    tab = it.ann.client.open_tab("/judges/{it.ann.id}")
    expect tab.count(css(".pile-limit")) == 0
    tab.click("Set a limit")
    tab.type("Most pages", "1,000,000")
    tab.click("Save")
    expect tab.texts(css(".pile-limit dd")) == ["1,000,000", "Room for 999,700 pages"]

    tab.click("Change your limit")
    tab.type("Most pages", "1")
    tab.click("Save")
    expect it.loads() == [300, 300, 700, 700]
    for viewer in [copy it.chair, copy it.ben.client] {
      other = viewer.open_tab("/judges/{it.ann.id}")
      expect other.texts(css(".pile-limit dd")) == ["1", "299 pages over"]
      expect other.count(css("main header button")) == 0
    }

    tab.click("Change your limit")
    if each(true, false) {
      tab.click("Clear it")
    } else {
      tab.type("Most pages", "")
      tab.click("Save")
    }

    expect it.ann.limit() is none and tab.is_visible("Set a limit")
  })
}

test "a limit is its judge's alone, and outlasts a correction, a lost seat and a restart" {
  play(() => {
    it = split_prize()
    tab = it.ann.client.open_tab("/judges/{it.ann.id}")
    tab.click("Set a limit")
    for typed in ["0", "1000001"] {
      tab.type("Most pages", typed)
      tab.click("Save")
      expect tab.is_visible("Enter a limit from 1 to 1,000,000 pages.") and it.ann.limit() is none
    }

    tab.type("Most pages", "300")
    tab.click("Save")
    expect it.chair.post_call(Server.limits.set(Edit.of(300, 900))).status() == 403
    it.ben.set_limit(900)
    expect it.ann.limit() == 300

    edit_book(it.salt, pages: 150)
    tab.reload()
    expect tab.texts(css(".on-pile .book-title")) == ["Salt", "Tide"]
    expect tab.texts(css(".pile-limit dd")) == ["300", "50 pages over"]

    it.chair.send(Server.panel.unseat(it.ann.id))
    it.chair.send(Server.panel.seat(it.ann.id))
    kill()
    start([])
    expect it.ann.limit() == 300
  })
}

test "a limit that's sent from an old screen doesn't undo a newer one" {
  play(() => {
    it = split_prize()
    it.ann.set_limit(300)
    expect it.ann.client.send(Server.limits.set(Edit.of(none, 900))) fails e
      and e.code == "changed_elsewhere"
    expect it.ann.limit() == 300
  })
}

test "the panel sees each limit, and any pages over, wherever loads are compared" {
  play(() => {
    it = split_prize()
    it.ann.set_limit(1_000)
    it.ben.set_limit(300)
    it.cat.set_limit(500)
    tab = it.dev.client.open_tab("/")
    notes: List<Text> = ["Limit 1,000", "Limit 300", "Limit 500, 200 pages over"]
    expect tab.texts(css(".loads .limit")) == notes
    expect tab.has_text(css(".loads li", showing: "cat"), "200 pages over")
    tab.visit("/books/{it.salt}")
    expect tab.texts(css(".panel .limit")) == notes

    // A card says how far over the exchange would leave them.
    it.chair.send(Server.offers.propose(:swap(it.moss, it.cat.id, it.ann.id, it.tide)))
    tab.visit("/exchanges")
    expect tab.texts(css(".previewed .limit")) == ["Limit 500, 100 pages over", "Limit 1,000"]

    it.chair.send(Server.panel.unseat(it.cat.id))
    expect not it.chair.send(Server.overview.show()).limits.has(it.cat.id)
  })
}

test "limits don't change the even share, or whether the plan is complete or can be settled" {
  play(() => {
    it = split_prize()
    it.chair.send(Server.offers.make_now(it.salt_to_cat(it.ann)))
    seen = Seen.of(it.chair.send(Server.overview.show()).judges)
    it.cat.set_limit(1)
    it.chair.send(Server.settling.settle(seen))
    it.dev.set_limit(1)
    shown = it.chair.send(Server.overview.show())
    expect shown.even_share == 500 and shown.is_complete and shown.is_settled
  })
}

// ## What a limit stops

test "the chair can assign a book up to a judge's limit, and only the judge can go over it" {
  play(() => {
    it = split_prize()
    reed = new_book("Reed", pages: 500)
    it.cat.set_limit(1_199)
    it.dev.set_limit(1_200)
    office = it.chair.open_tab("/books/{reed}")
    expect office.has_text(css(".panel li", showing: "cat"), "No room")
    expect office.texts(css(".panel .status")) == ["No room"]
    expect not office.is_visible("Assign to cat")
    expect it.chair.send(Server.piles.add(reed, it.cat.id)) fails e
      and e.message == "That would leave cat over their limit."

    office.click("Assign to dev")
    it.cat.client.open_tab("/judges/{it.cat.id}").click("Take Reed")
    expect it.loads() == [300, 300, 1_200, 1_200]
  })
}

test "no exchange that breaks a limit is proposed or made, not even by its own judge" {
  play(() => {
    it = split_prize()
    edit_book(it.tide, readers: 3)
    it.cat.set_limit(799)
    exchange: Exchange = match each(0, 1, 2) {
      0 => it.salt_to_cat(it.ann)
      1 => :free_place(it.tide, it.cat.id)
      else => {
        edit_book(it.salt, pages: 400)
        :swap(it.moss, it.cat.id, it.ann.id, it.salt)
      }
    }

    why = "That would leave cat over their limit."
    expect it.cat.agree(exchange) fails e and e.message == why
    expect it.chair.send(Server.offers.propose(exchange)) fails e and e.message == why
    expect it.chair.send(Server.offers.make_now(exchange)) fails e and e.message == why
    it.cat.set_limit(900)
    it.chair.send(Server.offers.make_now(exchange))
  })
}

test "an offer lapses when a lower limit, a longer book or a fuller pile would make it break one" {
  play(() => {
    it = split_prize()
    _ = it.ann.agree(it.salt_to_cat(it.ann))
    it.cat.set_limit(800)
    expect it.chair.send(Server.exchanges.list()).offered.size == 1
    match each(0, 1, 2) {
      0 => it.cat.set_limit(799)
      1 => edit_book(it.salt, pages: 101)
      else => _ = new_book("Leaf", pages: 1, read_by: [copy it.cat])
    }

    it.cat.set_limit(none)
    expect it.chair.send(Server.exchanges.list()).offered.is_empty()
  })
}

test "a judge who is over their limit keeps their books, and can swap one for a shorter" {
  play(() => {
    it = split_prize()
    salt_to_cat = it.salt_to_cat(it.ann)
    _ = it.ann.agree(salt_to_cat)
    it.cat.set_limit(500)
    expect it.loads() == [300, 300, 700, 700]
    expect it.chair.send(Server.offers.make_now(salt_to_cat)) fails e
      and e.message.contains("limit")
    for viewer in [copy it.chair, copy it.ann.client, copy it.cat.client] {
      found = viewer.send(Server.exchanges.list())
      cats = found.suggested.flat_map(card => card.parties.filter(p => p.judge.id == it.cat.id))
      expect found.offered.is_empty() and not cats.is_empty()
      expect cats.all(party => party.pages_after <= 700)
    }

    it.chair.send(Server.offers.make_now(:swap(it.moss, it.cat.id, it.ann.id, it.tide)))
    expect it.loads() == [400, 300, 600, 700]
  })
}

test "the screen says when limits leave no exchange, and only then" {
  play(() => {
    (ann, ben) = (new_judge("ann"), new_judge("ben"))
    salt = new_book("Salt", read_by: [copy ann])
    ben.set_limit(99)
    expect ann.client.open_tab("/exchanges").texts(css(".empty")) == [
      "The judges' limits leave no exchange to suggest. One would join these circles if a limit were raised.",
    ]

    ben.set_limit(100)
    ben.decline(:free_place(salt, ben.id))
    ben.set_limit(99)
    tab = ann.client.open_tab("/exchanges")
    expect tab.has_text(css(".empty"), "has been declined")
    expect tab.has_text(css(".proposal"), "can't be made now")
      and tab.count(css(".load-change")) == 0

    ben.step_back(salt)
    expect ann.client.open_tab("/exchanges").has_text(css(".empty"), "No exchange would join")
  })
}

test "two assignments at once can't both take the room that a limit leaves" {
  play(() => {
    simulate(only: [], () => {
      it = split_prize()
      ids = [new_book("Reed"), new_book("Sedge")]
      it.ann.set_limit(499)
      statuses =
        tasks.map_index(2, i => it.chair.post_call(Server.piles.add(ids[i], it.ann.id)).status())
      expect statuses.sorted() == [200, 400] and it.loads()[0] == 400
    })
  })
}
