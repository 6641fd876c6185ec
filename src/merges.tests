import calls { Edit }
import tasks
import test_tabs { BrowserTab, css }
import server/scenarios { TestClient, becomes_true, kill, start }
import ./account { signed_in }
import ./books { ListedBook }
import ./details { Pages, Title }
import ./drafts
import ./entries
import ./exchange { Exchange }
import ./exchanges
import ./helpers {
  TestJudge, edit_book, entry, events, new_book, new_judge, readers_of, settle_plan, withdraw_book,
}
import ./judges
import ./main { play }
import ./offers
import ./overview
import ./panel
import ./people
import ./piles
import ./step_backs

with scenarios, test_tabs

// Salt has 300 pages, and Salt: A Novel has 320. Each needs two readers, and has none yet.
data Twice {
  chair: TestClient,
  ann: TestJudge,
  ben: TestJudge,
  cat: TestJudge,
  salt: Text,
  novel: Text,
}

fn entered_twice() -> Twice {
  (ann, ben, cat) = (new_judge("ann"), new_judge("ben"), new_judge("cat"))
  (salt, novel) = (new_book("Salt", pages: 300), new_book("Salt: A Novel", pages: 320))
  Twice { chair: signed_in("chair"), ann, ben, cat, salt, novel }
}

// Ann reads Salt, and Ben has finished Salt: A Novel.
fn one_reader_each() -> Twice {
  it = entered_twice()
  it.ann.take_book(it.salt)
  it.ben.take_book(it.novel)
  it.ben.set_finished(it.novel, true)
  it
}

// Such as "Salt, finished", for each book.
fn pile_of(judge: TestJudge) -> List<Text> {
  judge.client.send(Server.judges.pile(judge.id)).books.map(it => {
    "{it.book.details.title}{if it.is_finished { ", finished" } else { "" }}"
  })
}

fn load_of(judge: TestJudge) -> Int { judge.client.send(Server.judges.pile(judge.id)).pages }

fn Twice.listed(self) -> List<ListedBook> { @chair.send(Server.books.list()) }
fn Twice.overview(self) -> overview.Overview { @chair.send(Server.overview.show()) }

fn Twice.look(self) -> Seen<Pair> {
  Seen.of(@chair.send(Server.merges.preview(@novel, @salt)).pair)
}

fn Twice.merge(self) { @chair.send(Server.merges.merge(@look())) }

fn Twice.enter_as_different(self, title: Title) -> Text {
  @chair.send(Server.entries.add_different(entry(title, pages: 320)))
}

// The preview and the merge give the same reason, and nothing changes.
fn Twice.expect_blocked(self, why: Str) {
  (listed, earlier) = (@listed(), events())
  expect @chair.send(Server.merges.preview(@novel, @salt)).refusal == why
  expect @merge() fails e and e.message == why
  expect @listed() == listed and events() == earlier
}

// ## Making a merge

test "the duplicate's readers move to the kept entry with their ticks, for good" {
  play(() => {
    it = one_reader_each()
    earlier = events()
    expect load_of(it.ben) == 320 and it.overview().circle_count == 3
    it.merge()
    if each(false, true) {
      kill()
      start([])
    }

    expect it.listed().map(book => copy book.details)
      == [Details { title: "Salt", author: "Iris Vane", pages: 300, readers_needed: 2 }]
    expect readers_of(it.salt) == ["ann", "ben"]
    expect pile_of(it.ann) == ["Salt"] and pile_of(it.ben) == ["Salt, finished"]
    expect load_of(it.ben) == 300 and it.overview().circle_count == 2
    expect events()[0] == "Chair merged “Salt: A Novel” into “Salt”."
    expect events()[1..] == earlier
  })
}

test "someone who read both holds one place, which is finished if they had ticked either" {
  play(() => {
    it = entered_twice()
    for id in [it.salt, it.novel] { it.ann.take_book(id) }
    it.ann.set_finished(each(it.novel, it.salt), true)
    expect load_of(it.ann) == 620
    it.merge()
    expect pile_of(it.ann) == ["Salt, finished"] and load_of(it.ann) == 300
    expect it.listed().map(book => book.places_left) == [1]
  })
}

test "a merge is refused until the kept entry needs all their readers" {
  play(() => {
    it = entered_twice()
    for judge in [it.ann, it.ben] { judge.take_book(it.salt) }
    it.cat.take_book(it.novel)
    it.expect_blocked(
      "They have 3 readers between them, and “Salt” only needs 2. Ask for more readers, or take someone off."
    )

    edit_book(it.salt, readers: 3)
    it.merge()
    expect readers_of(it.salt) == ["ann", "ben", "cat"]
    expect it.overview().is_complete and not it.overview().is_settled
  })
}

test "a merge is refused if either entry's details or readers have changed since it was seen" {
  play(() => {
    it = entered_twice()
    it.ann.take_book(it.salt)
    (seen, id) = (it.look(), each(it.novel, it.salt))
    match each("readers", "title", "author", "pages", "needed") {
      "readers" => it.ben.take_book(id)
      "title" => edit_book(id, title: "Brine")
      "author" => edit_book(id, author: "I. Vane")
      "pages" => edit_book(id, pages: 310)
      else => edit_book(id, readers: 3)
    }

    listed = it.listed()
    expect it.chair.send(Server.merges.merge(seen)) fails e and e.code == "changed_elsewhere"
    expect it.listed() == listed and listed.size == 2
  })
}

test "only the chair can merge, and only into another book that's in the running" {
  play(() => {
    it = entered_twice()
    seen = it.look()
    expect it.ann.client.send(Server.merges.merge(seen)) fails e and e.kind is :forbidden
    Twice { ..it, novel: it.salt }.expect_blocked("A book can't be merged into itself.")

    withdraw_book(each(it.salt, it.novel))
    expect it.chair.send(Server.merges.merge(seen)) fails e
      and e.message == "That book isn't in the running."
    expect it.listed().size == 1
  })
}

// ## Entering the duplicate again

test "a book that was merged away is refused, alone or in a list, naming the entry that was kept" {
  play(() => {
    it = one_reader_each()
    it.merge()
    it.ann.step_back(it.salt)
    if each(false, true) { withdraw_book(it.salt) }
    kill()
    start([])

    listed = it.listed()
    expect new_book("salt - a novel", pages: 320) fails e
      and e.message == "“salt - a novel” was merged into “Salt” by Iris Vane."
    pasted = "Tide, Iris Vane, 200\nSalt: A Novel, Iris Vane, 320"
    expect it.chair.send(Server.entries.add_list(pasted, 2)) fails e
      and e.message == "“Salt: A Novel” was merged into “Salt” by Iris Vane."
    expect it.listed() == listed
  })
}

test "no book can be edited to have the title and author of one that was merged away" {
  play(() => {
    (it, moss) = (entered_twice(), new_book("Moss", pages: 300))
    it.merge()
    listed = it.listed()
    why = "Another entry has that title and author, or had them before it was withdrawn."
    expect edit_book(it.salt, title: "Salt: A Novel") fails e and e.message == why
    expect edit_book(moss, title: "salt - a novel") fails e and e.message == why
    expect it.listed() == listed
  })
}

test "a book that was merged away only reopens a settled plan once the chair confirms it" {
  play(() => {
    it = entered_twice()
    edit_book(it.salt, readers: 3)
    it.merge()
    for judge in [it.ann, it.ben, it.cat] { judge.take_book(it.salt) }
    settle_plan()

    earlier = events()
    expect new_book("Salt: A Novel", pages: 300) fails e and e.code == "merged_away"
    expect it.overview().is_settled and events() == earlier

    _ = it.enter_as_different("Salt: A Novel")
    expect not it.overview().is_settled
    expect events()[0] == "Chair entered “Salt: A Novel”. The plan was reopened."
  })
}

test "once the chair confirms that it's a different book, it's an ordinary entry" {
  play(() => {
    it = one_reader_each()
    it.merge()
    it.ann.step_back(it.salt)
    salt = it.chair.send(Server.books.one(it.salt))

    page = it.chair.send(Server.books.one(it.enter_as_different("Salt: A Novel")))
    expect page.panel.map(row => row.standing) == [:needs_readers, :needs_readers, :needs_readers]
    expect it.chair.send(Server.books.one(it.salt)) == salt
    expect it.enter_as_different(each("Salt", "Salt: A Novel")) fails e
      and e.message.ends_with("has been entered already.")

    withdraw_book(page.book.id)
    expect new_book("Salt: A Novel", pages: 320) == page.book.id
  })
}

test "if the kept entry has been renamed or merged in its turn, the message follows it" {
  play(() => {
    it = entered_twice()
    it.merge()
    edit_book(it.salt, title: "Sea Salt")
    Twice { ..it, novel: it.salt, salt: new_book("Brine", pages: 300) }.merge()
    expect new_book("Salt: A Novel", pages: 320) fails e
      and e.message
        == "“Salt: A Novel” was merged into “Sea Salt” by Iris Vane, and that into “Brine” by Iris Vane."

    _ = it.enter_as_different("Sea Salt")
    expect new_book("Salt: A Novel", pages: 320) fails e
      and e.message == "“Salt: A Novel” was merged into “Sea Salt” by Iris Vane."
  })
}

test "two spellings that an earlier release saved can be merged" {
  var db = State {}
  db.books.insert("1", Book { details: entry("U.S.A."), readers: Set.of(["ben"]) })
  db.books.insert("2", Book { details: entry("USA"), readers: Set.of(["cat"]) })
  expect first_blocker(db, "1", "2") is none
  expect merged(db.plan(), "1", "2").books.values().map(it => copy it.readers)
    == [Set.of(["ben", "cat"])]
}

// ## What a judge has said

test "a merge gives nobody a book that they've stepped back from, under either title" {
  play(() => {
    it = one_reader_each()
    if each(true, false) {
      it.ben.step_back(it.salt)
      it.expect_blocked("ben reads “Salt: A Novel”, but has stepped back from “Salt”.")
    } else {
      it.ann.step_back(it.novel)
      it.expect_blocked("ann has stepped back from “Salt: A Novel”, but reads “Salt”.")
    }
  })
}

test "a step back from the duplicate is neither lost, nor made again for its judge" {
  play(() => {
    it = entered_twice()
    it.ben.step_back(it.salt)
    it.cat.step_back(it.novel)
    match each("seated", "unseated", "disabled") {
      "unseated" => it.chair.send(Server.panel.unseat(it.cat.id))
      "disabled" => it.chair.send(Server.people.set_disabled(it.cat.id, true))
      else => {}
    }

    // The chair is only told to ask someone who can do it.
    can_step_back = it.cat.client.post_call(Server.step_backs.declare(it.novel, "")).status() == 200
    it.expect_blocked(
      "cat has stepped back from “Salt: A Novel”, but not from “Salt”"
        + if can_step_back {
          ". Nobody can do that for them, so ask them to, or keep the other entry."
        } else {
          ", and has no seat. Keep the other entry, or seat them again so that they can step back from this one too."
        }
    )

    it.chair.send(Server.people.set_disabled(it.cat.id, false))
    it.chair.send(Server.panel.seat(it.cat.id))
    cat = TestJudge { ..it.cat, client: signed_in("cat") }
    cat.step_back(it.salt)
    it.merge()
    for judge in [it.ben, cat] {
      expect judge.take_book(it.salt) fails e and e.message.contains("stepped back")
    }

    expect cat.take_book(it.enter_as_different("Salt: A Novel")) fails e
      and e.message.contains("stepped back")
  })
}

test "the chair isn't told to ask a judge who has no seat, and can keep the other entry" {
  play(() => {
    it = entered_twice()
    it.cat.step_back(it.novel)
    it.chair.send(Server.panel.unseat(it.cat.id))
    it.expect_blocked(
      "cat has stepped back from “Salt: A Novel”, but not from “Salt”, and has no seat. Keep the other entry, or seat them again so that they can step back from this one too."
    )

    Twice { ..it, novel: it.salt, salt: it.novel }.merge()
    expect it.listed().map(book => copy book.id) == [it.novel]
  })
}

test "a merge gives nobody a book that they've declined" {
  play(() => {
    it = one_reader_each()
    exchange: Exchange =
      each(:free_place(it.salt, it.ben.id), :hand_over(it.salt, it.ann.id, it.ben.id))
    edit_book(it.salt, readers: 3)
    it.cat.take_book(it.salt)
    _ = new_book("Tide", read_by: [copy it.ann, copy it.cat])
    it.ben.decline(exchange)
    it.expect_blocked("ben has declined a place on “Salt”.")
    it.ben.take_back(exchange)
    it.merge()
  })
}

// Ben reads the duplicate, and Ann has declined it.
fn declined_by_ann() -> Twice {
  it = entered_twice()
  it.ben.take_book(it.novel)
  it.ann.decline(:free_place(it.novel, it.ann.id))
  it
}

test "a judge who had declined the duplicate has declined the kept entry, until they reconsider" {
  play(() => {
    it = declined_by_ann()
    it.merge()
    page = it.chair.open_tab("/books/{it.salt}")
    expect page.has_text(css("li", showing: "ann"), "Declined")
    expect it.chair.send(Server.piles.add(it.salt, it.ann.id)) fails e
      and e.message == "ann has declined a place on “Salt”."
    drafted = it.chair.send(Server.drafts.show()).shown.piles
    expect drafted.filter(pile => not pile.new_books.is_empty()).map(pile => copy pile.after.name)
      == ["cat"]

    refusal = Exchange.free_place(it.salt, it.ann.id)
    expect it.ann.refusals() == [refusal]
    expect it.chair.send(Server.offers.take_back(refusal)) fails e and e.kind is :forbidden
    it.ann.client.open_tab("/exchanges").click("Reconsider")
    it.chair.send(Server.piles.add(it.salt, it.ann.id))
  })
}

test "a refusal follows its book through two merges, and ends with its judge's seat" {
  play(() => {
    it = declined_by_ann()
    elm = new_book("Elm", pages: 300)
    it.merge()
    Twice { ..it, novel: it.salt, salt: elm }.merge()
    expect readers_of(elm) == ["ben"]
    expect it.chair.send(Server.exchanges.list()).declined.size == 1
    expect it.chair.send(Server.piles.add(elm, it.ann.id)) fails e
      and e.message == "ann has declined a place on “Elm”."

    it.chair.send(Server.panel.unseat(it.ann.id))
    it.chair.send(Server.panel.seat(it.ann.id))
    it.chair.send(Server.piles.add(elm, it.ann.id))
  })
}

test "a judge who reads the kept entry has no refusal of it" {
  play(() => {
    it = declined_by_ann()
    it.ann.take_book(it.salt)
    it.merge()
    expect readers_of(it.salt) == ["ann", "ben"]
    expect it.chair.send(Server.exchanges.list()).declined.is_empty()
  })
}

test "a refusal that's carried over ends an offer to its judge, and no other judge's refusal" {
  play(() => {
    it = entered_twice()
    for id in [it.novel, it.salt] {
      edit_book(id, readers: 3)
      for judge in [it.ben, it.cat] { judge.take_book(id) }
    }

    it.ann.decline(:hand_over(it.novel, it.ben.id, it.ann.id))
    it.ben.decline(:hand_over(it.salt, it.ben.id, it.ann.id))
    it.chair.send(Server.offers.propose(:free_place(it.salt, it.ann.id)))
    it.merge()
    expect it.ann.refusals() == [:free_place(it.salt, it.ann.id)]
    expect it.ben.refusals() == [:hand_over(it.salt, it.ben.id, it.ann.id)]
    expect it.chair.send(Server.exchanges.list()).offered.is_empty()
  })
}

test "the offers and refusals that name the duplicate end, and the others stay" {
  play(() => {
    it = one_reader_each()
    tide = new_book("Tide", read_by: [copy it.ann])
    for id in [it.novel, it.salt] { it.cat.decline(:free_place(id, it.cat.id)) }
    it.chair.send(Server.offers.propose(:free_place(it.novel, it.ann.id)))
    it.chair.send(Server.offers.propose(:free_place(tide, it.cat.id)))
    it.merge()
    expect it.cat.refusals() == [:free_place(it.salt, it.cat.id)]
    expect it.chair.send(Server.exchanges.list()).offered.map(card => copy card.exchange)
      == [:free_place(tide, it.cat.id)]
  })
}

test "a merge may fill a judge's limit, or leave them no further over it, but can't break it" {
  play(() => {
    it = one_reader_each()
    it.ann.set_limit(1)
    it.ben.set_limit(329)
    edit_book(it.salt, pages: 330)
    it.expect_blocked("“Salt” is longer, and would leave ben over their limit.")
    if each(true, false) {
      it.ben.set_limit(330)
    } else {
      it.ben.set_limit(1)
      edit_book(it.salt, pages: 320)
    }

    it.merge()
    expect readers_of(it.salt) == ["ann", "ben"]
  })
}

test "a merge is refused for a step back, then its readers, then a refusal, and then a limit" {
  play(() => {
    it = one_reader_each()
    edit_book(it.novel, pages: 300)
    free_place = Exchange.free_place(it.salt, it.ben.id)
    it.ben.decline(free_place)
    it.ben.set_limit(300)
    it.cat.step_back(it.novel)
    edit_book(it.salt, pages: 400, readers: 1)

    it.expect_blocked(
      "cat has stepped back from “Salt: A Novel”, but not from “Salt”. Nobody can do that for them, so ask them to, or keep the other entry."
    )

    it.cat.step_back(it.salt)
    it.expect_blocked(
      "They have 2 readers between them, and “Salt” only needs 1. Ask for more readers, or take someone off."
    )

    edit_book(it.salt, readers: 2)
    it.expect_blocked("ben has declined a place on “Salt”.")
    it.ben.take_back(free_place)
    it.expect_blocked("“Salt” is longer, and would leave ben over their limit.")
    it.ben.set_limit(400)
    it.merge()
    expect readers_of(it.salt) == ["ann", "ben"]
  })
}

// ## The rest of the plan

test "a settled plan stays settled, and no other book changes" {
  play(() => {
    it = entered_twice()
    for judge in [it.ann, it.ben] {
      for id in [it.salt, it.novel] { judge.take_book(id) }
    }

    _ = new_book("Tide", read_by: [copy it.ben, copy it.cat])
    settle_plan()
    others = it.listed().filter(book => book.id != it.novel)
    it.merge()
    expect it.overview().is_settled and it.listed() == others
    expect events()[0] == "Chair merged “Salt: A Novel” into “Salt”."
  })
}

test "a tick that's made meanwhile is carried over, and the readers' order doesn't matter" {
  play(() => {
    it = entered_twice()
    for judge in [it.ann, it.ben] { judge.take_book(it.novel) }
    seen = it.look()
    it.ann.drop_book(it.novel)
    it.ann.take_book(it.novel)
    it.ben.set_finished(it.novel, true)
    it.chair.send(Server.merges.merge(seen))
    expect pile_of(it.ann) == ["Salt"] and pile_of(it.ben) == ["Salt, finished"]
  })
}

test "of a merge, its opposite and a judge who takes the last place, only one succeeds" {
  play(() => {
    simulate(only: [], () => {
      it = one_reader_each()
      (seen, opposite) = (it.look(), Twice { ..it, salt: it.novel, novel: it.salt }.look())
      is_accepted = tasks.map_index(3, i => {
        reply = match i {
          0 => it.chair.post_call(Server.merges.merge(seen))
          1 => it.chair.post_call(Server.merges.merge(opposite))
          else => it.cat.client.post_call(Server.piles.add(it.novel, it.cat.id))
        }

        reply.status() == 200
      })

      expect is_accepted.count(is_ok => is_ok) == 1
      shown = it.listed().map(book => "{book.details.title}: {readers_of(book.id).join(" ")}")
      expect shown.join(", ") == match is_accepted.find(true) {
        some(0) => "Salt: ann ben"
        some(1) => "Salt: A Novel: ben ann"
        else => "Salt: ann, Salt: A Novel: ben cat"
      }
    })
  })
}

test "a refusal that races a merge is either carried over or refused" {
  play(() => {
    simulate(only: [], () => {
      it = entered_twice()
      it.ben.take_book(it.novel)
      seen = it.look()
      statuses = tasks.map_index(2, i => {
        if i == 0 {
          return it.chair.post_call(Server.merges.merge(seen)).status()
        }

        it.ann.client.post_call(Server.offers.decline(:free_place(it.novel, it.ann.id))).status()
      })

      expect statuses is [200, 200 | 400]
      expect it.ann.refusals()
        == if statuses[1] == 200 { [:free_place(it.salt, it.ann.id)] } else { [] }
    })
  })
}

// ## The page

fn Twice.open_merge(self) -> BrowserTab {
  tab = @chair.open_tab("/books/{@novel}")
  tab.click("Merge into…")
  tab.click(css("[role=option] .book-title", text: "Salt"))
  tab
}

test "the chair picks from the other books, sees both entries and the readers, and merges" {
  play(() => {
    it = one_reader_each()
    _ = it.chair.send(Server.entries.add(entry("Fen", author: "Rosa Quill")))
    withdraw_book(new_book("Ash"))
    expect not it.ann.client.open_tab("/books/{it.novel}").is_visible("Merge into…")

    tab = it.chair.open_tab("/books/{it.novel}")
    tab.click("Merge into…")
    expect tab.texts(css("[role=option] .book-title")) == ["Fen", "Salt"]
    tab.press_in("The entry to keep", "enter")
    expect tab.is_visible("Who would read “Fen”")
    tab.click("Cancel")
    tab.click("Merge into…")
    tab.type("The entry to keep", "vane")
    tab.click(css("[role=option]"))
    expect tab.texts(css(".merge-entries .card > small")) == ["Leaves the plan", "Is kept"]
    expect tab.texts(css(".merge-entries .book-title")) == ["Salt: A Novel", "Salt"]
    expect tab.texts(css(".merge-entries .book-title + small"))
      == ["Iris Vane · 320 pages", "Iris Vane · 300 pages"]
    expect tab.texts(css(".merge-entries p"))
      == ["Needs 2 readers. Read by ben.", "Needs 2 readers. Read by ann."]
    expect tab.texts(css(".merge-readers .name")) == ["ann", "ben"]
    expect tab.count(css(".merge-readers .status")) == 1
    expect tab.has_text(css(".merge-readers li", showing: "ben"), "Finished")
    expect it.listed().size == 3

    tab.click("Merge them")
    expect tab.address() == "/books/{it.salt}" and tab.count(css("dialog.merge")) == 0
    expect tab.is_visible("2 of 2") and tab.is_visible("Merged into “Salt”.")
  })
}

test "confirming is refused if a judge takes the duplicate while the chair is looking" {
  play(() => {
    it = entered_twice()
    it.ann.take_book(it.salt)
    tab = it.open_merge()
    it.ben.take_book(it.novel)
    if each(true, false) {
      expect becomes_true(10s, () => tab.texts(css(".merge-readers .name")) == ["ann", "ben"])
    }

    tab.click("Merge them")
    expect tab.has_text(css("dialog.merge"), "changed")
    expect readers_of(it.salt) == ["ann"] and readers_of(it.novel) == ["ben"]
    tab.click("Merge them")
    expect readers_of(it.salt) == ["ann", "ben"]
  })
}

test "the chair is told why a merge can't be made" {
  play(() => {
    it = one_reader_each()
    it.cat.take_book(it.salt)
    tab = it.open_merge()
    expect tab.has_text(css("dialog .alert"), "3 readers between them, and “Salt” only needs 2.")
    expect tab.is_disabled("Merge them")

    withdraw_book(it.salt)
    expect becomes_true(10s, () => tab.is_visible("That book isn't in the running."))
    tab.click("Pick another")
    expect tab.is_visible("No other book is in the running.")
  })
}

test "a merge whose reply is lost is made once, and leads to the kept entry" {
  play(() => {
    it = one_reader_each()
    (tab, count) = (it.open_merge(), events().size)
    tab.set_network(:lost_reply(1))
    tab.click("Merge them")
    expect becomes_true(30s, () => tab.address() == "/books/{it.salt}")
    expect events().size == count + 1
  })
}

test "the chair is asked before a merged book is entered again, but not for a list" {
  play(() => {
    it = one_reader_each()
    it.merge()
    why = "“Salt: A Novel” was merged into “Salt” by Iris Vane."
    tab = it.chair.open_tab("/books")
    tab.click("Paste a list")
    tab.type("Your list", "Salt: A Novel, Iris Vane, 320")
    tab.click("Add them all")
    expect tab.is_visible("{why} If it's a different book, add it by itself.")
    tab.click("Cancel")

    tab.click("Add a book")
    tab.type("Title", "Salt: A Novel")
    tab.type("Author", "Iris Vane")
    tab.type("Pages", "320")
    tab.click("Add to the list")
    expect tab.is_visible("Is this a different book?") and tab.is_focused("Cancel")
    tab.click("Cancel")
    expect tab.is_visible(why) and it.listed().size == 1

    tab.click("Add to the list")
    tab.click("It's a different book")
    expect tab.is_visible("Added “Salt: A Novel”.") and tab.value("Title") == ""
    expect it.listed().size == 2

    tab.type("Title", "Salt")
    tab.type("Author", "Iris Vane")
    tab.type("Pages", "300")
    tab.click("Add to the list")
    expect tab.is_visible("“Salt” has been entered already.")
    expect not tab.is_visible("Is this a different book?")
  })
}
