import test_tabs { css }
import server/saved_state
import server/scenarios { TestClient, anonymous, kill, start }
import ./account { joined, signed_in }
import ./admission { is_another_entry }
import ./details { Author, Title }
import ./helpers { entry, events, new_book, new_judge, readers_of, withdraw_book }
import ./main { play }
import ./history
import ./judges
import ./piles

with scenarios

test "the chair enters a book, and is told of a mistake" with test_tabs {
  play(() => {
    tab = signed_in("chair").open_tab("/books")
    tab.click("Add a book")
    tab.type("Title", "Salt")
    tab.type("Author", "Ida Marsh")
    tab.type("Pages", "0")
    tab.click("Add to the list")
    expect tab.is_visible("Enter a page count from 1 to 10,000.")
    tab.type("Pages", "320")
    tab.type("Readers needed", "3")
    tab.click("Add to the list")
    expect tab.value("Title") == "" and tab.value("Readers needed") == "3"
    tab.click("Done")
    expect tab.texts(css("tbody .book-title")) == ["Salt"]
    expect tab.texts(css("tbody .pages")) == ["320"]
  })
}

test "a book can't be entered twice, however it's typed" {
  play(() => {
    chair = signed_in("chair")
    _ = chair.send(Server.entries.add(entry("Salt")))
    expect chair.send(Server.entries.add(entry(" SALT "))) fails e
      and e.message.contains("has been entered already")
    _ = chair.send(Server.entries.add(entry("Salt", author: "Another Writer")))
  })
}

test "only the chair can enter a book" {
  play(() => {
    expect joined("ann").send(Server.entries.add(entry("Salt"))) fails e and e.kind is :forbidden
    expect anonymous().send(Server.entries.add(entry("Salt"))) fails e and e.kind is :signed_out
  })
}

test "a book is entered once, even if it's sent again after the server is killed" {
  play(() => {
    chair = signed_in("chair")
    same_call = chair.with_header("idempotency-key", "k1")
    id = same_call.send(Server.entries.add(entry("Salt")))
    kill()
    start([])
    expect same_call.send(Server.entries.add(entry("Salt"))) == id
    expect chair.send(Server.books.list()).size == 1
  })
}

test "the chair can't ask for fewer readers than a book has" with test_tabs {
  play(() => {
    salt = new_book("Salt", read_by: [new_judge("ann"), new_judge("bo")])
    tab = signed_in("chair").open_tab("/books/{salt}")
    tab.click("Edit")
    tab.type("Readers needed", "1")
    tab.click("Save")
    expect tab.is_visible("It has 2 readers. Take one off before you ask for fewer.")
    tab.type("Readers needed", "3")
    tab.type("Pages", "412")
    tab.click("Save")
    expect tab.is_visible("Iris Vane · 412 pages") and tab.is_visible("2 of 3")
  })
}

test "an edit can't overwrite a newer one, or turn a book into another entry" {
  play(() => {
    (chair, salt, _) = (signed_in("chair"), new_book("Salt"), new_book("Fen"))
    _ = chair.send(Server.entries.update(salt, Edit.of(entry("Salt"), entry("Salt", pages: 7))))
    expect chair.send(
      Server.entries.update(salt, Edit.of(entry("Salt"), entry("Salt", pages: 8)))
    ) fails e and e.code == "changed_elsewhere"
    expect chair.send(
      Server.entries.update(salt, Edit.of(entry("Salt", pages: 7), entry("fen")))
    ) fails e and e.message.contains("Another entry")
  })
}

test "a withdrawn book leaves every pile, and brings its step backs if it returns" with test_tabs {
  play(() => {
    (ann, bo) = (new_judge("ann"), new_judge("bo"))
    salt = new_book("Salt", read_by: [copy ann])
    bo.step_back(salt)
    tab = signed_in("chair").open_tab("/books/{salt}")
    tab.click("Withdraw")
    tab.click("Withdraw it")
    expect tab.is_visible("No books have been entered yet.")
    expect ann.take_book(salt) fails e and e.message == "That book isn't in the running."

    again = new_book("salt")
    expect readers_of(again).is_empty()
    expect bo.take_book(again) fails e and e.message.contains("stepped back")
  })
}

test "a book that returns has its new details, and the reasons for its step backs" {
  play(() => {
    (chair, ann, ben) = (signed_in("chair"), new_judge("ann"), new_judge("ben"))
    salt = new_book("Salt", pages: 300)
    ann.step_back(salt, reason: "my sister")
    withdraw_book(salt)

    again = new_book("SALT", pages: 320, readers: 3)
    expect chair.send(Server.books.list()).map(it => copy it.details)
      == [entry("SALT", pages: 320, readers: 3)]
    expect anns_row(ben.client, again).standing is :stepped_back
    expect anns_row(ben.client, again).reason is none
    for viewer in [ann.client, chair] { expect anns_row(viewer, again).reason == "my sister" }

    earlier = events()
    ann.step_back(again, reason: "I edited it")
    expect anns_row(chair, again).reason == "I edited it" and events() == earlier
  })
}

fn anns_row(viewer: TestClient, book_id: Str) -> books.PanelRow {
  panel = viewer.send(Server.books.one(book_id)).panel
  copy (panel.first_where(row => row.judge.name == "ann") else panic("not listed"))
}

test "a step back still holds when its book is entered again with a curly apostrophe" {
  play(() => {
    (chair, ann, tale) = (signed_in("chair"), new_judge("ann"), new_book("The Miller's Tale"))
    ann.step_back(tale)
    withdraw_book(tale)

    again = new_book("The Miller’s Tale")
    expect ann.client.send(Server.judges.pile(ann.id)).could_take.is_empty()
    expect chair.send(Server.piles.add(again, ann.id)) fails e
      and e.message.contains("stepped back")
    expect new_book("The  Miller's Tale") fails e and e.message.contains("has been entered already")
  })
}

test "a book that's typed, pasted or edited without its accents is the same book" {
  play(() => {
    (chair, ann, salt) = (signed_in("chair"), new_judge("ann"), new_book("Salt"))
    cafe = chair.send(Server.entries.add(Details {
      title: "Café Nights",
      author: "Zoë Núñez",
      pages: 100,
    }))

    ann.step_back(cafe)

    plain = Details { title: "Cafe Nights", author: "Zoe Nunez", pages: 100 }
    why = "“Cafe Nights” has been entered already."
    expect chair.send(Server.entries.add(plain)) fails e and e.message == why
    expect chair.send(Server.entries.add_list("Cafe Nights, Zoe Nunez, 100", 2)) fails e
      and e.message == why
    expect chair.send(Server.entries.update(salt, Edit.of(entry("Salt"), plain))) fails e
      and e.message.contains("Another entry")

    withdraw_book(cafe)
    again = chair.send(Server.entries.add(plain))
    expect ann.take_book(again) fails e and e.message.contains("stepped back")
    ann.take_book(chair.send(Server.entries.add(Details {
      ..plain,
      title: "Cafe Nights: A Novel",
    })))
  })
}

test "spaces and punctuation count for nothing, whether they differ or are missing" {
  play(() => {
    for (first, second) in [
      (entry("Disgrace", author: "J.M. Coetzee"), entry("Disgrace", author: "JM Coetzee")),
      (entry("Libra", author: "Don DeLillo"), entry("Libra", author: "Don De Lillo")),
      (entry("三体", author: "刘 慈欣"), entry("三体", author: "刘慈欣")),
      (entry("The Handmaid's Tale"), entry("The Handmaids Tale")),
      (entry("10,000 Doors"), entry("10000 Doors")),
      (entry("Now Here"), entry("Nowhere")),
    ] {
      _ = signed_in("chair").send(Server.entries.add(first))
      expect signed_in("chair").send(Server.entries.add(second)) fails e
        and e.message == "“{second.title}” has been entered already."
    }
  })
}

test "matching goes no further than that" {
  play(() => {
    chair = signed_in("chair")
    titles: List<Title> = ["?", "!", "Salt & Tide", "Salt and Tide", "Salt"]
    for title in titles { _ = chair.send(Server.entries.add(entry(title))) }

    _ = chair.send(Server.entries.add(entry("Salt Iris", author: "Vane")))
    expect chair.send(Server.books.list()).size == 6
  })
}

test "a step back still holds when its book is entered again without its full stops" {
  play(() => {
    (chair, ann, usa) = (signed_in("chair"), new_judge("ann"), new_book("U.S.A."))
    ann.step_back(usa)
    withdraw_book(usa)
    expect chair.send(Server.piles.add(new_book("USA"), ann.id)) fails e
      and e.message == "ann has stepped back from “USA”."
  })
}

test "a book isn't withdrawn from a judge who took it after the chair looked" {
  play(() => {
    (chair, salt) = (signed_in("chair"), new_book("Salt"))
    seen = Seen.of(chair.send(Server.books.one(salt)).book)
    new_judge("ann").take_book(salt)
    expect chair.send(Server.entries.withdraw(seen)) fails e and e.code == "changed_elsewhere"
  })
}

test "a pasted list is entered whole, or not at all" with test_tabs {
  play(() => {
    chair = signed_in("chair")
    tab = chair.open_tab("/books")
    tab.click("Paste a list")
    tab.type("Your list", "Salt, Ida Marsh, 412\nFen, Rosa Quill, 90, 1\nsalt, Ida Marsh, 412")
    tab.type("Readers for each", "3")
    tab.click("Add them all")
    expect tab.is_visible("“salt” has been entered already.")
    expect chair.send(Server.books.list()).is_empty()

    tab.type("Your list", "Title, Author, Year, Price\nYew, Iris Vane, 2026, 18")
    tab.click("Add them all")
    expect tab.has_text(css("dialog"), "needs the headings Title, Author, Pages and Readers")
    expect chair.send(Server.books.list()).is_empty()

    tab.type("Your list", "Salt, Ida Marsh, 412\nFen, Rosa Quill, 90, 1")
    tab.click("Add them all")
    expect tab.texts(css("tbody .count")) == ["0 of 1", "0 of 3"]
    expect chair.send(Server.history.recent()).events[0].text == "Chair entered 2 books."
  })
}

// ## Twins: several spellings of one book, which an earlier release saved

test "two spellings of a book that are already saved can each be edited, but not into the other" {
  var db = State {}
  db.books.insert("1", Book { details: entry("U.S.A.") })
  db.books.insert("2", Book { details: entry("USA") })
  id: Text = each("1", "2", "3")
  expect is_another_entry(db, id, entry("U.S.A.", pages: 7)) == (id != "1")
  expect is_another_entry(db, id, entry("USA", pages: 7)) == (id != "2")
  expect is_another_entry(db, id, entry("U.S.A")) == (id == "3")
  expect not is_another_entry(db, id, entry("US"))
}

// An earlier release saved both spellings, and the chair has withdrawn the plain one.
fn with_twins(is_accented_withdrawn: Bool) -> State {
  var db = State {}
  db.books.insert("1", Book { details: entry("Cafe"), is_withdrawn: true })
  db.books.insert("2", Book {
    details: entry("Café"),
    stepped_back: Set.of(["ann"]),
    is_withdrawn: is_accented_withdrawn,
  })

  db
}

test "a withdrawn spelling can't come back beside the one that's in the running" {
  var db = with_twins(false), tx = saved_state.fake_tx("chair", Moment.epoch())
  expect enter(edit db, edit tx, entry("Cafe"), "title") fails e
    and e.message.contains("entered already")
}

test "of two withdrawn spellings, the one with the step backs returns, and can be edited" {
  var db = with_twins(true), tx = saved_state.fake_tx("chair", Moment.epoch())
  id = enter(edit db, edit tx, entry("Cafe"), "title")
  expect db.book(id).stepped_back.has("ann")
    and not is_another_entry(db, id, entry("Cafe", pages: 7))
}

test "a withdrawn spelling doesn't lose its step backs to another that has more" {
  var db = State {}, tx = saved_state.fake_tx("chair", Moment.epoch())
  db.books.insert("1", withdrawn("U.S.A.", ["ann", "cat"]))
  db.books.insert("2", withdrawn("USA", ["ben"]))
  id = enter(edit db, edit tx, entry("USA"), "title")
  expect db.book(id).stepped_back.has("ben")
}

test "of two spellings that were merged, the duplicate's is refused, and the kept one returns" {
  var db = State {}, tx = saved_state.fake_tx("chair", Moment.epoch())
  db.books.insert("1", withdrawn("U.S.A.", ["ann"]))
  db.books.insert("2", withdrawn("USA", ["ben"]))
  db.merged_into.insert("1", "2")
  expect enter(edit db, edit tx, entry("U.S.A."), "title") fails e
    and e.message == "“U.S.A.” was merged into “USA” by Iris Vane."
  expect enter(edit db, edit tx, entry(each("USA", "usa")), "title") == "2"

  // There's nothing to confirm while the kept one is in the running.
  expect enter(edit db, edit tx, entry("U.S.A."), "title") fails e
    and e.message.starts_with("“U.S.A.” has been entered already. It was merged into “")
    and e.code is none
}

test "a spelling that was merged into another book can't return as its withdrawn twin" {
  var db = State {}, tx = saved_state.fake_tx("chair", Moment.epoch())
  db.books.insert("1", withdrawn("U.S.A.", []))
  db.books.insert("2", withdrawn("USA", []))
  db.books.insert("3", Book { details: entry("America") })
  db.merged_into.insert("1", "3")
  expect enter(edit db, edit tx, entry(each("U.S.A.", "USA")), "title") fails e
    and e.code == "merged_away"
}

test "the chair is asked which twin they mean, before being told that a third was merged away" {
  var db = State {}, tx = saved_state.fake_tx("chair", Moment.epoch())
  db.books.insert("1", withdrawn("U.S.A.", ["ann"]))
  db.books.insert("2", withdrawn("USA", ["ben"]))
  db.books.insert("3", withdrawn("U S A", []))
  db.books.insert("4", Book { details: entry("America") })
  db.merged_into.insert("3", "4")
  expect enter(edit db, edit tx, entry("usa"), "title") fails e
    and e.message.ends_with("Enter it as “U.S.A.” by Iris Vane, or as “USA” by Iris Vane.")
  expect enter(edit db, edit tx, entry("USA"), "title") fails e and e.code == "merged_away"
}

type Who = ann | ben | cat

// "usa" is neither spelling, so it has to have the step backs of both, or else be refused.
test "a book comes back with the step backs of the spelling typed, and of both if one has them" (
  one: Set<Who>,
  other: Set<Who>,
) {
  dotted = withdrawn("U.S.A.", one.map(who => Text(who.name)))
  plain = withdrawn("USA", other.map(who => Text(who.name)))
  var db = State {}, tx = saved_state.fake_tx("chair", Moment.epoch())
  db.books.insert("1", dotted)
  db.books.insert("2", plain)

  title: Title = each("U.S.A.", "USA", "usa")
  has_both = one.has_all(other) or other.has_all(one)
  if title == "usa" and not has_both {
    expect enter(edit db, edit tx, entry(title), "title") fails e
      and e.message.ends_with("Enter it as “U.S.A.” by Iris Vane, or as “USA” by Iris Vane.")
    return
  }

  id = enter(edit db, edit tx, entry(title), "title")
  expect db.book(id).stepped_back
    == if has_both {
      dotted.stepped_back.union(plain.stepped_back)
    } else if title == "USA" {
      plain.stepped_back
    } else {
      dotted.stepped_back
    }
}

fn withdrawn(title: Title, stepped_back: [Text]) -> Book {
  Book { details: entry(title), stepped_back: Set.of(stepped_back), is_withdrawn: true }
}
