import test_tabs { css }
import server/scenarios { anonymous, kill, start }
import ./account { joined, signed_in }
import ./helpers { entry }
import ./main { play }

with scenarios

test "the chair enters a book, and is told of a mistake" with test_tabs {
  play(() => {
    tab = signed_in("chair").open_tab("/")
    tab.click("Add a book")
    tab.type("Title", "Salt")
    tab.type("Author", "Ida Marsh")
    tab.type("Pages", "0")
    tab.click("Add to the list")
    expect tab.is_visible("Enter a page count from 1 to 10,000.")
    tab.type("Pages", "320")
    tab.type("Readers needed", "3")
    tab.click("Add to the list")
    expect tab.value("Title") == "" and tab.value("Readers needed") == "3"
    tab.click("Done")
    expect tab.texts(css("tbody .book-title")) == ["Salt"]
    expect tab.texts(css("tbody .pages")) == ["320"]
  })
}

test "a book can't be entered twice, however it's typed" {
  play(() => {
    chair = signed_in("chair")
    _ = chair.send(Server.books.add(entry("Salt")))
    expect chair.send(Server.books.add(entry(" SALT "))) fails e
      and e.message.contains("has been entered already")
    _ = chair.send(Server.books.add(Details { ..entry("Salt"), author: "Another Writer" }))
  })
}

test "only the chair can enter a book" {
  play(() => {
    expect joined("ann").send(Server.books.add(entry("Salt"))) fails e and e.kind is :forbidden
    expect anonymous().send(Server.books.add(entry("Salt"))) fails e and e.kind is :signed_out
  })
}

test "a book is entered once, even if it's sent again after the server is killed" {
  play(() => {
    chair = signed_in("chair")
    same_call = chair.with_header("idempotency-key", "k1")
    id = same_call.send(Server.books.add(entry("Salt")))
    kill()
    start([])
    expect same_call.send(Server.books.add(entry("Salt"))) == id
    expect chair.send(Server.books.list()).size == 1
  })
}
