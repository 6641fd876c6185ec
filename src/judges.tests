import test_tabs { css }
import server/scenarios
import ./account { signed_in }
import ./helpers { new_book, new_judge }
import ./main { play }

with scenarios, test_tabs

test "a pile shows its books, its pages, and who shares them" {
  play(() => {
    (ann, bo, cy, _) = (new_judge("ann"), new_judge("bo"), new_judge("cy"), new_judge("di"))
    _ = new_book("Salt", pages: 900, readers: 3, read_by: [copy ann, copy bo, copy cy])
    _ = new_book("Fen", pages: 250, read_by: [copy ann, copy cy])
    ann.step_back(new_book("Moth", pages: 400, read_by: [copy bo]))

    // The places come to 2,700 + 500 + 800 pages, so each of the four has a share of 1,000.
    tab = ann.client.open_tab("/")
    tab.click("My pile")
    expect tab.texts(css(".stats dd")) == ["2", "1,150", "150 over an even share", "1,150"]
    expect tab.texts(css(".on-pile .book-title")) == ["Salt", "Fen"]
    expect tab.texts(css(".stepped-back .book-title")) == ["Moth"]
    expect tab.texts(css(".partners a")) == ["cy", "bo"]
    expect tab.texts(css(".partners small")) == ["Salt, Fen", "Salt"]

    tab.click("Finished Fen")
    bos = bo.client.open_tab("/judges/{ann.id}")
    expect bos.is_visible("ann's pile") and bos.texts(css(".stats dd")).last() == "900"
    expect bos.count(css("main button")) == 0 and bos.count(css(".on-pile .badge")) == 1
  })
}

test "a judge is offered open books, first those that join circles, and none they've stepped back from" {
  play(() => {
    (ann, bo) = (new_judge("ann"), new_judge("bo"))
    _ = new_book("Salt", readers: 3)
    _ = new_book("Fen", read_by: [copy bo])
    _ = new_book("Full", readers: 1, read_by: [copy bo])
    ann.step_back(new_book("Moth", read_by: [bo]))

    tab = ann.client.open_tab("/judges/{ann.id}")
    expect tab.is_visible("There's nothing on this pile yet.")
      and tab.is_visible("400 under an even share")
    expect tab.texts(css(".could-take .book-title")) == ["Fen", "Salt"]
    expect tab.count(css(".could-take .badge")) == 1
    expect signed_in("chair").open_tab("/judges/{ann.id}").count(css(".could-take")) == 0
    tab.click("Take Fen")
    expect tab.texts(css(".partners a")) == ["bo"]
  })
}

test "only a book's reader can finish it, and dropping it clears that" {
  play(() => {
    (ann, bo) = (new_judge("ann"), new_judge("bo"))
    salt = new_book("Salt", read_by: [copy ann])
    expect bo.set_finished(salt, true) fails e and e.message == "“Salt” isn't on your pile."
    ann.set_finished(salt, true)
    ann.drop_book(salt)
    ann.take_book(salt)
    expect signed_in("chair").send(Server.judges.pile(ann.id)).pages_finished == 0
  })
}
