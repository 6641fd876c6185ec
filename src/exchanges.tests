import test_tabs { css, role }
import server/scenarios { becomes_true, wait }
import ./account { signed_in }
import ./helpers { even_pages, new_book, new_judge, readers_of, split_prize }
import ./main { play }
import ./piles

with scenarios, test_tabs

fn first_card(part: Str, text: Str? = none) -> Text {
  css(".proposal:first-of-type {part}", text: text)
}

test "one judge proposes a suggested swap, the other agrees, and the plan is complete" {
  play(() => {
    it = split_prize(pages: even_pages)
    anns = it.ann.client.open_tab("/")
    anns.click("See what would join them")
    expect anns.texts(css(".proposal h3"))
      == ["ann and cat", "ann and dev", "ben and cat", "ben and dev"].map(
        pair => "{pair} swap books"
      )
    expect anns.texts(first_card(".book-title")) == ["Salt", "Moss"]
    expect anns.texts(first_card(".move p"))
      == ["Goes to cat, to read with ben", "Goes to ann, to read with dev"]
    expect anns.texts(first_card(".load-change"))
      == ["ann: 700 → 680 pages", "cat: 700 → 720 pages"]
    expect anns.count(css(".proposal button", text: "Propose")) == 2
    for (one, other) in [("cat", "ben"), ("ann", "dev")] {
      expect anns.count(css(".new-tie[aria-label='Would link {one} and {other}']")) == 1
    }

    anns.click(first_card("button", text: "Propose"))
    expect anns.texts(first_card("button")) == ["Withdraw"] and anns.count(css("nav .badge")) == 0
    expect it.ben.client.open_tab("/exchanges").count(first_card("button")) == 0

    cats = it.cat.client.open_tab("/exchanges")
    expect cats.texts(css("nav .badge")) == ["1"] and cats.is_visible("Proposed by ann")
    cats.set_network(each(:ok, :lost_reply(1)))
    cats.click("Agree")
    wait(45s)
    expect cats.has_text(css("main"), "No exchange is needed")
    expect readers_of(it.salt) == ["ben", "cat"]
    anns.click("Plan")
    expect anns.is_visible("The plan is complete")
  })
}

test "the map shows the links of whichever exchange is pointed at" {
  play(() => {
    tab = split_prize(pages: even_pages).ann.client.open_tab("/exchanges")
    tab.hover(css(".proposal h3", text: "ben and dev swap books"))
    expect tab.texts(css(".previewed h3")) == ["ben and dev swap books"]
      and tab.count(css(".new-tie")) == 2
    expect tab.is_visible(role(:img, "Would link dev and ann"))
      and tab.is_visible(role(:img, "Would link ben and cat"))
  })
}

test "a declined swap gives way to the next best, until the judge reconsiders" {
  play(() => {
    tab = split_prize(pages: even_pages).ann.client.open_tab("/exchanges")
    tab.click(first_card("button", text: "Decline"))
    expect tab.is_visible("Declined by ann") and tab.count(css("nav .badge")) == 0
    expect tab.texts(first_card(".book-title")) == ["Tide", "Fern"]
    tab.click("Reconsider")
    expect tab.texts(first_card(".book-title")) == ["Salt", "Moss"]
  })
}

test "an offer leaves everyone's screen when its taker steps back, and a late answer is refused" {
  play(() => {
    it = split_prize(pages: even_pages)
    _ = it.ann.agree(it.salt_for_moss())
    (anns, cats) = (it.ann.client.open_tab("/exchanges"), it.cat.client.open_tab("/exchanges"))
    cats.set_network(:late_request(2s))
    cats.click("Agree")
    it.ann.step_back(it.moss)
    expect becomes_true(10s, () => cats.has_text(css("body"), "that exchange no longer applies"))
    expect becomes_true(10s, () => not anns.is_visible("On offer"))
    expect not anns.texts(css(".move"))
      .any(move => move.contains("Moss") and move.contains("Goes to ann"))
  })
}

test "the chair puts an exchange to the judges, and later makes it" {
  play(() => {
    it = split_prize(pages: even_pages)
    tab = it.chair.open_tab("/exchanges")
    tab.click(first_card("button", text: "Put it to them"))
    expect it.ann.client.send(Server.exchanges.awaiting_me()) == 1
    expect it.ben.client.send(Server.exchanges.awaiting_me()) == 0
    expect tab.texts(first_card("button")) == ["Make it now", "Withdraw"]
    tab.click(first_card("button", text: "Make it now"))
    tab.click("Make it")
    expect readers_of(it.moss) == ["dev", "ann"]
  })
}

test "when no exchange would help, the screen says what would" {
  play(() => {
    (ann, ben, cat, dev) = (new_judge("ann"), new_judge("ben"), new_judge("cat"), new_judge("dev"))
    _ = (
      new_book("Salt", pages: 500, read_by: [copy ann, ben]),
      new_book("Tide", pages: 200, read_by: [copy cat, dev]),
    )
    tab = ann.client.open_tab("/exchanges")
    expect tab.has_text(css(".empty"), "if the chair asked for another reader on Tide.")

    moss = new_book("Moss", pages: 900)
    expect becomes_true(15s, () => tab.has_text(css(".empty"), "Nobody has taken Moss"))
    cat.take_book(moss)
    expect becomes_true(15s, () => tab.is_visible("ann takes a free place"))
    tab.click("Take it")
    expect readers_of(moss) == ["cat", "ann"]
  })
}

test "a book that needs one reader is only named once it has one" {
  play(() => {
    (ann, _, _) = (new_judge("ann"), new_judge("ben"), new_judge("cat"))
    (chair, solo) = (signed_in("chair"), new_book("Solo", pages: 300, readers: 1))
    tab = chair.open_tab("/exchanges")
    expect tab.count(css(".proposal")) == 0
    expect tab.texts(css(".empty")) == [
      "No exchange would join these circles as the piles stand. They need a book that judges from two circles are free to read together.",
    ]

    chair.send(Server.piles.add(solo, ann.id))
    tab.reload()
    expect tab.has_text(css(".empty"), "One would if the chair asked for another reader on Solo.")
  })
}

test "a judge isn't advised to share a book that they've stepped back from" {
  play(() => {
    (ann, ben, _) = (new_judge("ann"), new_judge("ben"), new_judge("cat"))
    ann.step_back(new_book("Moss", pages: 100))
    _ = new_book("Tide", pages: 200)
    expect ben.client.open_tab("/exchanges").has_text(css(".empty"), "Nobody has taken Moss")
    expect ann.client.open_tab("/exchanges").has_text(css(".empty"), "Nobody has taken Tide")
  })
}

test "the screen doesn't say that no exchange would help, if one has only been declined" {
  play(() => {
    (ann, ben) = (new_judge("ann"), new_judge("ben"))
    _ = new_book("Salt", read_by: [ann])
    tab = ben.client.open_tab("/exchanges")
    tab.click("Decline")
    expect tab.texts(css(".empty"))
      == ["Every exchange that would join these circles has been declined."]
  })
}

test "the screen says that no exchange would help just when none would, whatever is declined" {
  play(() => {
    (ann, ben, cat) = (new_judge("ann"), new_judge("ben"), new_judge("cat"))
    (has_free_place, has_spare_book) = (each(false, true), each(false, true))
    _ = new_book("Salt", readers: if has_free_place { 3 } else { 2 }, read_by: [copy ann, copy ben])
    if has_spare_book { _ = new_book("Tide", read_by: [ann, ben]) }
    if each(false, true) { _ = new_book("Moss", readers: 1, read_by: [copy cat]) }

    tab = cat.client.open_tab("/exchanges")
    loop {
      expect tab.has_text(css("main"), "No exchange would")
        == not (has_free_place or has_spare_book)
      decline = first_card("button", text: "Decline")
      if tab.count(decline) == 0 { break }
      tab.click(decline)
    }
  })
}
