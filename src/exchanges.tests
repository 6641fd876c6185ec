import test_tabs { css, role }
import server/scenarios { becomes_true, wait }
import ./account { signed_in }
import ./helpers { new_book, new_judge, readers_of }
import ./main { play }
import ./offers { two_circles }

with scenarios, test_tabs

fn first_card(part: Str, text: Str? = none) -> Text {
  css(".proposal:first-of-type {part}", text: text)
}

test "one judge proposes a suggested swap, the other agrees, and the plan is complete" {
  play(() => {
    it = two_circles()
    anns = it.ann.client.open_tab("/")
    anns.click("See what would join them")
    expect anns.texts(css(".proposal h3"))
      == ["ann and cy", "ann and di", "bo and cy", "bo and di"].map(pair => "{pair} swap books")
    expect anns.texts(first_card(".book-title")) == ["Salt", "Moth"]
    expect anns.texts(first_card(".move p"))
      == ["Goes to cy, to read with bo", "Goes to ann, to read with di"]
    expect anns.texts(first_card(".load-change")) == ["ann: 700 → 680 pages", "cy: 700 → 720 pages"]
    expect anns.count(css(".proposal button", text: "Propose")) == 2
    for (one, other) in [("cy", "bo"), ("ann", "di")] {
      expect anns.count(css(".new-tie[aria-label='Would link {one} and {other}']")) == 1
    }

    anns.click(first_card("button", text: "Propose"))
    expect anns.texts(first_card("button")) == ["Withdraw"] and anns.count(css("nav .badge")) == 0
    expect it.bo.client.open_tab("/exchanges").count(first_card("button")) == 0

    cys = it.cy.client.open_tab("/exchanges")
    expect cys.texts(css("nav .badge")) == ["1"] and cys.is_visible("Proposed by ann")
    cys.set_network(each(:ok, :lost_reply(1)))
    cys.click("Agree")
    wait(45s)
    expect cys.has_text(css("main"), "No exchange is needed")
    expect readers_of(it.salt) == ["bo", "cy"]
    anns.click("Plan")
    expect anns.is_visible("The plan is complete")
  })
}

test "the map shows the links of whichever exchange is pointed at" {
  play(() => {
    tab = two_circles().ann.client.open_tab("/exchanges")
    tab.hover(css(".proposal h3", text: "bo and di swap books"))
    expect tab.texts(css(".previewed h3")) == ["bo and di swap books"]
      and tab.count(css(".new-tie")) == 2
    expect tab.is_visible(role(:img, "Would link di and ann"))
      and tab.is_visible(role(:img, "Would link bo and cy"))
  })
}

test "a declined swap gives way to the next best, until the judge reconsiders" {
  play(() => {
    tab = two_circles().ann.client.open_tab("/exchanges")
    tab.click(first_card("button", text: "Decline"))
    expect tab.is_visible("Declined by ann") and tab.count(css("nav .badge")) == 0
    expect tab.texts(first_card(".book-title")) == ["Fen", "Ash"]
    tab.click("Reconsider")
    expect tab.texts(first_card(".book-title")) == ["Salt", "Moth"]
  })
}

test "an offer leaves everyone's screen when its taker steps back, and a late answer is refused" {
  play(() => {
    it = two_circles()
    _ = it.ann.agree(it.swap())
    (anns, cys) = (it.ann.client.open_tab("/exchanges"), it.cy.client.open_tab("/exchanges"))
    cys.set_network(:late_request(2s))
    cys.click("Agree")
    it.ann.step_back(it.moth)
    expect becomes_true(10s, () => cys.has_text(css("body"), "that exchange no longer applies"))
    expect becomes_true(10s, () => not anns.is_visible("On offer"))
    expect not anns.texts(css(".move"))
      .any(move => move.contains("Moth") and move.contains("Goes to ann"))
  })
}

test "the chair puts an exchange to the judges, and later makes it" {
  play(() => {
    it = two_circles()
    tab = signed_in("chair").open_tab("/exchanges")
    tab.click(first_card("button", text: "Put it to them"))
    expect it.ann.client.send(Server.exchanges.awaiting_me()) == 1
    expect it.bo.client.send(Server.exchanges.awaiting_me()) == 0
    expect tab.texts(first_card("button")) == ["Make it now", "Withdraw"]
    tab.click(first_card("button", text: "Make it now"))
    tab.click("Make it")
    expect readers_of(it.moth) == ["di", "ann"]
  })
}

test "when no exchange would help, the screen says what would" {
  play(() => {
    (ann, bo, cy, di) = (new_judge("ann"), new_judge("bo"), new_judge("cy"), new_judge("di"))
    _ = (
      new_book("Salt", pages: 500, read_by: [copy ann, bo]),
      new_book("Fen", pages: 200, read_by: [copy cy, di]),
    )
    tab = ann.client.open_tab("/exchanges")
    expect tab.has_text(css(".empty"), "if the chair asked for another reader on Fen.")

    moth = new_book("Moth", pages: 900)
    expect becomes_true(15s, () => tab.has_text(css(".empty"), "Nobody has taken Moth"))
    cy.take_book(moth)
    expect becomes_true(15s, () => tab.is_visible("ann takes a free place"))
    tab.click("Take it")
    expect readers_of(moth) == ["cy", "ann"]
  })
}

test "a judge isn't advised to share a book that they've stepped back from" {
  play(() => {
    (ann, bo, _) = (new_judge("ann"), new_judge("bo"), new_judge("cy"))
    ann.step_back(new_book("Moth", pages: 100))
    _ = new_book("Fen", pages: 200)
    expect bo.client.open_tab("/exchanges").has_text(css(".empty"), "Nobody has taken Moth")
    expect ann.client.open_tab("/exchanges").has_text(css(".empty"), "Nobody has taken Fen")
  })
}

test "the screen doesn't say that no exchange would help, if one has only been declined" {
  play(() => {
    (ann, bo) = (new_judge("ann"), new_judge("bo"))
    _ = new_book("Salt", read_by: [ann])
    tab = bo.client.open_tab("/exchanges")
    tab.click("Decline")
    expect tab.texts(css(".empty"))
      == ["Every exchange that would join these circles has been declined."]
  })
}

test "the screen says that no exchange would help just when none would, whatever is declined" {
  play(() => {
    (ann, bo, cy) = (new_judge("ann"), new_judge("bo"), new_judge("cy"))
    (has_free_place, has_spare_book) = (each(false, true), each(false, true))
    _ = new_book("Salt", readers: if has_free_place { 3 } else { 2 }, read_by: [copy ann, copy bo])
    if has_spare_book { _ = new_book("Fen", read_by: [ann, bo]) }
    if each(false, true) { _ = new_book("Moth", readers: 1, read_by: [copy cy]) }

    tab = cy.client.open_tab("/exchanges")
    loop {
      expect tab.has_text(css("main"), "No exchange would")
        == not (has_free_place or has_spare_book)
      decline = first_card("button", text: "Decline")
      if tab.count(decline) == 0 { break }
      tab.click(decline)
    }
  })
}
