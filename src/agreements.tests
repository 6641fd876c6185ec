// A judge agrees to a book as they saw it.
import test_tabs { css }
import server/scenarios { becomes_true, wait }
import ./details { Title }
import ./exchange { Exchange }
import ./helpers { edit_book, split_prize }
import ./main { play }
import ./offers

with scenarios, test_tabs

test "an offer waits for both judges again once its book's pages change" {
  play(() => {
    it = split_prize()
    from_ann = it.salt_to_cat(it.ann)
    _ = it.cat.agree(from_ann)
    edit_book(it.salt, pages: 900)

    cats = it.cat.client.open_tab("/exchanges")
    expect cats.is_visible("Proposed by cat") and not cats.is_visible("Agreed")
    expect cats.texts(css("nav .badge")) == ["1"]
    expect it.ann.agree(from_ann) is :waiting and it.loads() == [1_100, 1_100, 700, 700]
    expect it.cat.agree(from_ann) is :made and it.loads() == [200, 1_100, 1_600, 700]
  })
}

test "an agreement outlasts a change to the number of readers, or a save that changes nothing" {
  play(() => {
    it = split_prize()
    from_ann = it.salt_to_cat(it.ann)
    _ = it.cat.agree(from_ann)
    edit_book(it.salt, readers: each(3, 2))
    expect it.ann.agree(from_ann) is :made and it.loads() == [200, 300, 800, 700]
  })
}

test "an edit to either book in a swap clears its agreement, and no other offer's" {
  play(() => {
    it = split_prize()
    swap = it.salt_for_moss()
    tide_to_dev = Exchange.hand_over(it.tide, it.ben.id, it.dev.id)
    _ = (it.cat.agree(swap), it.dev.agree(tide_to_dev))

    // Changing it back doesn't bring the agreement back.
    (id, title): (Text, Title) = if each(true, false) {
      (it.salt, "Salt")
    } else {
      (it.moss, "Moss")
    }

    if each(true, false) {
      edit_book(id, title: "Brine")
    } else {
      edit_book(id, author: "Ida Marsh")
    }

    edit_book(id, title: title, author: "Iris Vane")
    expect it.ann.agree(swap) is :waiting and it.ben.agree(tide_to_dev) is :made
  })
}

test "no edit ends a refusal" {
  play(() => {
    it = split_prize()
    edit_book(it.salt, readers: 3)
    free_place = Exchange.free_place(it.salt, it.cat.id)
    it.cat.decline(free_place)
    edit_book(it.salt, title: "Brine", author: "Ida Marsh", pages: 900, readers: 2)
    expect it.cat.refusals() == [free_place]
  })
}

test "an agreement that arrives after its book was edited doesn't count" {
  play(() => {
    it = split_prize()
    from_ann = it.salt_to_cat(it.ann)
    it.chair.send(Server.offers.propose(from_ann))
    cats = it.cat.client.open_tab("/exchanges")
    cats.set_network(:late_request(2s))
    cats.click("Agree")
    edit_book(it.salt, pages: 900)
    cats.set_network(:ok)
    wait(10s)
    expect it.ann.agree(from_ann) is :waiting

    expect becomes_true(15s, () => cats.is_visible("cat: 700 → 1,600 pages"))
    expect cats.has_text(css("body"), "has been edited since you saw it")
    cats.click("Agree")
    expect it.loads() == [200, 1_100, 1_600, 700]
  })
}

test "a judge whose screen changed under them is stopped once, unless only the readers changed" {
  play(() => {
    it = split_prize()
    _ = it.ann.agree(it.salt_to_cat(it.ann))
    cats = it.cat.client.open_tab("/exchanges")
    is_longer = each(true, false)
    edit_book(it.salt, pages: if is_longer { 900 } else { 100 }, readers: 3)
    wait(15s)
    cats.click("Agree")
    if is_longer {
      expect not cats.is_visible("Agreed")
      cats.click("Agree")
      expect cats.is_visible("Agreed")
    } else {
      expect it.loads() == [200, 300, 800, 700]
    }
  })
}
