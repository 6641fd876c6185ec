// A judge agrees to a book as they saw it.
import test_tabs { css }
import server/scenarios
import ./book { Details }
import ./helpers { entry, split_prize }
import ./main { play }

with scenarios, test_tabs

test "an offer waits for both judges again once its book's pages change" {
  play(() => {
    it = split_prize()
    from_ann = it.salt_to_cat(it.ann)
    _ = it.cat.agree(from_ann)
    it.change(it.salt, entry("Salt", pages: 900))

    cats = it.cat.client.open_tab("/exchanges")
    expect cats.is_visible("Proposed by cat") and not cats.is_visible("Agreed")
    expect cats.texts(css("nav .badge")) == ["1"]
    expect it.ann.agree(from_ann) is :waiting and it.loads() == [1_100, 1_100, 700, 700]
    expect it.cat.agree(from_ann) is :made and it.loads() == [200, 1_100, 1_600, 700]
  })
}

test "an agreement outlasts a change to the number of readers, or a save that changes nothing" {
  play(() => {
    it = split_prize()
    from_ann = it.salt_to_cat(it.ann)
    _ = it.cat.agree(from_ann)
    it.change(it.salt, entry("Salt", readers: each(3, 2)))
    expect it.ann.agree(from_ann) is :made and it.loads() == [200, 300, 800, 700]
  })
}
