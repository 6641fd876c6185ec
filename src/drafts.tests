import tasks
import test_tabs { css }
import server/scenarios { becomes_true, kill, start, wait }
import ./account { signed_in }
import ./entries
import ./helpers { Prize, edit_book, entry, events, new_book, new_judge, readers_of, split_prize }
import ./judges
import ./main { play }
import ./offers
import ./people
import ./piles

with scenarios, test_tabs

fn draft() -> ShownDraft { signed_in("chair").send(Server.drafts.show()).shown }

fn look() -> Seen<Text> {
  Seen.of(signed_in("chair").send(Server.drafts.show()).fingerprint)
}

fn accept_as_seen(seen: Seen<Text>) { signed_in("chair").send(Server.drafts.accept(seen)) }

// Such as "ben: Reed", for each new place.
fn given(shown: ShownDraft) -> List<Text> {
  shown.piles.flat_map(pile => pile.new_books.map(it => "{pile.after.name}: {it.edition.title}"))
}

// Ann steps back from a new book, which is a page too long for Cat and just fits Dev.
fn reed_for_ben_and_dev(it: Prize) -> Text {
  reed = new_book("Reed", pages: 500)
  it.ann.step_back(reed)
  it.cat.set_limit(1_199)
  it.dev.set_limit(1_200)
  reed
}

test "a draft joins two circles through a new book, and only the chair sees or accepts it" {
  play(() => {
    it = split_prize()
    _ = new_book("Reed", pages: 500)
    expect given(draft()) == ["ann: Reed", "cat: Reed"] and draft().circle_count == 1
    expect it.loads() == [300, 300, 700, 700]
    expect it.ann.client.post_call(Server.drafts.show()).status() == 403
    expect it.ann.client.post_call(Server.drafts.accept(look())).status() == 403

    earlier = events()
    accept_as_seen(look())
    plan = it.chair.send(Server.overview.show())
    expect plan.is_complete and not plan.is_settled and it.loads() == [800, 300, 1_200, 700]
    expect events()[0] == "Chair accepted a draft, which gave 1 book to ann, 1 book to cat."
    expect events()[1..] == earlier
  })
}

test "a draft respects step backs and limits, to the page" {
  play(() => {
    it = split_prize()
    reed = reed_for_ben_and_dev(it)
    expect given(draft()) == ["ben: Reed", "dev: Reed"]
    accept_as_seen(look())
    expect it.loads() == [300, 800, 700, 1_200]

    it.ben.drop_book(reed)
    it.dev.step_back(reed)
    expect it.loads() == [300, 300, 700, 700]
  })
}

test "a draft that a step back has changed is refused whole, and the new one can be accepted" {
  play(() => {
    it = split_prize()
    reed = reed_for_ben_and_dev(it)
    seen = look()
    it.dev.step_back(reed)
    expect accept_as_seen(seen) fails e and e.message.starts_with("The draft has changed")
    expect readers_of(reed).is_empty() and given(draft()) == ["ben: Reed"]
    accept_as_seen(look())
    expect events()[0] == "Chair accepted a draft, which gave 1 book to ben."
  })
}

test "a draft is refused if anything that it shows has changed, even with the same new readers" {
  play(() => {
    it = split_prize()
    reed = reed_for_ben_and_dev(it)
    seen = look()
    match each(0..7) {
      0 => edit_book(reed, pages: 499)
      1 => edit_book(reed, title: "Rush")
      2 => edit_book(reed, readers: 3)
      3 => edit_book(it.salt, pages: 101)
      4 => edit_book(it.salt, title: "Silt")
      5 => it.ben.set_limit(900)
      else => it.ann.drop_book(it.salt)
    }

    expect accept_as_seen(seen) fails e and e.message.starts_with("The draft has changed")
    expect readers_of(reed).is_empty()
  })
}

test "a draft can still be accepted after a restart, or a change that it doesn't show" {
  play(() => {
    it = split_prize()
    reed = reed_for_ben_and_dev(it)
    seen = look()
    it.ann.set_finished(it.salt, true)
    it.cat.step_back(it.tide)
    kill()
    start([])
    accept_as_seen(seen)
    expect readers_of(reed) == ["ben", "dev"]
    expect it.ann.client.send(Server.judges.pile(it.ann.id)).pages_finished == 100
  })
}

test "a draft that fills nothing says who is kept from the book, and can't be accepted" {
  play(() => {
    it = split_prize()
    reed = new_book("Reed", pages: 500, read_by: [copy it.ben])
    it.ann.step_back(reed)
    it.cat.decline(:free_place(reed, it.cat.id))
    it.dev.set_limit(1_000)
    expect given(draft()).is_empty()
    expect draft().short_books == [
      ShortBook {
        id: reed,
        edition: entry("Reed", pages: 500).edition(),
        places_left: 1,
        stepped_back: ["ann"],
        declined: ["cat"],
        lack_room: ["dev"],
      },
    ]
    expect accept_as_seen(look()) fails e and e.message.contains("fills no place")
    expect it.chair.send(Server.piles.add(reed, it.dev.id)) fails e and e.message.contains("limit")

    it.dev.take_book(reed)
    tab = it.ann.client.open_tab("/")
    expect tab.texts(css(".loads .limit")) == ["Limit 1,000, 200 pages over"]
    expect tab.is_visible("The plan is complete")
  })
}

test "a draft that's accepted just as a judge acts is made whole, or not at all" {
  play(() => {
    simulate(only: [], () => {
      it = split_prize()
      reed = reed_for_ben_and_dev(it)
      (seen, is_taking) = (look(), each(true, false))
      is_accepted = tasks.map_index(3, i => {
        reply = if i < 2 {
          it.chair.post_call(Server.drafts.accept(seen))
        } else if is_taking {
          it.cat.client.post_call(Server.piles.add(reed, it.cat.id))
        } else {
          it.dev.client.post_call(Server.offers.decline(:free_place(reed, it.dev.id)))
        }

        reply.status() == 200
      })

      expect is_accepted.count(is_ok => is_ok) == 1
      expect readers_of(reed).join(" ")
        == if not is_accepted[2] { "ben dev" } else if is_taking { "cat" } else { "" }
    })
  })
}

test "a draft makes room for a book that only one judge can read" {
  play(() => {
    it = split_prize()
    reed = new_book("Reed", pages: 500, readers: 1)
    sedge = new_book("Sedge", pages: 500, readers: 1)
    for judge in [copy it.cat, copy it.dev] {
      judge.step_back(reed)
      judge.step_back(sedge)
    }

    it.ben.step_back(sedge)
    it.ann.set_limit(800)
    expect given(draft()) == ["ann: Sedge", "ben: Reed"] and draft().circle_count == 2
  })
}

test "a draft keeps to the limit of a chair who judges" {
  play(() => {
    ann = new_judge("ann")
    signed_in("chair").send(Server.people.set_role(ann.id, :chair))
    ann.set_limit(99)
    _ = new_book("Reed", readers: 1)
    shown = ann.client.send(Server.drafts.show()).shown
    expect given(shown).is_empty() and shown.short_books.map(it => copy it.lack_room) == [["ann"]]
  })
}

test "150 books are shared evenly among six judges in one circle, the same way after a restart" {
  play(() => {
    for name in ["ann", "ben", "cat", "dev", "eve", "fay"] { _ = new_judge(name) }
    list = List.filled_by(150, i => "Book {i}, A. Writer, 300").join("\n")
    _ = signed_in("chair").send(Server.entries.add_list(list, 2))
    shown = draft()
    expect shown.piles.map(it => (Int(it.new_books.size), it.after.pages)) == [(50, 15_000); 6]
    expect shown.circle_count == 1 and shown.short_books.is_empty()

    kill()
    start([])
    expect draft() == shown
  })
}

// ## The screen

test "the chair reads a draft and accepts it, even if the reply is lost" {
  play(() => {
    it = split_prize()
    expect not it.chair.open_tab("/").is_visible("Fill the rest")
    _ = reed_for_ben_and_dev(it)
    expect not it.ann.client.open_tab("/").is_visible("Fill the rest")
    expect it.ann.client.open_tab("/draft").texts(css("h1")) == ["Only the chair can see that."]

    tab = it.chair.open_tab("/")
    tab.click("Fill the rest")
    tab.click("Leave it")
    tab.click("Fill the rest")
    expect tab.texts(css(".stats dd")) == ["2", "0", "1"]
    expect tab.texts(css(".draft-piles .name")) == ["ann", "ben", "cat", "dev"]
    expect tab.texts(css(".load-change"))
      == ["300 → 300 pages", "300 → 800 pages", "700 → 700 pages", "700 → 1,200 pages"]
    expect tab.texts(css(".limit")) == ["Limit 1,199", "Limit 1,200"]
    expect tab.texts(css(".draft-piles > li:nth-child(even) .book-title")) == ["Reed", "Reed"]
    expect tab.texts(css(".draft-piles > li:nth-child(odd) p")) == ["No new books", "No new books"]
    expect tab.count(css(".island")) == 1
      and tab.count(css(".tie[aria-label='ben and dev share Reed']")) == 1
    expect it.loads() == [300, 300, 700, 700]

    tab.set_network(each(:ok, :lost_reply(1)))
    tab.click("Accept the draft")
    wait(45s)
    expect tab.is_visible("The plan is complete") and it.loads() == [300, 800, 700, 1_200]
    expect events().count(text => text.contains("draft")) == 1
  })
}

test "if the draft changes under the chair, their press is refused and they see the new one" {
  play(() => {
    it = split_prize()
    reed = reed_for_ben_and_dev(it)
    tab = it.chair.open_tab("/draft")
    if each(true, false) {
      it.dev.step_back(reed)
      expect becomes_true(15s, () => tab.count(css(".new-books li")) == 1)
      tab.click("Accept the draft")
    } else {
      tab.set_network(:late_request(5s))
      tab.click("Accept the draft")
      it.dev.step_back(reed)
      tab.set_network(:ok)
      wait(10s)
    }

    expect readers_of(reed).is_empty() and tab.screen().contains("changed")
    expect tab.texts(css(".stats dd"))
      == ["1", "1", "On 1 book, listed below", "2", "They would still read apart"]
    tab.click("Accept the draft")
    expect readers_of(reed) == ["ben"]
  })
}

test "the screen says who is kept from each book, and offers nothing to accept if none is filled" {
  play(() => {
    it = split_prize()
    reed = new_book("Reed", pages: 500, read_by: [copy it.ben])
    it.ann.step_back(reed)
    it.cat.decline(:free_place(reed, it.cat.id))
    it.dev.set_limit(1_000)
    everyone = [copy it.ann, copy it.ben, copy it.cat, copy it.dev]
    _ = new_book("Sedge", pages: 10, readers: 7, read_by: everyone)

    tab = it.chair.open_tab("/draft")
    expect tab.is_disabled("Accept the draft")
    expect tab.texts(css(".stats dd")) == ["0", "4", "On 2 books, listed below", "1"]
    expect tab.texts(css(".short-books .book-title")) == ["Reed", "Sedge"]
    expect tab.texts(css(".kept p")) == [
      "Stepped back: ann",
      "Declined: cat",
      "No room in their limit: dev",
      "Nobody, but it needs more readers than there are judges.",
    ]
  })
}

test "the screen opens with no judges and no books" {
  play(() => {
    expect signed_in("chair").open_tab("/draft").texts(css(".stats dd")) == ["0", "0", "0"]
  })
}
