import server/scenarios { kill, start }
import ./account { signed_in }
import ./entries
import ./helpers { Prize, new_book, new_judge, split_prize }
import ./main { play }
import ./people

with scenarios

fn draft() -> ShownDraft { signed_in("chair").send(Server.drafts.show()) }

// Such as "ben: Reed", for each new place.
fn given(shown: ShownDraft) -> List<Text> {
  shown.piles.flat_map(pile => pile.new_books.map(it => "{pile.after.name}: {it.edition.title}"))
}

// Ann steps back from a new book, which is a page too long for Cat and just fits Dev.
fn reed_for_ben_and_dev(it: Prize) -> Text {
  reed = new_book("Reed", pages: 500)
  it.ann.step_back(reed)
  it.cat.set_limit(1_199)
  it.dev.set_limit(1_200)
  reed
}

test "a draft joins two circles through a new book, and only the chair sees it" {
  play(() => {
    it = split_prize()
    _ = new_book("Reed", pages: 500)
    expect given(draft()) == ["ann: Reed", "cat: Reed"] and draft().circle_count == 1
    expect it.loads() == [300, 300, 700, 700]
    expect it.ann.client.post_call(Server.drafts.show()).status() == 403
  })
}

test "a draft respects step backs and limits, to the page" {
  play(() => {
    it = split_prize()
    _ = reed_for_ben_and_dev(it)
    expect given(draft()) == ["ben: Reed", "dev: Reed"]
  })
}

test "a draft makes room for a book that only one judge can read" {
  play(() => {
    it = split_prize()
    reed = new_book("Reed", pages: 500, readers: 1)
    sedge = new_book("Sedge", pages: 500, readers: 1)
    for judge in [copy it.cat, copy it.dev] {
      judge.step_back(reed)
      judge.step_back(sedge)
    }

    it.ben.step_back(sedge)
    it.ann.set_limit(800)
    expect given(draft()) == ["ann: Sedge", "ben: Reed"] and draft().circle_count == 2
  })
}

test "a draft keeps to the limit of a chair who judges" {
  play(() => {
    ann = new_judge("ann")
    signed_in("chair").send(Server.people.set_role(ann.id, :chair))
    ann.set_limit(99)
    _ = new_book("Reed", readers: 1)
    shown = ann.client.send(Server.drafts.show())
    expect given(shown).is_empty() and shown.short_books.map(it => copy it.lack_room) == [["ann"]]
  })
}

test "150 books are shared evenly among six judges in one circle, the same way after a restart" {
  play(() => {
    for name in ["ann", "ben", "cat", "dev", "eve", "fay"] { _ = new_judge(name) }
    list = List.filled_by(150, i => "Book {i}, A. Writer, 300").join("\n")
    _ = signed_in("chair").send(Server.entries.add_list(list, 2))
    shown = draft()
    expect shown.piles.map(it => (Int(it.new_books.size), it.after.pages)) == [(50, 15_000); 6]
    expect shown.circle_count == 1 and shown.short_books.is_empty()

    kill()
    start([])
    expect draft() == shown
  })
}
