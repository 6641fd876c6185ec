import test_tabs { css }
import server/scenarios { becomes_true }
import ./account { signed_in }
import ./helpers { new_book, new_judge }
import ./main { play }

with scenarios, test_tabs

test "a new plan tells the chair what to do, and a judge what to expect" {
  play(() => {
    tab = signed_in("chair").open_tab("/")
    expect tab.texts(css(".conditions h2")) == ["Enter the books", "Seat the judges"]
    expect tab.count(css(".met")) == 0
    expect new_judge("ann").client
      .open_tab("/")
      .has_text(css("main"), "hasn't entered any books yet")
    expect becomes_true(15s, () => tab.texts(css(".met h2")) == ["Seat the judges"])
  })
}

test "the loads count each judge's own pages, against an even share" {
  play(() => {
    (ann, bo, cy) = (new_judge("ann"), new_judge("bo"), new_judge("cy"))
    _ = new_book("Salt", pages: 300, read_by: [copy ann, copy bo])
    _ = new_book("Fen", pages: 700, readers: 3, read_by: [bo])
    cy.step_back(new_book("Moth", pages: 101, readers: 1))

    // The places come to 600 + 2,100 + 101 pages, and a third of that is 933.7.
    tab = ann.client.open_tab("/")
    expect tab.is_visible("The line marks an even share, which is 934 pages.")
    expect tab.texts(css(".loads .name")) == ["bo", "ann (you)", "cy"]
    expect tab.texts(css(".loads .figures"))
      == ["2 books, 1,000 pages", "1 book, 300 pages", "0 books, 0 pages"]
    expect tab.attribute(css(".loads li:nth-child(2) .bar"), "style")?.contains("30%") == true
    expect tab.attribute(css(".loads li:nth-child(2) .share"), "style")?.contains("93%") == true
    expect tab.texts(css(".conditions h2"))
      == ["2 books need readers", "The judges are in 2 separate circles"]
    expect tab.has_text(css(".conditions"), "3 places are still open.")
  })
}

test "the plan is called complete only once it's both covered and connected" {
  play(() => {
    (ann, bo, cy) = (new_judge("ann"), new_judge("bo"), new_judge("cy"))
    _ = new_book("Salt", read_by: [copy ann, copy bo])
    _ = new_book("Fen", readers: 1, read_by: [copy cy])
    tab = ann.client.open_tab("/")
    expect tab.is_visible("The plan isn't complete yet")
    expect tab.texts(css(".met h2")) == ["Every book has its readers"]

    moth = new_book("Moth", readers: 3, read_by: [bo, cy])
    expect becomes_true(
      15s,
      () => tab.texts(css(".met h2")) == ["Shared books connect all the judges"],
    )
    expect tab.is_visible("The plan isn't complete yet")

    ann.take_book(moth)
    expect becomes_true(15s, () => tab.is_visible("The plan is complete"))
  })
}

test "a book that too few judges are free to read is pointed out" {
  play(() => {
    (ann, bo) = (new_judge("ann"), new_judge("bo"))
    bo.step_back(new_book("Salt", read_by: [copy ann]))
    bo.step_back(new_book("Fen", readers: 1))
    expect ann.client.open_tab("/").texts(css(".unfillable a")) == ["Salt"]
  })
}

test "a link leads from the plan to the books that the judge could take" {
  play(() => {
    ann = new_judge("ann")
    _ = (new_book("Salt", readers: 1, read_by: [copy ann]), new_book("Fen", readers: 1))
    tab = ann.client.open_tab("/")
    tab.click("Fill one")
    expect tab.texts(css("tbody .book-title")) == ["Fen"]
  })
}

test "the map has an island for each circle, and a line for each two judges who share a book" {
  play(() => {
    (ann, bo, cy) = (new_judge("ann"), new_judge("bo"), new_judge("cy"))
    (di, ed, _) = (new_judge("di"), new_judge("ed"), new_judge("flo"))
    _ = new_book("Salt", read_by: [copy ann, copy cy])
    _ = new_book("Fen", readers: 3, read_by: [ed, copy cy, copy ann])
    ann.step_back(new_book("Moth", read_by: [bo, di]))

    tab = ann.client.open_tab("/")
    expect tab.count(css(".island")) == 3
    expect tab.texts(css(".tie text")) == ["2", "1", "1", "1"]
    for name in ["ann, in circle 1", "bo, in circle 2", "ed, in circle 1", "flo, in circle 3"] {
      expect tab.is_visible(name)
    }

    for (one, other, titles) in [
      ("ann", "cy", "Salt, Fen"), ("ann", "ed", "Fen"), ("bo", "di", "Moth"), ("cy", "ed", "Fen"),
    ] {
      line = css("[aria-label='{one} and {other} share {titles}'] line")
      expect tab.attribute(line, "x1") == tab.attribute(dot(one), "cx")
      expect tab.attribute(line, "y1") == tab.attribute(dot(one), "cy")
      expect tab.attribute(line, "x2") == tab.attribute(dot(other), "cx")
      expect tab.attribute(line, "y2") == tab.attribute(dot(other), "cy")
    }

    tab.hover("ed, in circle 1")
    expect tab.count(css(".tie.faint")) == 2
    tab.click("ed, in circle 1")
    expect tab.is_visible("ed's pile")
  })
}

test "a link counts all the books that two judges share, and names four" {
  play(() => {
    (ann, bo) = (new_judge("ann"), new_judge("bo"))
    for title in ["A", "B", "C", "D", "E", "F"] {
      _ = new_book(title, read_by: [copy ann, copy bo])
    }

    tab = ann.client.open_tab("/")
    expect tab.texts(css(".tie text")) == ["6"]
    expect tab.attribute(css(".tie"), "aria-label") == "ann and bo share A, B, C, D and 2 more"
  })
}

fn dot(name: Str) -> Text { css(".dot[aria-label^='{name},'] circle") }
