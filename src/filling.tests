import random
import ./plan { test_book, test_plan }

fn readers(plan: Plan) -> List<Text> {
  plan.books.map((_, entry) => entry.readers.keys().sorted().join(""))
}

test "a draft fills nothing if there are no judges, no books or no open places" {
  for plan in [
    test_plan("", [test_book("")]),
    test_plan("ab", []),
    test_plan("abc", [test_book("ab")]),
  ] {
    expect fill(plan, Set()) == plan
  }
}

test "joining circles comes before even loads" {
  plan =
    test_plan("abc", [test_book("ab"), test_book("c", needed: 1, pages: 9_000), test_book("a")])
  expect readers(fill(plan, Set())) == ["ab", "c", "ac"]
}

test "filling a place comes before joining circles" {
  // Only "c" can read the last book, and hasn't room for both.
  var plan = test_plan("abc", [
    test_book("ab"),
    test_book("a"),
    test_book("", needed: 1, stepped_back: "ab"),
  ])
  plan.limits["c"] = 100
  expect readers(fill(plan, Set())) == ["ab", "ab", "c"]
}

test "a limit is spent on several short books, and not on one long one" {
  var plan =
    test_plan("a", [900, 300, 300, 400].map(pages => test_book("", needed: 1, pages: pages)))
  plan.limits["a"] = 1_000
  expect readers(fill(plan, Set())) == ["", "a", "a", "a"]
}

// ## Generated plans, where every pass is tried the slow way

test "a draft only adds readers who may be given the book, and no one pass would improve it" (
  seed: u64,
) {
  var rng = random.new(seed)
  for _ in 0..5 {
    (plan, declined) = drawn_prize(edit rng)
    filled = fill(plan, declined)
    for id, entry in plan.books {
      expect Book { ..filled.books[id], readers: entry.readers } == entry
      expect filled.books[id].readers.has_all(entry.readers)
    }

    expect not has_fillable_place(filled, declined)
    for id, entry in filled.books {
      for holder in entry.readers.difference(plan.books[id].readers) {
        expect_no_pass_helps(filled, declined, id, holder)
      }
    }
  }
}

fn expect_no_pass_helps(filled: Plan, declined: Set<Place>, id: Text, holder: Text) {
  var freed = copy filled
  freed.books[id] = filled.books[id].without_reader(holder)
  expect may_be_given(freed, declined, holder, id)

  for taker in filled.judges {
    if taker == holder or not may_be_given(freed, declined, taker, id) { continue }
    var passed = copy freed
    passed.books[id] = freed.books[id].with_reader(taker)
    expect not has_fillable_place(passed, declined)
    expect passed.circles().size >= filled.circles().size

    is_closer = (passed.load(holder) - passed.load(taker)).abs()
      < (filled.load(holder) - filled.load(taker)).abs()
    expect not is_closer or passed.circles().size > filled.circles().size
  }
}

fn may_be_given(plan: Plan, declined: Set<Place>, judge: Text, id: Text) -> Bool {
  entry = plan.books[id]
  entry.readers.size < entry.details.readers_needed
    and not entry.readers.has(judge)
    and not entry.stepped_back.has(judge)
    and not declined.has((judge, id))
    and (plan.limits.get(judge).map(most => plan.load(judge) + entry.details.pages <= most)
      else true)
}

fn has_fillable_place(plan: Plan, declined: Set<Place>) -> Bool {
  plan.books.any((id, _) => plan.judges.any(judge => may_be_given(plan, declined, judge, id)))
}

test "the draft doesn't depend on the order in which judges took their books" (seed: u64) {
  var rng = random.new(seed)
  (plan, declined) = drawn_prize(edit rng)
  var reordered = copy plan
  for id, entry in plan.books {
    reordered.books[id] = Book { ..entry, readers: Set.of(entry.readers.keys().reversed()) }
  }

  expect fill(reordered, declined) == fill(plan, declined)
}

// Round page counts make ties, and limits that are only just met.
fn drawn_prize(edit rng: random.Rng) -> (Plan, Set<Place>) {
  var plan = test_plan("abcdefg"[..1 + rng.below(7)], []), declined = Set<Place>()
  step = [1, 50][rng.below(2)]
  for number in 0..rng.below(12) {
    needed = 1 + rng.below(3)
    var readers = "", away = ""
    for judge in plan.judges {
      match rng.below(8) {
        0 if readers.size < needed => readers.add(judge)
        1 => away.add(judge)
        2 => declined.add((judge, "{number}"))
        else => {}
      }
    }

    pages = step * (1 + rng.below(300 / step))
    plan.books["{number}"] = test_book(readers, needed: needed, pages: pages, stepped_back: away)
  }

  for judge in copy plan.judges {
    if rng.below(3) > 0 { plan.limits[judge] = step * (1 + rng.below(800 / step)) }
  }

  (plan, declined)
}
