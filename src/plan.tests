import ./details { Details, ReaderCount }

// A book in a test. `readers` and `stepped_back` have a letter for each judge.
pub fn test_book(
  readers: Str,
  needed: ReaderCount = 2,
  pages: Pages = 100,
  stepped_back: Str = "",
) -> Book {
  Book {
    details: Details { title: "A book", author: "A. Writer", pages, readers_needed: needed },
    readers: Set.of(letters(readers)),
    stepped_back: Set.of(letters(stepped_back)),
  }
}

// The books' ids are "0", "1" and so on.
pub fn test_plan(judges: Str, books: [Book]) -> Plan {
  var plan = Plan { judges: letters(judges), books: Map() }
  for i, entry in books { plan.books["{i}"] = entry }
  plan
}

fn letters(word: Str) -> List<Text> { word.bytes.map(letter => "{Char(letter)}") }

fn spelled(circles: [Set<Text>]) -> List<Text> {
  circles.map(circle => circle.keys().sorted().join(""))
}

test "a chain of shared books connects judges who share none" {
  chain = test_plan("abcd", [test_book("cd"), test_book("bc"), test_book("ab")])
  expect spelled(chain.circles()) == ["abcd"] and chain.is_complete()
}

test "a plan isn't complete while its judges are in two circles, though every book is covered" {
  split = test_plan("abcd", [test_book("ab"), test_book("cd"), test_book("ab")])
  expect spelled(split.circles()) == ["ab", "cd"] and not split.is_complete()
}

test "a plan isn't complete with an idle judge, an open place, or no books" {
  expect not test_plan("abc", [test_book("ab")]).is_complete()
  expect not test_plan("ab", [test_book("ab", needed: 3)]).is_complete()
  expect not test_plan(each("", "a", "ab"), []).is_complete()
  expect test_plan("a", [test_book("a", needed: 1)]).is_complete()
}

test "stepping back from the same book doesn't link two judges" {
  plan = test_plan("abc", [test_book("a", needed: 1, stepped_back: "bc")])
  expect spelled(plan.circles()) == ["a", "b", "c"]
}

test "a load is the pages on one judge's pile" {
  plan =
    test_plan("abc", [test_book("ab", pages: 300), test_book("a", pages: 45, stepped_back: "c")])
  expect plan.judges.map(judge => plan.load(judge)) == [345, 300, 0]
}

// ## Generated plans, with six judges

pub type DrawnJudge = a | b | c | d | e | f

pub data DrawnBook {
  readers: [DrawnJudge; 2],
  third: DrawnJudge?,
  stepped_back: DrawnJudge?,
  has_free_place: Bool,
  length: u8,
}

pub fn drawn_plan(drawn: [DrawnBook]) -> Plan {
  books = drawn.first_items(7).map(it => {
    var readers = Set.of(it.readers.map(judge => Text(judge.name)))
    if it.third is some(third) and it.length % 4 == 0 { readers.add(third.name) }
    away = it.stepped_back?.name else ""
    readers.swap_remove(away)
    needed = max(1, readers.size + if it.has_free_place { 1 } else { 0 })
    test_book(
      readers.keys().join(""),
      needed: needed,
      pages: 50 + Int(it.length),
      stepped_back: away,
    )
  })

  test_plan("abcdef", books)
}

// A slow, plain way to find the circles: each judge keeps the lowest label of anyone they read
// with.
fn labels(plan: Plan) -> Map<Text, Text> {
  var label = Map.of(plan.judges, judge => (copy judge, copy judge))
  for _ in plan.judges {
    for _, entry in plan.books {
      lowest = entry.readers.map(judge => copy label[judge]).min() else continue
      for judge in entry.readers { label[judge] = lowest }
    }
  }

  label
}

test "the circles match a plain model" (drawn: List<DrawnBook>) {
  plan = drawn_plan(drawn)
  label = labels(plan)
  expected = plan.judges.group_by(judge => copy label[judge]).values().map(group => group.join(""))
  expect spelled(plan.circles()) == expected
  expect plan.is_connected() == (expected.size == 1)
}
