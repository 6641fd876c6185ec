import ./book { Book }
import ./plan { DrawnBook, DrawnJudge, drawn_plan, test_book, test_plan }

fn best(plan: Plan) -> Exchange? { copy suggest(plan, Set(), Set(), "", 1).first() }

test "a free place on another circle's book comes first, for the judge with the lightest load" {
  plan = test_plan("abcd", [
    test_book("ab", needed: 3),
    test_book("cd"),
    test_book("cd"),
    test_book("c", needed: 1),
  ])
  expect best(plan) == some(:free_place("0", "d"))
}

test "a judge who has no books is handed one that the giver can spare" {
  // Only "b" links to "c", so "b" can spare just what they share with "a".
  plan = test_plan("abcd", [
    test_book("bc", pages: 400),
    test_book("ab", pages: 300),
    test_book("ab", pages: 50),
  ])
  expect best(plan) == some(:hand_over("1", "b", "d"))
}

test "judges whose loads are even are offered a swap of books of about the same length" {
  plan = test_plan("abcd", [
    test_book("ab", pages: 500),
    test_book("ab", pages: 200),
    test_book("cd", pages: 490),
    test_book("cd", pages: 210),
  ])

  expect best(plan) == some(:swap("0", "a", "c", "2"))
}

test "a swap that would only make two other circles isn't suggested" {
  expect best(test_plan("abcd", [test_book("ab"), test_book("cd")])) is none
}

test "nobody is offered a book that they've stepped back from, or asked for one they've finished" {
  expect best(test_plan("abc", [test_book("ab"), test_book("ab")])) is not none
  finished = Book { ..test_book("ab"), finished: Set.of(["a", "b"]) }
  expect best(test_plan("abc", [test_book("ab", needed: 3, stepped_back: "c"), finished])) is none
}

test "a judge's own exchanges come first, even if they aren't the best" {
  plan = test_plan("abcd", [test_book("ab", needed: 3), test_book("c", needed: 1)])
  expect suggest(plan, Set(), Set(), "c", 2) == [:free_place("0", "c"), :free_place("0", "d")]
}

test "a swap has one key, whichever side it's written from" {
  expect Exchange.swap("0", "a", "b", "1").key() == Exchange.swap("1", "b", "a", "0").key()
  expect Exchange.swap("0", "a", "b", "1").key() != Exchange.swap("1", "a", "b", "0").key()
}

// Tries every exchange that could be written down.
fn every_joining_key(plan: Plan, declined: Set<Place>) -> Set<Text> {
  var all = List<Exchange>()
  for id, entry in plan.books {
    for taker in plan.judges {
      all.push(:free_place(id, taker))
      for giver in entry.readers {
        all.push(:hand_over(id, giver, taker))
        for returned_id in plan.pile(taker).keys() {
          all.push(:swap(id, giver, taker, returned_id))
        }
      }
    }
  }

  all.retain(it => declined.all(((judge, id)) => not it.adds(judge, id)))
  all.retain(
    it => it.made_on(plan) is some(afterward) and plan.limits.all((judge, most) => {
      afterward.load(judge) <= most or afterward.load(judge) <= plan.load(judge)
    })
  )
  Set.of(all.filter(it => it.joins_circles(plan)).map(it => it.key()))
}

test "turning down each suggestion in turn brings up just the exchanges that join circles" (
  drawn: List<DrawnBook>,
  refusals: List<(DrawnJudge, u8)>,
  rooms: List<(DrawnJudge, u8)>,
) {
  var plan = drawn_plan(drawn)
  for (judge, room) in rooms.first_items(4) {
    plan.limits[judge.name] = max(1, plan.load(judge.name) + Int(room) - 50)
  }

  declined =
    Set.of(refusals.first_items(8).map(((judge, book)) => (Text(judge.name), "{book % 7}")))
  var known = Set<Text>()
  loop {
    found = candidates(plan, known, declined)
    if found.is_empty() { break }
    for candidate in found { expect known.add(candidate.exchange.key()) }
  }

  expect known == every_joining_key(plan, declined)
}

test "a suggestion takes no reader from a book, and parts no judges who were connected" (
  drawn: List<DrawnBook>,
) {
  plan = drawn_plan(drawn)
  for exchange in suggest(plan, Set(), Set(), "a", 6) {
    afterward = exchange.made_on(plan) else panic("it can be made")
    expect plan.books.all((id, entry) => afterward.books[id].readers.size >= entry.readers.size)
    expect plan.circles().all(circle => afterward.circles().any(joined => joined.has_all(circle)))
  }
}

test "a book isn't named as a bridge if only one circle is free to read it" {
  pairs = [test_book("ab", pages: 10, stepped_back: "cd"), test_book("cd", pages: 900)]
  expect book_to_bridge(test_plan("abcd", pairs), Set(), "a") == "1"
  expect book_to_bridge(
    test_plan("ab", [test_book("", stepped_back: "b"), test_book("", needed: 1)]),
    Set(),
    "a",
  ) is none
}

test "a book isn't named as a bridge to someone who declined it, or if the other circle has" {
  pairs = test_plan("abcd", [test_book("ab", pages: 10), test_book("cd", pages: 900)])
  expect book_to_bridge(pairs, Set.of([("c", "0")]), "a") == "0"
  expect book_to_bridge(pairs, Set.of([("c", "0"), ("d", "0")]), "a") == "1"

  unread = test_plan("abc", [test_book("", pages: 10), test_book("", pages: 900)])
  expect book_to_bridge(unread, Set.of([("a", "0")]), "a") == "1"
  expect book_to_bridge(unread, Set.of([("a", "0")]), "b") == "0"
}

test "a book isn't named as a bridge if the other circle has no room for it" {
  var pairs = test_plan("abcd", [test_book("ab", pages: 10), test_book("cd", pages: 900)])
  pairs.limits = Map.of_pairs([("a", 1), ("b", 1), ("c", 909), ("d", 910)])
  expect book_to_bridge(pairs, Set(), "a") == "0"
  pairs.limits["d"] = 909
  expect book_to_bridge(pairs, Set(), "a") is none
}
