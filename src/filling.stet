// The search for readers to fill the open places.
//
// It gives out every place that it can, and then passes new places from judge to judge for as long
// as that helps. Each pass fills a place, or else leaves fewer circles, or else lowers the sum of
// the loads' squares, so the search ends. It doesn't try two passes at once.
import ./book { Book }
import ./exchange { Place }
import ./plan { Limit, Plan }

// The plan as the draft would leave it.
pub fn fill(plan: Plan, declined: Set<Place>) -> Plan {
  claim only_adds_readers(plan, result, declined) and plan.is_within_limits(result)

  // The search isn't proved, so its answer is checked.
  var filled = copy plan
  for (judge, id) in new_places(plan, declined) {
    invariant only_adds_readers(plan, filled, declined)

    entry = filled.books[id]
    is_free = entry.obstacle_for(judge) is none and not declined.has((judge, id))
    if not is_free or not plan.judges.has(judge) {
      panic("a draft only gives places that are open")
    }

    filled.books[id] = entry.with_reader(judge)
  }

  if not plan.keeps_limits(filled) { panic("a draft breaks no limit") }
  filled
}

// Each new reader is on the panel, and hasn't stepped back from the book or declined it.
pub spec fn only_adds_readers(plan: Plan, filled: Plan, declined: Set<Place>) -> Bool {
  identical(filled.judges, plan.judges) and every id: Text {
    match (plan.books.get(id), filled.books.get(id)) {
      (some(was), some(now)) => only_gains_readers(was, now) and every judge in now.readers {
        was.readers.has(judge)
          or (plan.judges.has(judge)
            and not was.stepped_back.has(judge)
            and not declined.has((judge, id)))
      }
      (was, now) => was is none and now is none
    }
  }
}

pub spec fn only_gains_readers(was: Book, now: Book) -> Bool {
  identical(now.details, was.details)
    and identical(now.finished, was.finished)
    and identical(now.stepped_back, was.stepped_back)
    and now.is_withdrawn == was.is_withdrawn
    and every judge in was.readers { now.readers.has(judge) }
}

// Giving out the longest books first leaves the loads more even, but the shortest first may fit
// more of them within the limits.
fn new_places(plan: Plan, declined: Set<Place>) -> List<Place> {
  ids = plan.books.filter((_, entry) => entry.places_left() > 0).keys()
  longest_first = ids.sorted_by(id => (-plan.books[id].details.pages, id[..]))
  found = search(plan, declined, longest_first)
  if found.size == ids.sum(id => plan.books[id].places_left()) { return found }
  other = search(plan, declined, longest_first.reversed())
  if other.size > found.size { other } else { found }
}

fn search(plan: Plan, declined: Set<Place>, ids: [Text]) -> List<Place> {
  var draft = Search(plan, declined, ids)
  loop {
    draft.give_out_places()
    if not draft.pass_places_on() { break }
  }

  draft.books.flat_map(it => it.new_readers.map(judge => (copy plan.judges[judge], copy it.id)))
}

// Here a judge is their position in the plan's `judges`, and a book its position in `books`.
data Search {
  loads: List<Int>,
  limits: List<Limit?>,
  shared: List<List<Int>>,  // How many books each two judges share.
  books: List<BookToFill>,
}

data BookToFill {
  id: Text,
  pages: Int,
  places_left: Int,
  old_readers: List<Int>,
  new_readers: List<Int> = [],
  is_free: List<Bool>,  // By judge: they don't read it, and haven't stepped back or declined it.
}

fn Search.new(plan: Plan, declined: Set<Place>, ids: [Text]) -> Search {
  var shared = List.filled(plan.judges.size, List.filled(plan.judges.size, 0))
  for _, entry in plan.books {
    readers = reader_positions(plan, entry)
    for one in readers {
      for other in readers { shared[one][other] += 1 }
    }
  }

  books = ids.map(id => {
    entry = plan.books[id]
    BookToFill {
      id,
      pages: entry.details.pages,
      places_left: entry.places_left(),
      old_readers: reader_positions(plan, entry),
      is_free: plan.judges.map(it => entry.obstacle_for(it) is none and not declined.has((it, id))),
    }
  })

  Search {
    loads: plan.judges.map(judge => plan.load(judge)),
    limits: plan.judges.map(judge => copy plan.limits.get(judge)),
    shared,
    books,
  }
}

fn reader_positions(plan: Plan, entry: Book) -> List<Int> {
  entry.readers.map(judge => plan.judges.find(judge) else panic("only judges hold places"))
}

fn Search.give_out_places(edit self) {
  for book in 0..@books.size {
    while @books[book].places_left > 0 {
      judge = @best_taker(book, @linked_to(book)) else break
      @give(book, judge)
    }
  }
}

// Tries each new place once, and returns whether any was passed on.
fn Search.pass_places_on(edit self) -> Bool {
  var has_passed = false
  for book in 0..@books.size {
    for holder in copy @books[book].new_readers {
      if @pass_on(book, holder) { has_passed = true }
    }
  }

  has_passed
}

fn Search.pass_on(edit self, book: Int, holder: Int) -> Bool {
  @take_away(book, holder)
  linked = @linked_to(book)
  if @best_taker(book, linked, except: holder) is some(taker) {
    instead = @other_book_for(holder, book)
    if instead is not none or @rank(taker, linked) < @rank(holder, linked) {
      @give(book, taker)
      if instead is some(other) { @give(other, holder) }
      return true
    }
  }

  @give(book, holder)
  false
}

fn Search.can_take(self, book: Int, judge: Int) -> Bool {
  entry = @books[book]
  if entry.places_left == 0 or not entry.is_free[judge] { return false }
  limit = @limits[judge] else return true
  @loads[judge] + entry.pages <= limit
}

// Someone who has no limit is kept from no book by the ones that they hold.
fn Search.other_book_for(self, judge: Int, given_up: Int) -> Int? {
  if @limits[judge] is none { return none }
  for book in 0..@books.size {
    if book != given_up and @can_take(book, judge) { return book }
  }

  none
}

// A lower rank is better: someone who would join two circles, and then the lightest load.
fn Search.rank(self, judge: Int, linked: [Bool]) -> (Bool, Int) { (linked[judge], @loads[judge]) }

fn Search.best_taker(self, book: Int, linked: [Bool], except: Int? = none) -> Int? {
  var best: Int? = none
  for judge in 0..@loads.size {
    if except == judge or not @can_take(book, judge) { continue }
    if best is some(so_far) and @rank(so_far, linked) <= @rank(judge, linked) { continue }
    best = judge
  }

  best
}

// Whether each judge is in the same circle as a book's readers.
fn Search.linked_to(self, book: Int) -> List<Bool> {
  var to_visit = @books[book].readers()
  var linked = List.filled(@loads.size, false)
  for judge in to_visit { linked[judge] = true }

  var unlinked_count = linked.size - to_visit.size
  while unlinked_count > 0 and to_visit.pop() is some(judge) {
    for other, count in @shared[judge] {
      if count == 0 or linked[other] { continue }
      linked[other] = true
      unlinked_count -= 1
      to_visit.push(other)
    }
  }

  linked
}

fn BookToFill.readers(self) -> List<Int> { @old_readers + @new_readers }

fn Search.give(edit self, book: Int, judge: Int) {
  @tally(book, judge, 1)
  @books[book].new_readers.push(judge)
  @books[book].is_free[judge] = false
}

fn Search.take_away(edit self, book: Int, judge: Int) {
  @books[book].new_readers.retain(other => other != judge)
  @books[book].is_free[judge] = true
  @tally(book, judge, -1)
}

// `places` is 1 for a judge who is joining a book's readers, and -1 for one who has left them.
fn Search.tally(edit self, book: Int, judge: Int, places: Int) {
  @books[book].places_left -= places
  @loads[judge] += places * @books[book].pages
  for other in @books[book].readers() {
    @shared[judge][other] += places
    @shared[other][judge] += places
  }
}
