// The reading plan as a plain value: its loads, its circles, and whether it's complete.
import ./book { Book }
import ./details { Pages }

// The most pages that a judge may be given.
pub type Limit = Int where 1 <= it <= 1_000_000, "Enter a limit from 1 to 1,000,000 pages."

// `judges` has the ids of those on the panel, in the order that they were seated. `books` is by id,
// and `limits` is by judge.
pub data Plan { judges: List<Text>, books: Map<Text, Book>, limits: Map<Text, Limit> = Map() }

pub fn Plan.pile(self, judge: Str) -> Map<Text, Book> {
  @books.filter((_, entry) => entry.readers.has(judge))
}

// The pages on a judge's pile.
pub fn Plan.load(self, judge: Str) -> Int {
  claim result == @pages_of(judge)

  @books
    .map((_, entry) => if entry.readers.has(judge) { Int(entry.details.pages) } else { 0 })
    .sum()
}

// Whether a book of this many pages would leave a judge within any limit that they have.
pub fn Plan.has_room(self, judge: Str, pages: Pages) -> Bool {
  limit = @limits.get(judge) else return true
  @load(judge) + pages <= limit
}

// Whether going from this plan to `after` raises a judge's load, and leaves it above their limit.
pub fn Plan.breaks_limit(self, after: Plan, judge: Str) -> Bool {
  limit = @limits.get(judge) else return false
  after.load(judge) > max(@load(judge), limit)
}

pub fn Plan.keeps_limits(self, after: Plan) -> Bool {
  claim result == @is_within_limits(after)

  @limits.all((judge, _) => not @breaks_limit(after, judge))
}

// Each judge who has a limit ends up within it, or with no more pages than they had.
pub spec fn Plan.is_within_limits(self, after: Plan) -> Bool {
  every judge, limit in @limits {
    after.pages_of(judge) <= limit or after.pages_of(judge) <= @pages_of(judge)
  }
}

pub spec fn Plan.pages_of(self, judge: Text) -> Int {
  @books.values().sum(entry => pages_for(entry, judge))
}

pub spec fn pages_for(entry: Book?, judge: Text) -> Int {
  if entry is some(it) and it.readers.has(judge) { it.details.pages } else { 0 }
}

// A load doesn't depend on the order of the books, or on those that aren't on the pile.
pub proof fn same_pile_same_load(one: Plan, other: Plan, judge: Text) {
  require every id: Text {
    pages_for(one.books.get(id), judge) == pages_for(other.books.get(id), judge)
  }

  claim one.pages_of(judge) == other.pages_of(judge)
  decreases one.books.size + other.books.size

  if one.books.size + other.books.size > 0 {
    id = if one.books.size > 0 { one.books.key_at(0) } else { other.books.key_at(0) }
    same_pile_same_load(without_book(one, id), without_book(other, id), judge)
  }
}

spec fn without_book(plan: Plan, id: Text) -> Plan {
  var rest = copy plan
  if id.size <= Size.max_items() { rest.books.swap_remove(id) }
  rest
}

// Whether the same books have the same page counts.
pub spec fn Plan.has_same_pages(self, other: Plan) -> Bool {
  every id: Text {
    @books.get(id)?.details.pages == other.books.get(id)?.details.pages
  }
}

pub proof fn same_piles_same_loads(one: Plan, other: Plan) {
  require one.has_same_pages(other)
  require every id: Text {
    every judge: Text { one.reads(judge, id) == other.reads(judge, id) }
  }

  claim every judge: Text { one.pages_of(judge) == other.pages_of(judge) } by {
    same_pile_same_load(one, other, judge)
  }
}

pub spec fn Plan.reads(self, judge: Text, book_id: Text) -> Bool {
  @books.get(book_id) is some(entry) and entry.readers.has(judge)
}

// A group reads apart if no book has one reader inside it and another outside.
pub spec fn Plan.reads_apart(self, group: Set<Text>) -> Bool {
  every _, entry in @books {
    every one in entry.readers {
      every other in entry.readers { group.has(one) == group.has(other) }
    }
  }
}

// A group holds together if any group that reads apart has all of its members or none.
pub spec fn Plan.holds_together(self, members: Set<Text>) -> Bool {
  every group: Set<Text> {
    if @reads_apart(group) {
      every one in members {
        every other in members { group.has(one) == group.has(other) }
      }
    }
  }
}

// A judge, and everyone whom a chain of shared books leads to.
pub fn Plan.circle_of(self, judge: Str) -> Set<Text> {
  claim result.has(judge) and @reads_apart(result) and @holds_together(result)

  var circle = Set<Text>()
  circle.add(judge)
  while @book_leading_out(circle) is some(entry) {
    invariant circle.has(judge) and @holds_together(circle)

    circle.add_all(entry.readers)
  }

  circle
}

fn Plan.book_leading_out(self, circle: Set<Text>) -> read Book? {
  from self

  for _, entry in @books {
    if circle.has_any(entry.readers) and not circle.has_all(entry.readers) { return entry }
  }

  none
}

// Whether a chain of shared books leads from one judge to the other.
pub spec fn Plan.links(self, one: Text, other: Text) -> Bool {
  every group: Set<Text> {
    if @reads_apart(group) { group.has(one) == group.has(other) }
  }
}

// A circle is counted at its first judge, who is linked to nobody seated earlier.
pub spec fn Plan.starts_circle(self, at: Int) -> Bool {
  0 <= at < @judges.size and every earlier in 0..at { not @links(@judges[earlier], @judges[at]) }
}

pub spec fn Plan.circle_count(self) -> Int {
  range_list(0, @judges.size).count(at => @starts_circle(at))
}

// The count depends only on who reads what.
pub proof fn same_piles_same_count(one: Plan, other: Plan) {
  require identical(one.judges, other.judges)
  require every id: Text {
    every judge: Text { one.reads(judge, id) == other.reads(judge, id) }
  }

  claim one.circle_count() == other.circle_count()

  prove every group: Set<Text> { one.reads_apart(group) == other.reads_apart(group) } by {
    stays_apart(one, other, group)
    stays_apart(other, one, group)  // The same holds the other way round.
  }

  prove every at: Int { one.starts_circle(at) == other.starts_circle(at) }
}

// A group still reads apart once readers have been taken off books.
proof fn stays_apart(more: Plan, fewer: Plan, group: Set<Text>) {
  require every id: Text {
    every judge: Text {
      if fewer.reads(judge, id) { more.reads(judge, id) }
    }
  }

  claim if more.reads_apart(group) { fewer.reads_apart(group) }
}

// A judge who shares no book is a circle of one.
pub fn Plan.circles(self) -> List<Set<Text>> {
  claim every judge in @judges {
    any circle in result { circle.has(judge) }
  }

  claim every circle in result { @reads_apart(circle) and @holds_together(circle) }

  // No circle is empty, and nobody is in two.
  claim every circle in result {
    any judge in @judges { circle.has(judge) }
  }

  claim every i in 0..result.size {
    every j in 0..i { not result[i].has_any(result[j]) }
  }

  claim result.size == @circle_count()
  claim (result.size > 1) == @is_split()

  var circles = List<Set<Text>>()
  for at, judge in @judges {
    invariant circles.size == range_list(0, at).count(i => @starts_circle(i))
    invariant every circle in circles { @reads_apart(circle) and @holds_together(circle) }
    invariant every circle in circles {
      any i in 0..at { circle.has(@judges[i]) }
    }

    invariant every i in 0..at {
      any circle in circles { circle.has(@judges[i]) }
    }

    is_counted = circles.any(circle => circle.has(judge))
    prove if is_counted { not @starts_circle(at) }
    prove if not is_counted { @starts_circle(at) }
    if not is_counted { circles.push(@circle_of(judge)) }
  }

  circles
}

// Whether any group that has some of the judges but not all reads apart from the rest.
pub spec fn Plan.is_split(self) -> Bool {
  any group: Set<Text> {
    @reads_apart(group)
      and @judges.any(judge => group.has(judge))
      and @judges.any(judge => not group.has(judge))
  }
}

pub fn Plan.is_connected(self) -> Bool {
  claim result == not @is_split()

  first = @judges.first() else return true
  circle = @circle_of(first)
  @judges.all(judge => circle.has(judge))
}

// A prize that has no books yet has no plan to call complete.
pub fn Plan.is_complete(self) -> Bool {
  spec has_all_readers = every _, entry in @books {
    entry.readers.size == entry.details.readers_needed
  }

  claim result == (@books.size > 0 and has_all_readers and not @is_split())

  not @books.is_empty() and @books.all((_, entry) => entry.places_left() == 0) and @is_connected()
}
