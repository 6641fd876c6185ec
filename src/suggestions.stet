// The search for exchanges that would join two circles.
//
// A judge always joins two circles by filling a free place on a book that the other one reads.
// Otherwise someone has to give a book up, which could split their own circle. So at least one book
// in the exchange has to be *spare*: its giver stays connected to its other readers without it.
import ./exchange { Exchange, Place }
import ./plan { Limit, Plan }

// A lower cost is better. Filling a free place comes first, since the plan needs that anyway. Next
// is whatever leaves the loads most even, which is measured by the sum of their squares.
data Candidate { exchange: Exchange, cost: Cost }
data Cost { moves_a_reader: Bool, strain: Int }

Cost is Ordered

// Returns up to `max_count` exchanges, leaving out any whose key is in `known`, or that would fill
// a `declined` place or overload a judge. Up to half are for `favored` if there are any, and those
// come first.
pub fn suggest(
  plan: Plan,
  known: Set<Text>,
  declined: Set<Place>,
  favored: Str,
  max_count: Size,
) -> List<Exchange> {
  claim every exchange in result { exchange.respects_step_backs(plan) }
  claim every exchange in result {
    exchange.joins_circles(plan)
      and not known.has(exchange.key())
      and exchange.fills_one_of(declined) is none
      and exchange.keeps_limits(plan)
  }

  ranked = candidates(plan, known, declined).sorted_by(it => it.cost).map(it => copy it.exchange)
  own = ranked.filter(it => it.parties().has(favored)).first_items(max_count / 2).list()
  shown = own + ranked.filter(it => not own.has(it))

  // The search isn't proved, so each of its answers is checked.
  shown.first_items(max_count).filter(it => {
    it.joins_circles(plan)
      and not known.has(it.key())
      and it.fills_one_of(declined) is none
      and it.overloads(plan) is none
  })
}

// Whether any exchange would be suggested, if nobody had a limit.
pub fn would_any_help(plan: Plan, known: Set<Text>, declined: Set<Place>) -> Bool {
  not suggest(Plan { ..plan, limits: Map() }, known, declined, "", 1).is_empty()
}

// For when no exchange can join two circles: the shortest book that would, if judges from both read
// it. One that nobody has taken comes first, since a full one needs the chair to add a place. But
// naming one invites `viewer` to take it, so they have to be willing to.
pub fn book_to_bridge(plan: Plan, declined: Set<Place>, viewer: Text) -> Text? {
  claim if result is some(id) {
    plan.books.get(id) is some(entry)
      and if entry.readers.is_empty() {
        not entry.stepped_back.has(viewer) and not declined.has((viewer, id))
      }
  }

  circles = plan.circles()
  rooms = Map.of_pairs(plan.limits.map((judge, limit) => (copy judge, limit - plan.load(judge))))
  bridges = plan.books.filter((id, entry) => {
    could_share = entry.readers.is_empty()
      and entry.places_left() >= 2
      and is_willing(plan, declined, rooms, viewer, id)
    free_circles =
      circles.count(circle => circle.any(judge => is_willing(plan, declined, rooms, judge, id)))
    (could_share or entry.places_left() == 0) and free_circles >= 2
  })

  copy bridges.keys().min_by(id => (not bridges[id].readers.is_empty(), bridges[id].details.pages))
}

// `rooms` has the pages that are left within each limit.
fn is_willing(
  plan: Plan,
  declined: Set<Place>,
  rooms: Map<Text, Int>,
  judge: Text,
  book_id: Text,
) -> Bool {
  entry = plan.books[book_id]
  not entry.stepped_back.has(judge)
    and not declined.has((judge, book_id))
    and (entry.readers.has(judge) or not rooms.has(judge) or entry.details.pages <= rooms[judge])
}

// The best free place for each judge, and the best trade for each two who are in different circles.
fn candidates(plan: Plan, known: Set<Text>, declined: Set<Place>) -> List<Candidate> {
  circles = plan.circles()
  if circles.size <= 1 { return [] }

  traders = circles.map(
    circle => plan.judges.filter(id => circle.has(id)).map(id => Trader(plan, declined, id))
  )
  var found = List<Candidate?>()
  for i, circle in circles {
    outsiders = traders[i + 1..].flatten()
    for one in traders[i] {
      found.push(best_free_place(plan, one, circle, known))
      for other in outsiders { found.push(best_trade(plan, one, other, known)) }
    }
  }

  found.filter_map(it => copy it)
}

// A judge, with the books that they could give up, and the ids of those that they've declined.
data Trader { id: Text, load: Int, limit: Limit?, books: List<Tradable>, declined: Set<Text> }
data Tradable { id: Text, pages: Int, is_spare: Bool }

fn Trader.new(plan: Plan, declined: Set<Place>, id: Str) -> Trader {
  spare = spare_books(plan, id)
  unfinished = plan.pile(id).filter((_, entry) => not entry.finished.has(id))
  books = unfinished.map((book_id, entry) => Tradable {
    id: book_id,
    pages: entry.details.pages,
    is_spare: spare.has(book_id),
  })

  own = declined.keys().filter(place => place.0 == id)
  Trader {
    id,
    load: plan.load(id),
    limit: copy plan.limits.get(id),
    books,
    declined: Set.of(own.map(place => copy place.1)),
  }
}

// Imagine the judge gone. A book of theirs is spare if another of them leads to the same circle.
fn spare_books(plan: Plan, judge: Str) -> List<Text> {
  pile = plan.pile(judge)
  var rest = copy plan
  for id, entry in pile { rest.books[id] = entry.without_reader(judge) }

  rest.circles().flat_map(circle => {
    leading_there = pile.keys().filter(id => circle.has_any(rest.books[id].readers))
    if leading_there.size >= 2 { leading_there } else { [] }
  })
}

fn Trader.books_for(self, plan: Plan, taker: Trader) -> List<Tradable> {
  @books.filter(
    it => not plan.books[it.id].stepped_back.has(taker.id) and not taker.declined.has(it.id)
  )
}

// Whether their limit lets this judge's load change by `pages`.
fn Trader.can_bear(self, pages: Int) -> Bool {
  most = @limit else return true
  pages <= 0 or @load + pages <= most
}

// What it adds to the sum of the loads' squares, if this judge's load changes by `pages`.
fn Trader.strain(self, pages: Int) -> Int { pages * (2 * @load + pages) }

fn best_free_place(plan: Plan, taker: Trader, circle: Set<Text>, known: Set<Text>) -> Candidate? {
  var best: Candidate? = none
  for id, entry in plan.books {
    if circle.has_all(entry.readers) or entry.obstacle_for(taker.id) is not none { continue }
    if taker.declined.has(id) or not taker.can_bear(entry.details.pages) { continue }
    cost = Cost { moves_a_reader: false, strain: taker.strain(entry.details.pages) }
    consider(edit best, cost, known, () => :free_place(id, taker.id))
  }

  best
}

fn best_trade(plan: Plan, one: Trader, other: Trader, known: Set<Text>) -> Candidate? {
  (ones, others) = (one.books_for(plan, other), other.books_for(plan, one))
  var best: Candidate? = none
  for given in ones.filter(it => it.is_spare and other.can_bear(it.pages)) {
    consider(
      edit best,
      trade_cost(one, other, given.pages),
      known,
      () => :hand_over(given.id, one.id, other.id),
    )
  }

  for given in others.filter(it => it.is_spare and one.can_bear(it.pages)) {
    consider(
      edit best,
      trade_cost(other, one, given.pages),
      known,
      () => :hand_over(given.id, other.id, one.id),
    )
  }

  for given in ones {
    for returned in others {
      if not given.is_spare and not returned.is_spare { continue }
      pages = given.pages - returned.pages
      if not other.can_bear(pages) or not one.can_bear(-pages) { continue }
      cost = trade_cost(one, other, pages)
      consider(edit best, cost, known, () => :swap(given.id, one.id, other.id, returned.id))
    }
  }

  best
}

fn trade_cost(giver: Trader, taker: Trader, pages: Int) -> Cost {
  Cost { moves_a_reader: true, strain: giver.strain(-pages) + taker.strain(pages) }
}

// There can be millions of swaps, so an exchange is only built once its cost is the best so far.
fn consider(edit best: Candidate?, cost: Cost, known: Set<Text>, build: fn() -> Exchange) {
  if best is some(so_far) and so_far.cost <= cost { return }
  exchange = build()
  if not known.has(exchange.key()) { best = Candidate { exchange, cost } }
}
