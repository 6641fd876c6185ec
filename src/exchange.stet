// A change to one or two piles that's meant to join two circles.
import ./book { Book }
import ./details { Edition }
import ./plan { Plan, same_pile_same_load, same_piles_same_count, same_piles_same_loads }

pub type Exchange =
  | free_place(book_id: Text, taker: Text)
  | hand_over(book_id: Text, giver: Text, taker: Text)
  | swap(book_id: Text, giver: Text, taker: Text, returned_id: Text)

// One book's part in an exchange. With no `giver`, the taker fills a free place.
pub data Move { book_id: Text, giver: Text?, taker: Text }

pub fn Exchange.first_move(self) -> Move {
  match self {
    :free_place(book_id, taker) => Move { book_id, giver: none, taker }
    :hand_over(book_id, giver, taker) | :swap(book_id, giver, taker, _) => Move {
      book_id,
      giver,
      taker,
    }
  }
}

pub fn Exchange.return_move(self) -> Move? {
  :swap(_, giver, taker, returned_id) = self else return none
  Move { book_id: returned_id, giver: taker, taker: giver }
}

pub fn Exchange.moves(self) -> List<Move> {
  if @return_move() is some(back) { [@first_move(), back] } else { [@first_move()] }
}

pub fn Exchange.editions(self, plan: Plan) -> List<Edition> {
  @moves().map(move => plan.books[move.book_id].details.edition())
}

// Whether `test` is true of the id of any book that it would move.
pub fn Exchange.moves_any(self, test: fn(Str) -> Bool) -> Bool {
  match self {
    :free_place(book_id, _) | :hand_over(book_id, _, _) => test(book_id)
    :swap(book_id, _, _, returned_id) => test(book_id) or test(returned_id)
  }
}

// A judge's id and a book's.
pub type Place = (Text, Text)

// One of `places` that it would fill, if there is one.
pub fn Exchange.fills_one_of(self, places: Set<Place>) -> Place? {
  claim (result is none) == every place in places { not @adds(place.0, place.1) }

  there: Place = (@first_move().taker, @first_move().book_id)
  if places.has(there) { return there }
  move = try @return_move()
  back: Place = (move.taker, move.book_id)
  if places.has(back) { back } else { none }
}

// The judges whose piles it would change.
pub fn Exchange.parties(self) -> List<Text> {
  // The rule about consent asks this list, so it mustn't leave anyone out.
  claim every judge: Text {
    result.has(judge) == any id: Text { @adds(judge, id) or @removes(judge, id) }
  }

  prove @adds(@first_move().taker, @first_move().book_id)
  prove if @first_move().giver is some(giver) { @removes(giver, @first_move().book_id) }
  match self {
    :free_place(_, taker) => [taker]
    :hand_over(_, giver, taker) | :swap(_, giver, taker, _) => [giver, taker]
  }
}

// A swap can be written from either side.
pub fn Exchange.is_same_as(self, other: Exchange) -> Bool {
  :swap(book_id, giver, taker, returned_id) = self else return self == other
  self == other or other == :swap(returned_id, taker, giver, book_id)
}

// A swap has the same key from both sides.
pub fn Exchange.key(self) -> Text {
  @moves().map(move => "{move.book_id}:{move.giver else ""}>{move.taker}").sorted().join(" ")
}

// The next two say what an exchange means, for the claims and the store's rules. They don't use its
// moves, so that a slip in those is caught.
pub fn Exchange.adds(self, judge: Str, id: Str) -> Bool {
  match self {
    :free_place(book_id, taker) | :hand_over(book_id, _, taker) => judge == taker and id == book_id
    :swap(book_id, giver, taker, returned_id) =>
      (judge == taker and id == book_id) or (judge == giver and id == returned_id)
  }
}

pub fn Exchange.removes(self, judge: Str, id: Str) -> Bool {
  match self {
    :free_place(_, _) => false
    :hand_over(book_id, giver, _) => judge == giver and id == book_id
    :swap(book_id, giver, taker, returned_id) =>
      (judge == giver and id == book_id) or (judge == taker and id == returned_id)
  }
}

// Two exchanges that give and take the same places are one, unless a book is passed back to its
// giver.
pub proof fn same_changes_same_exchange(one: Exchange, other: Exchange) {
  require every id: Text {
    every judge: Text {
      one.adds(judge, id) == other.adds(judge, id)
        and one.removes(judge, id) == other.removes(judge, id)
    }
  }

  require every id: Text {
    every judge: Text { not (one.adds(judge, id) and one.removes(judge, id)) }
  }

  claim one.is_same_as(other)

  prove other.adds(one.first_move().taker, one.first_move().book_id)
  prove if one.first_move().giver is some(giver) { other.removes(giver, one.first_move().book_id) }
  prove if other.first_move().giver is some(giver) {
    one.removes(giver, other.first_move().book_id)
  }

  prove if one.return_move() is some(back) {
    other.adds(back.taker, back.book_id) and other.removes(one.first_move().taker, back.book_id)
  }

  prove if other.return_move() is some(back) {
    one.adds(back.taker, back.book_id) and one.removes(other.first_move().taker, back.book_id)
  }
}

// Whether one judge's place on one book changed just as the exchange says.
pub spec fn Exchange.explains(self, judge: Text, id: Text, had: Bool, has: Bool) -> Bool {
  (has and not had) == @adds(judge, id) and (had and not has) == @removes(judge, id)
}

// Whether the piles differ by the whole exchange, and by nothing else.
pub spec fn Exchange.is_made(self, before: Plan, after: Plan) -> Bool {
  identical(after.judges, before.judges) and every id: Text {
    every judge: Text {
      @explains(judge, id, before.reads(judge, id), after.reads(judge, id))
    }
  }
}

// Returns none if the move can't be made. Nobody is asked to give up a book that they've finished.
pub fn Move.made_on(self, entry: Book) -> Book? {
  spec has_place = match @giver {
    some(giver) => entry.readers.has(giver) and not entry.finished.has(giver)
    none => entry.readers.size < entry.details.readers_needed
  }

  claim (result is not none)
    == (has_place and not entry.stepped_back.has(@taker) and not entry.readers.has(@taker))

  claim if result is some(moved) {
    identical(moved, Book { ..entry, readers: moved.readers, finished: moved.finished })
      and every judge: Text { moved.finished.has(judge) == entry.finished.has(judge) }
  }

  claim if result is some(moved) {
    every judge: Text {
      moved.readers.has(judge)
        == (judge == @taker or (entry.readers.has(judge) and @giver != judge))
    }
  }

  var freed = copy entry
  if @giver is some(giver) {
    if giver == @taker or not entry.readers.has(giver) or entry.finished.has(giver) { return none }
    freed = entry.without_reader(giver)
  }

  if freed.obstacle_for(@taker) is none { freed.with_reader(@taker) } else { none }
}

// The plan as it would be afterward, or none if either move can't be made.
pub fn Exchange.made_on(self, plan: Plan) -> Plan? {
  claim if result is some(afterward) { @is_made(plan, afterward) and @respects_step_backs(plan) }
  claim if result is some(afterward) { afterward.has_same_pages(plan) }

  halfway = try after_move(plan, @first_move())
  back = @return_move() else return halfway
  if back.book_id == @first_move().book_id { none } else { after_move(halfway, back) }
}

fn after_move(take plan: Plan, move: Move) -> Plan? {
  if not plan.judges.has(move.taker) { return none }
  plan.books[move.book_id] = try move.made_on(try plan.books.get(move.book_id))
  plan
}

// An exchange is only suggested, offered or made if this is true, and it `overloads` nobody.
pub fn Exchange.joins_circles(self, plan: Plan) -> Bool {
  claim if result { @respects_step_backs(plan) }
  claim result
    == (@made_on(plan) is some(afterward) and afterward.circle_count() < plan.circle_count())

  // However the exchange is then made, it leaves fewer circles.
  claim if result {
    every after: Plan {
      if @is_made(plan, after) { after.circle_count() < plan.circle_count() }
    }
  }

  afterward = @made_on(plan) else return false
  prove every after: Plan {
    if @is_made(plan, after) { after.circle_count() == afterward.circle_count() }
  } by {
    same_piles_same_count(after, afterward)
  }

  afterward.circles().size < plan.circles().size
}

// A judge whose limit it would break, if there is one. This is for an exchange that can be made.
pub fn Exchange.overloads(self, plan: Plan) -> Text? {
  claim if result is none { @keeps_limits(plan) }

  prove every after: Plan {
    if @is_made(plan, after) and after.has_same_pages(plan) {
      every judge: Text {
        @parties().has(judge) or after.pages_of(judge) == plan.pages_of(judge)
      }
    }
  } by {
    moves_no_other_load(self, plan, after)
  }

  if not @parties().any(judge => plan.limits.has(judge)) { return none }
  afterward = @made_on(plan) else panic("each caller has found that it can be made")
  prove every after: Plan {
    if @is_made(plan, after) and after.has_same_pages(plan) {
      every judge: Text { after.pages_of(judge) == afterward.pages_of(judge) }
    }
  } by {
    same_piles_same_loads(after, afterward)
  }

  copy @parties().first_where(judge => plan.breaks_limit(afterward, judge))
}

// However the exchange is made, it breaks no limit.
pub spec fn Exchange.keeps_limits(self, plan: Plan) -> Bool {
  every after: Plan {
    if @is_made(plan, after) and after.has_same_pages(plan) { plan.is_within_limits(after) }
  }
}

proof fn moves_no_other_load(exchange: Exchange, before: Plan, after: Plan) {
  require exchange.is_made(before, after) and after.has_same_pages(before)

  claim every judge: Text {
    exchange.parties().has(judge) or after.pages_of(judge) == before.pages_of(judge)
  } by {
    if not exchange.parties().has(judge) { same_pile_same_load(after, before, judge) }
  }
}

pub spec fn Exchange.respects_step_backs(self, plan: Plan) -> Bool {
  match self {
    :free_place(book_id, taker) | :hand_over(book_id, _, taker) => may_read(plan, taker, book_id)
    :swap(book_id, giver, taker, returned_id) =>
      may_read(plan, taker, book_id) and may_read(plan, giver, returned_id)
  }
}

spec fn may_read(plan: Plan, judge: Str, book_id: Str) -> Bool {
  plan.books.get(book_id) is some(entry) and not entry.stepped_back.has(judge)
}
