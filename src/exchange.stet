// A change to one or two piles that's meant to join two circles.
import ./book { Book }
import ./plan { Plan }

pub type Exchange =
  | free_place(book_id: Text, taker: Text)
  | hand_over(book_id: Text, giver: Text, taker: Text)
  | swap(book_id: Text, giver: Text, taker: Text, returned_id: Text)

// One book's part in an exchange. With no `giver`, the taker fills a free place.
pub data Move { book_id: Text, giver: Text?, taker: Text }

pub fn Exchange.first_move(self) -> Move {
  match self {
    :free_place(book_id, taker) => Move { book_id, giver: none, taker }
    :hand_over(book_id, giver, taker) | :swap(book_id, giver, taker, _) => Move {
      book_id,
      giver,
      taker,
    }
  }
}

pub fn Exchange.return_move(self) -> Move? {
  :swap(_, giver, taker, returned_id) = self else return none
  Move { book_id: returned_id, giver: taker, taker: giver }
}

pub fn Exchange.moves(self) -> List<Move> {
  if @return_move() is some(back) { [@first_move(), back] } else { [@first_move()] }
}

pub fn Exchange.moves_book(self, book_id: Str) -> Bool {
  @first_move().book_id == book_id or @return_move()?.book_id == book_id
}

// The judges whose piles it would change.
pub fn Exchange.parties(self) -> List<Text> {
  match self {
    :free_place(_, taker) => [taker]
    :hand_over(_, giver, taker) | :swap(_, giver, taker, _) => [giver, taker]
  }
}

// A swap can be written from either side.
pub fn Exchange.is_same_as(self, other: Exchange) -> Bool {
  :swap(book_id, giver, taker, returned_id) = self else return self == other
  self == other or other == :swap(returned_id, taker, giver, book_id)
}

// A swap has the same key from both sides.
pub fn Exchange.key(self) -> Text {
  @moves().map(move => "{move.book_id}:{move.giver else ""}>{move.taker}").sorted().join(" ")
}

// Returns none if the move can't be made. Nobody is asked to give up a book that they've finished.
pub fn Move.made_on(self, entry: Book) -> Book? {
  claim if result is some(moved) {
    not entry.stepped_back.has(@taker) and identical(moved.stepped_back, entry.stepped_back)
  }

  claim if result is some(moved) {
    every judge: Text {
      moved.readers.has(judge)
        == (judge == @taker or (entry.readers.has(judge) and @giver != judge))
    }
  }

  var freed = copy entry
  if @giver is some(giver) {
    if not entry.readers.has(giver) or entry.finished.has(giver) { return none }
    freed = entry.without_reader(giver)
  }

  if freed.obstacle_for(@taker) is none { freed.with_reader(@taker) } else { none }
}

// The plan as it would be afterward, or none if either move can't be made.
pub fn Exchange.made_on(self, plan: Plan) -> Plan? {
  halfway = try after_move(plan, @first_move())
  if @return_move() is some(back) { after_move(halfway, back) } else { halfway }
}

fn after_move(take plan: Plan, move: Move) -> Plan? {
  if not plan.judges.has(move.taker) { return none }
  plan.books[move.book_id] = try move.made_on(try plan.books.get(move.book_id))
  plan
}

// This decides whether an exchange may be suggested, offered or made.
pub fn Exchange.joins_circles(self, plan: Plan) -> Bool {
  claim if result { @respects_step_backs(plan) }

  afterward = @made_on(plan) else return false
  afterward.circles().size < plan.circles().size
}

pub spec fn Exchange.respects_step_backs(self, plan: Plan) -> Bool {
  match self {
    :free_place(book_id, taker) | :hand_over(book_id, _, taker) => may_read(plan, taker, book_id)
    :swap(book_id, giver, taker, returned_id) =>
      may_read(plan, taker, book_id) and may_read(plan, giver, returned_id)
  }
}

spec fn may_read(plan: Plan, judge: Str, book_id: Str) -> Bool {
  plan.books.get(book_id) is some(entry) and not entry.stepped_back.has(judge)
}
