// What each rule in `State.rules` and `State.invariants` tests. The rules about one book alone are
// the `where` on Book.
import ./book { Book }
import ./exchange { Exchange, Move }
import ./state { Books, Offers, State }

// A change to the saved data, and the id of the user who is making it.
pub data Change { before: read State, after: read State, by: Text }

pub fn Change.sets_only_own_name(self) -> Bool {
  @after.names.all_changes(@before.names, (id, _, _) => id == @by)
}

pub fn Change.keeps_panel(self) -> Bool {
  @after.prize_name == @before.prize_name
    and @after.seats.all_changes(@before.seats, (_, _, _) => false)
}

pub fn Change.keeps_entries(self) -> Bool {
  @after.books.all_changes(@before.books, (_, was, now) => {
    was?.details == now?.details and was?.is_withdrawn == now?.is_withdrawn
  })
}

pub fn Change.changes_piles_by_consent(self) -> Bool {
  @after.books.all_changes(@before.books, (id, was, now) => {
    differ_only_in(
      readers(was),
      readers(now),
      judge => judge == @by or has_agreed(@before.offers, judge, id),
    )
  })
}

pub fn has_agreed(offers: Offers, judge: Str, book_id: Str) -> Bool {
  offers.all().values().any(offer => offer.agreed.has(judge) and offer.exchange.moves_book(book_id))
}

// An agreement also counts as new if it's carried over to a different exchange.
pub fn Change.adds_only_own_agreement(self) -> Bool {
  @after.offers.all_changes(@before.offers, (_, was, now) => {
    offer = now else return true
    offer.agreed.all(
      judge => judge == @by
        or (was is some(earlier)
          and earlier.exchange == offer.exchange
          and earlier.agreed.has(judge))
    )
  })
}

pub fn Change.changes_only_own_step_backs(self) -> Bool {
  @after.books.all_changes(@before.books, (_, was, now) => {
    differ_only_in(stepped_back(was), stepped_back(now), judge => judge == @by)
  })
}

pub fn Change.changes_only_own_reasons(self) -> Bool {
  @after.reasons.all_changes(@before.reasons, (key, _, reason) => {
    key.1 == @by and (reason is none or reason?.owner == @by)
  })
}

// This takes two tests, since it can be broken by adding a reader or by removing a seat.
pub fn readers_are_seated(before: State, after: State) -> Bool {
  new_readers_are_seated = after.books.all_changes(before.books, (_, was, now) => {
    readers(now).all(judge => readers(was).has(judge) or after.seats.has(judge))
  })

  leavers_hold_nothing = after.seats.all_changes(before.seats, (judge, _, seat) => {
    seat is not none or holds_no_place(after.books, judge)
  })

  new_readers_are_seated and leavers_hold_nothing
}

pub fn holds_no_place(books: Books, judge: Str) -> Bool {
  books.all().values().all(entry => not entry.readers.has(judge))
}

pub fn offers_respect_step_backs(offers: Offers, books: Books) -> Bool {
  offers.all().values().all(offer => may_make(books, offer.exchange))
}

pub fn may_make(books: Books, exchange: Exchange) -> Bool {
  may_take(books, exchange.first_move())
    and (exchange.return_move().map(back => may_take(books, back)) else true)
}

fn may_take(books: Books, move: Move) -> Bool {
  not stepped_back(books.get(move.book_id)).has(move.taker)
}

pub fn readers(entry: Book?) -> Set<Text> { entry?.readers else Set() }
fn stepped_back(entry: Book?) -> Set<Text> { entry?.stepped_back else Set() }

// Whether each judge who is in just one of the two sets passes `may_differ`.
fn differ_only_in(was: Set<Text>, now: Set<Text>, may_differ: fn(Text) -> Bool) -> Bool {
  was.all(judge => now.has(judge) or may_differ(judge))
    and now.all(judge => was.has(judge) or may_differ(judge))
}
