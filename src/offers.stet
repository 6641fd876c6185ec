// Offering an exchange, and answering it. It's made once every judge in it has agreed.
//
// Each call names the whole exchange, so nobody can agree to anything but what they were shown.
import calls { Seen }
import server/backend { Staff, Tx, User }
import ./access
import ./book { Book }
import ./details { Edition }
import ./exchange { Exchange, Move }
import ./limits
import ./refusals
import ./rules
import ./state { Offer, State, max_offers_each }

pub type Outcome = made | waiting

// The first judge to agree to a suggestion proposes it to the other. `seen` has the book in each
// move, as they were shown it.
export mutation agree(
  user: User,
  edit db: State,
  exchange: Exchange,
  seen: Seen<List<Edition>>,
) -> Outcome {
  spec is_last = every judge in exchange.parties() {
    judge == user.id or (old db.offers.row(exchange.key()))?.agreed.has(judge) == true
  }

  claim if succeeds { (result is :made) == is_last }
  claim if succeeds {
    if result is :made {
      is_carried_out(exchange, old db, db)
    } else {
      identical(db.books, old db.books)
    }
  }

  // This follows from the claim above, but the proof of `State.invariants` is quicker with it.
  claim if succeeds {
    identical(db.seats, old db.seats) and takers_are_seated(old db, db)
  }

  // Unless it's a free place of their own, the other judge has agreed to this very exchange.
  claim if succeeds
      and result is :made
      and exchange != :free_place(exchange.first_move().book_id, user.id) {
    old db.offers.row(exchange.key()) is some(saved)
      and rules.is_agreed(saved, user.id)
      and rules.is_made(saved.exchange, old db.books, db.books)
  }

  access.check_is_party(db, user, exchange)
  var offer = open_offer(db, exchange, user.id)
  check_is_as_seen(db, exchange, seen)
  offer.agreed.add(user.id)
  if exchange.parties().all(judge => offer.agreed.has(judge)) {
    carry_out(edit db, exchange)
    return :made
  }

  check_may_add_offer(db, exchange, user.id)
  db.offers.put(exchange.key(), offer)
  :waiting
}

// The offer is kept as the refusal. `Offer.declined_place` says how far that reaches.
export mutation decline(user: User, edit db: State, exchange: Exchange) {
  access.check_is_party(db, user, exchange)
  offer = open_offer(db, exchange, user.id)
  check_may_add_offer(db, exchange, user.id)
  db.offers.put(exchange.key(), Offer { ..offer, agreed: Set(), declined_by: user.id })
}

export mutation propose(_chair: Staff, edit db: State, edit tx: Tx, exchange: Exchange) {
  offer = open_offer(db, exchange, tx.user_id)
  check_may_add_offer(db, exchange, tx.user_id)
  db.offers.put(exchange.key(), offer)
}

// For when the judges have told the chair, and not the app.
export mutation make_now(_chair: Staff, edit db: State, exchange: Exchange) {
  claim if succeeds { is_carried_out(exchange, old db, db) }

  carry_out(edit db, exchange)
}

// Takes back an offer or a refusal. The exchange can then be suggested again.
export mutation take_back(user: User, edit db: State, exchange: Exchange) {
  access.check_may_see_plan(db, user)
  offer = db.offers.get(exchange.key()) else fail calls.invalid(
    "That exchange is no longer on offer. It may have been made, so check the piles."
  )
  if not access.may_take_back(user, offer) {
    fail calls.forbidden("That isn't yours to take back.")
  }

  db.offers.remove(exchange.key())
}

fn check_is_open(db: State, exchange: Exchange) {
  if db.is_settled or not exchange.joins_circles(db.plan()) {
    fail calls.invalid("The piles have changed, and that exchange no longer applies.")
  }

  refusals.check_not_declined(db, exchange)
  limits.check_not_broken(db, exchange)
}

fn check_is_as_seen(db: State, exchange: Exchange, seen: Seen<List<Edition>>) {
  seen.check_unchanged(
    exchange.editions(db.plan()),
    "A book in that exchange has been edited since you saw it. Have another look.",
  )
}

// Answering an offer that's already saved adds none.
fn check_may_add_offer(db: State, exchange: Exchange, user_id: Str) {
  if not db.offers.has(exchange.key()) and not db.may_add_offer(user_id) {
    fail calls.invalid(
      "You have {max_offers_each} offers and refusals standing. Take some back first."
    )
  }
}

// Returns the saved offer, or else a new one from `user_id`.
fn open_offer(db: State, exchange: Exchange, user_id: Str) -> Offer {
  check_is_open(db, exchange)
  offer = db.offers.get(exchange.key()) else return Offer { exchange, proposer_id: user_id }
  if not offer.exchange.is_same_as(exchange) { panic("no two exchanges have the same key") }
  offer
}

// An exchange happens whole, leaves fewer separate circles, isn't one that's been declined, gives
// nobody a book that they've declined, breaks no limit, and changes nothing but readers.
spec fn is_carried_out(exchange: Exchange, before: State, after: State) -> Bool {
  rules.is_made(exchange, before.books, after.books)
    and rules.has_fewer_circles(before, after)
    and rules.overrules_nobody(before.offers, before.books, after.books)
    and rules.respects_declined_books(before, after.books)
    and rules.breaks_no_limit(before, after)
    and not before.is_settled
    and identical(after, State { ..before, books: after.books })
    and after.books.has_same_origin(before.books)
    and (every id: Text {
      differs_only_in_readers(before.books.row(id), after.books.row(id))
    })
    and takers_are_seated(before, after)
}

spec fn takers_are_seated(before: State, after: State) -> Bool {
  every id: Text {
    every judge in rules.readers(after.books.row(id)) {
      rules.readers(before.books.row(id)).has(judge) or after.seats.row(judge) is not none
    }
  }
}

fn carry_out(edit db: State, exchange: Exchange) {
  claim if succeeds { is_carried_out(exchange, old db, db) }

  check_is_open(db, exchange)
  make_move(edit db, exchange.first_move())
  if exchange.return_move() is some(back) { make_move(edit db, back) }
  proof rules.made_only_one(exchange, old db.books, db.books)
  prove if (old db).plan() returns was {
    if db.plan() returns now { exchange.is_made(was, now) and now.has_same_pages(was) }
  }
}

spec fn differs_only_in_readers(was: Book?, now: Book?) -> Bool {
  match (was, now) {
    (some(a), some(b)) => identical(b.details, a.details)
      and b.is_withdrawn == a.is_withdrawn
      and identical(b.stepped_back, a.stepped_back)
      and every judge: Text { b.finished.has(judge) == a.finished.has(judge) }
    else => was is none and now is none
  }
}

fn make_move(edit db: State, move: Move) {
  if not db.seats.has(move.taker) { panic("`check_is_open` has found each taker on the panel") }
  moved = move.made_on(db.book(move.book_id)) else panic("`check_is_open` has tried each move")
  db.books.put(move.book_id, moved)
}
