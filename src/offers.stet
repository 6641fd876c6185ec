// Offering an exchange, and answering it. It's made once every judge in it has agreed.
//
// Each call names the whole exchange, so nobody can agree to anything but what they were shown.
import calls
import server/backend { Staff, User }
import ./access
import ./exchange { Exchange, Move }
import ./plan { Plan }
import ./rules
import ./state { Offer, Offers, State }

pub type Outcome = made | waiting

// The first judge to agree to a suggestion proposes it to the other.
export mutation agree(user: User, edit db: State, exchange: Exchange) -> Outcome {
  access.check_is_party(db, user, exchange)
  var offer = open_offer(db, exchange, user.id)
  offer.agreed.add(user.id)
  if offer.exchange.parties().all(judge => offer.agreed.has(judge)) {
    // This shows the prover where to find the other judge's consent, for `State.rules`.
    prove every judge in offer.exchange.parties() {
      every id: Text {
        if offer.exchange.moves_book(id) {
          judge == user.id or rules.has_agreed(db.offers, judge, id)
        }
      }
    }

    carry_out(edit db, offer.exchange)
    return :made
  }

  db.offers.put(exchange.key(), offer)
  :waiting
}

// The offer is kept, so that it isn't suggested again.
export mutation decline(user: User, edit db: State, exchange: Exchange) {
  access.check_is_party(db, user, exchange)
  offer = open_offer(db, exchange, user.id)
  db.offers.put(exchange.key(), Offer { ..offer, agreed: Set(), declined_by: user.id })
}

export mutation propose(chair: Staff, edit db: State, exchange: Exchange) {
  db.offers.put(exchange.key(), open_offer(db, exchange, chair.id))
}

// For when the judges have told the chair, and not the app.
export mutation make_now(chair: Staff, edit db: State, exchange: Exchange) {
  carry_out(edit db, open_offer(db, exchange, chair.id).exchange)
}

// Takes back an offer or a refusal. The exchange can then be suggested again.
export mutation take_back(user: User, edit db: State, exchange: Exchange) {
  access.check_may_see_plan(db, user)
  offer = db.offers.get(exchange.key()) else fail calls.invalid(
    "That exchange is no longer on offer. It may have been made, so check the piles."
  )
  if not access.may_take_back(user, offer) {
    fail calls.forbidden("That isn't yours to take back.")
  }

  db.offers.remove(exchange.key())
}

// Returns the saved offer, or else a new one from `user_id`.
fn open_offer(db: State, exchange: Exchange, user_id: Str) -> Offer {
  if not exchange.joins_circles(db.plan()) {
    fail calls.invalid("The piles have changed, and that exchange no longer applies.")
  }

  if db.decliner_of(exchange) is some(judge) {
    fail calls.invalid("{db.name_of(judge)} has declined that exchange.")
  }

  db.offers.get(exchange.key()) else Offer { exchange, proposer_id: user_id }
}

fn carry_out(edit db: State, exchange: Exchange) {
  // It changes only its own judges' places, on its own books.
  claim every id: Text {
    every judge: Text {
      if rules.readers(old db.books.row(id)).has(judge)
          != rules.readers(db.books.row(id)).has(judge) {
        exchange.parties().has(judge) and exchange.moves_book(id)
      }
    }
  }

  make_move(edit db, exchange.first_move())
  if exchange.return_move() is some(back) { make_move(edit db, back) }
}

fn make_move(edit db: State, move: Move) {
  if not db.seats.has(move.taker) { panic("open_offer has found each taker on the panel") }
  moved = move.made_on(db.book(move.book_id)) else panic("open_offer has tried each move")
  db.books.put(move.book_id, moved)
}

// This ends every change, so an offer goes as soon as it's made, or can't be, or wouldn't help.
pub fn drop_lapsed(edit db: State) {
  claim rules.offers_respect_step_backs(db.offers, db.books)

  if db.offers.size() == 0 { return }
  keep_joining(edit db.offers, db.plan())
  prove every key: Text {
    if db.offers.row(key) is some(kept) { rules.may_make(db.books, kept.exchange) }
  }
}

// This is apart from `drop_lapsed` so that the prover can see that only offers change.
fn keep_joining(edit offers: Offers, plan: Plan) {
  claim every key: Text {
    if offers.row(key) is some(kept) {
      identical(old offers.row(key), some(kept)) and kept.exchange.respects_step_backs(plan)
    }
  }

  keys = offers.all().keys()
  for done, key in keys {
    invariant every other: Text {
      offers.row(other) is none or identical(offers.row(other), old offers.row(other))
    }

    invariant every i in 0..done {
      if offers.row(keys[i]) is some(kept) { kept.exchange.respects_step_backs(plan) }
    }

    offer = offers.get(key) else continue
    if not offer.exchange.joins_circles(plan) { offers.remove(key) }
  }
}
