// Offering an exchange, and answering it. It's made once every judge in it has agreed.
//
// Each call names the whole exchange, so nobody can agree to anything but what they were shown.
import calls
import server/backend { Staff, User }
import ./access
import ./exchange { Exchange, Move }
import ./state { Offer, State }

pub type Outcome = made | waiting

// The first judge to agree to a suggestion proposes it to the other.
export mutation agree(user: User, edit db: State, exchange: Exchange) -> Outcome {
  access.check_is_party(db, user, exchange)
  var offer = open_offer(db, exchange, user.id)
  offer.agreed.add(user.id)
  if offer.exchange.parties().all(judge => offer.agreed.has(judge)) {
    carry_out(edit db, offer.exchange)
    return :made
  }

  db.offers.put(exchange.key(), offer)
  :waiting
}

// The offer is kept, so that it isn't suggested again.
export mutation decline(user: User, edit db: State, exchange: Exchange) {
  access.check_is_party(db, user, exchange)
  offer = open_offer(db, exchange, user.id)
  db.offers.put(exchange.key(), Offer { ..offer, agreed: Set(), declined_by: user.id })
}

export mutation propose(chair: Staff, edit db: State, exchange: Exchange) {
  db.offers.put(exchange.key(), open_offer(db, exchange, chair.id))
}

// For when the judges have told the chair, and not the app.
export mutation make_now(chair: Staff, edit db: State, exchange: Exchange) {
  carry_out(edit db, open_offer(db, exchange, chair.id).exchange)
}

// Takes back an offer or a refusal. The exchange can then be suggested again.
export mutation take_back(user: User, edit db: State, exchange: Exchange) {
  access.check_may_see_plan(db, user)
  offer = db.offers.get(exchange.key()) else fail calls.invalid(
    "That exchange is no longer on offer. It may have been made, so check the piles."
  )
  if not access.may_take_back(user, offer) {
    fail calls.forbidden("That isn't yours to take back.")
  }

  db.offers.remove(exchange.key())
}

// Returns the saved offer, or else a new one from `user_id`.
fn open_offer(db: State, exchange: Exchange, user_id: Str) -> Offer {
  if not exchange.joins_circles(db.plan()) {
    fail calls.invalid("The piles have changed, and that exchange no longer applies.")
  }

  offer = db.offers.get(exchange.key()) else Offer { exchange, proposer_id: user_id }
  if offer.declined_by is some(judge) {
    fail calls.invalid("{db.name_of(judge)} has declined that exchange.")
  }

  offer
}

fn carry_out(edit db: State, exchange: Exchange) {
  for move in exchange.moves() {
    moved = move.made_on(db.book(move.book_id)) else panic("open_offer has tried each move")
    db.books.put(move.book_id, moved)
  }
}

// This ends every change, so an offer goes as soon as it's made, or can't be, or wouldn't help.
pub fn drop_lapsed(edit db: State) {
  if db.offers.size() == 0 { return }
  plan = db.plan()
  for key in db.offers.all().keys() {
    offer = db.offers.get(key) else continue
    if not offer.exchange.joins_circles(plan) { db.offers.remove(key) }
  }
}
