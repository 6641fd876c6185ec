// Offering an exchange, and answering it. It's made once every judge in it has agreed.
//
// Each call names the whole exchange, so nobody can agree to anything but what they were shown.
import calls { Seen }
import server/backend { Staff, Tx, User }
import ./access
import ./book { Book }
import ./details { Edition }
import ./exchange { Exchange, Move, Place }
import ./plan { Plan }
import ./rules
import ./state { Books, Offer, Offers, State, max_offers_each }

pub type Outcome = made | waiting

// The first judge to agree to a suggestion proposes it to the other. `seen` has the book in each
// move, as they were shown it.
export mutation agree(
  user: User,
  edit db: State,
  exchange: Exchange,
  seen: Seen<List<Edition>>,
) -> Outcome {
  spec is_last = every judge in exchange.parties() {
    judge == user.id or (old db.offers.row(exchange.key()))?.agreed.has(judge) == true
  }

  claim if succeeds { (result is :made) == is_last }
  claim if succeeds {
    if result is :made {
      is_carried_out(exchange, old db, db)
    } else {
      identical(db.books, old db.books)
    }
  }

  // This follows from the claim above, but the proof of `State.invariants` is quicker with it.
  claim if succeeds {
    identical(db.seats, old db.seats) and takers_are_seated(old db, db)
  }

  // Unless it's a free place of their own, the other judge has agreed to this very exchange.
  claim if succeeds
      and result is :made
      and exchange != :free_place(exchange.first_move().book_id, user.id) {
    old db.offers.row(exchange.key()) is some(saved)
      and rules.is_agreed(saved, user.id)
      and rules.is_made(saved.exchange, old db.books, db.books)
  }

  access.check_is_party(db, user, exchange)
  var offer = open_offer(db, exchange, user.id)
  check_is_as_seen(db, exchange, seen)
  offer.agreed.add(user.id)
  if exchange.parties().all(judge => offer.agreed.has(judge)) {
    carry_out(edit db, exchange)
    return :made
  }

  check_has_room(db, exchange, user.id)
  db.offers.put(exchange.key(), offer)
  :waiting
}

// The offer is kept as the refusal. `Offer.declined_place` says how far that reaches.
export mutation decline(user: User, edit db: State, exchange: Exchange) {
  access.check_is_party(db, user, exchange)
  offer = open_offer(db, exchange, user.id)
  check_has_room(db, exchange, user.id)
  db.offers.put(exchange.key(), Offer { ..offer, agreed: Set(), declined_by: user.id })
}

export mutation propose(_chair: Staff, edit db: State, edit tx: Tx, exchange: Exchange) {
  offer = open_offer(db, exchange, tx.user_id)
  check_has_room(db, exchange, tx.user_id)
  db.offers.put(exchange.key(), offer)
}

// For when the judges have told the chair, and not the app.
export mutation make_now(_chair: Staff, edit db: State, exchange: Exchange) {
  claim if succeeds { is_carried_out(exchange, old db, db) }

  carry_out(edit db, exchange)
}

// Takes back an offer or a refusal. The exchange can then be suggested again.
export mutation take_back(user: User, edit db: State, exchange: Exchange) {
  access.check_may_see_plan(db, user)
  offer = db.offers.get(exchange.key()) else fail calls.invalid(
    "That exchange is no longer on offer. It may have been made, so check the piles."
  )
  if not access.may_take_back(user, offer) {
    fail calls.forbidden("That isn't yours to take back.")
  }

  db.offers.remove(exchange.key())
}

fn check_is_open(db: State, exchange: Exchange) {
  if db.is_settled or not exchange.joins_circles(db.plan()) {
    fail calls.invalid("The piles have changed, and that exchange no longer applies.")
  }

  check_not_declined(db, exchange)
  check_keeps_limits(db, exchange)
}

pub fn check_keeps_limits(db: State, exchange: Exchange) {
  claim if succeeds and db.plan() returns plan { exchange.keeps_limits(plan) }

  if db.limits.size() > 0 and exchange.overloads(db.plan()) is some(judge) {
    fail calls.invalid("That would leave {db.name_of(judge)} over their limit.")
  }
}

pub fn check_not_declined(db: State, exchange: Exchange) {
  if exchange.fills_one_of(db.declined_places()) is some((judge, book_id)) {
    title = db.book(book_id).details.title
    fail calls.invalid("{db.name_of(judge)} has declined a place on “{title}”.")
  }

  if db.decliner_of(exchange) is some(judge) {
    fail calls.invalid("{db.name_of(judge)} has declined that exchange.")
  }
}

fn check_is_as_seen(db: State, exchange: Exchange, seen: Seen<List<Edition>>) {
  seen.check_unchanged(
    exchange.editions(db.plan()),
    "A book in that exchange has been edited since you saw it. Have another look.",
  )
}

// Answering an offer that's already saved takes no room.
fn check_has_room(db: State, exchange: Exchange, user_id: Str) {
  if not db.offers.has(exchange.key()) and not db.may_add_offer(user_id) {
    fail calls.invalid(
      "You have {max_offers_each} offers and refusals standing. Take some back first."
    )
  }
}

// Returns the saved offer, or else a new one from `user_id`.
fn open_offer(db: State, exchange: Exchange, user_id: Str) -> Offer {
  check_is_open(db, exchange)
  offer = db.offers.get(exchange.key()) else return Offer { exchange, proposer_id: user_id }
  if not offer.exchange.is_same_as(exchange) { panic("no two exchanges have the same key") }
  offer
}

// An exchange happens whole, leaves fewer separate circles, isn't one that's been declined, gives
// nobody a book that they've declined, breaks no limit, and changes nothing but readers.
spec fn is_carried_out(exchange: Exchange, before: State, after: State) -> Bool {
  rules.is_made(exchange, before.books, after.books)
    and rules.has_fewer_circles(before, after)
    and rules.overrules_nobody(before.offers, before.books, after.books)
    and rules.respects_declined_books(before, after.books)
    and rules.breaks_no_limit(before, after)
    and not before.is_settled
    and identical(after, State { ..before, books: after.books })
    and after.books.has_same_origin(before.books)
    and (every id: Text {
      differs_only_in_readers(before.books.row(id), after.books.row(id))
    })
    and takers_are_seated(before, after)
}

spec fn takers_are_seated(before: State, after: State) -> Bool {
  every id: Text {
    every judge in rules.readers(after.books.row(id)) {
      rules.readers(before.books.row(id)).has(judge) or after.seats.row(judge) is not none
    }
  }
}

fn carry_out(edit db: State, exchange: Exchange) {
  claim if succeeds { is_carried_out(exchange, old db, db) }

  check_is_open(db, exchange)
  make_move(edit db, exchange.first_move())
  if exchange.return_move() is some(back) { make_move(edit db, back) }
  proof rules.made_only_one(exchange, old db.books, db.books)
  prove if (old db).plan() returns was {
    if db.plan() returns now { exchange.is_made(was, now) and now.has_same_pages(was) }
  }
}

spec fn differs_only_in_readers(was: Book?, now: Book?) -> Bool {
  match (was, now) {
    (some(a), some(b)) => identical(b.details, a.details)
      and b.is_withdrawn == a.is_withdrawn
      and identical(b.stepped_back, a.stepped_back)
      and every judge: Text { b.finished.has(judge) == a.finished.has(judge) }
    else => was is none and now is none
  }
}

fn make_move(edit db: State, move: Move) {
  if not db.seats.has(move.taker) { panic("`check_is_open` has found each taker on the panel") }
  moved = move.made_on(db.book(move.book_id)) else panic("`check_is_open` has tried each move")
  db.books.put(move.book_id, moved)
}

// An earlier release may have saved several refusals of one book, so this looks at them all.
pub fn take_back_refusals(edit offers: Offers, place: Place) {
  claim every key: Text {
    identical(
      offers.row(key),
      if old offers.row(key)?.declined_place() == some(place) { none } else { old offers.row(key) },
    )
  }

  for key in offers.all().keys() {
    if offers.get(key)?.declined_place() == some(place) { offers.remove(key) }
  }
}

// A merge saves this for a judge who had declined the duplicate, whoever that would have come from.
pub fn refusal_of(book_id: Text, judge: Text) -> Offer {
  Offer { exchange: :free_place(book_id, judge), proposer_id: judge, declined_by: judge }
}

pub fn carry_refusals_over(edit db: State, duplicate_id: Text, kept_id: Text, readers: Set<Text>) {
  claim identical(db, State { ..old db, offers: db.offers })
  claim db.offers.has_same_origin(old db.offers)
  claim every judge: Text {
    db.has_declined(judge, kept_id)
      == ((old db).has_declined(judge, kept_id)
        or ((old db).has_declined(judge, duplicate_id) and not readers.has(judge)))
  }

  claim only_carries_over(old db, db.offers, duplicate_id, kept_id)

  declined = db.declined_places()
  judges = Set.of(declined.keys().map(place => copy place.0)).filter(judge => {
    declined.has((judge, duplicate_id))
      and not declined.has((judge, kept_id))
      and not readers.has(judge)
  })

  prove every judge: Text {
    judges.has(judge)
      == (declined.has((judge, duplicate_id))
        and not declined.has((judge, kept_id))
        and not readers.has(judge))
  }

  add_refusals(edit db.offers, kept_id, judges)
}

// Whether no refusal is overwritten, and all that's new is refusals of the kept entry by judges who
// had declined the duplicate.
pub spec fn only_carries_over(
  before: State,
  after: Offers,
  duplicate_id: Text,
  kept_id: Text,
) -> Bool {
  every key: Text {
    identical(after.row(key), before.offers.row(key))
      or (before.offers.row(key)?.declined_by is none
        and after.row(key) is some(new)
        and new.declined_by is some(judge)
        and identical(new, refusal_of(kept_id, judge))
        and before.has_declined(judge, duplicate_id))
  }
}

// None of these judges has declined the book yet. An offer of its free place becomes their refusal.
fn add_refusals(edit offers: Offers, book_id: Text, judges: Set<Text>) {
  claim offers.has_same_origin(old offers)
  claim every judge in judges {
    identical(
      offers.row(Exchange.free_place(book_id, judge).key()),
      some(refusal_of(book_id, judge)),
    )
  }

  claim every key: Text {
    identical(offers.row(key), old offers.row(key))
      or (old offers.row(key)?.declined_by is none
        and offers.row(key) is some(new)
        and new.declined_by is some(judge)
        and identical(new, refusal_of(book_id, judge))
        and judges.has(judge))
  }

  for judge in judges {
    key = Exchange.free_place(book_id, judge).key()
    if offers.get(key)?.declined_by is not none { panic("no two exchanges have the same key") }
    offers.put(key, refusal_of(book_id, judge))
  }
}

// This ends every change, so judges are asked again about a book that's been edited.
pub fn clear_outdated_agreements(edit offers: Offers, before: Books, after: Books) {
  claim rules.keeps_no_outdated_agreement(offers, before, after)
  claim every key: Text {
    identical(
      offers.row(key),
      (old offers.row(key)).map(was => brought_up_to_date(was, before, after)),
    )
  }

  claim every key: Text {
    if old offers.row(key)?.declined_place() is some(place) {
      offers.row(key) is some(now) and now.declined_place() == some(place)
    }
  }

  for (key, offer) in offers.all().to_list() {
    if is_outdated(offer, before, after) { offers.put(key, Offer { ..offer, agreed: Set() }) }
  }
}

spec fn brought_up_to_date(offer: Offer, before: Books, after: Books) -> Offer {
  if is_outdated(offer, before, after) { Offer { ..offer, agreed: Set() } } else { offer }
}

fn is_outdated(offer: Offer, before: Books, after: Books) -> Bool {
  not offer.agreed.is_empty()
    and offer.exchange.moves_any(
      id => before.get(id)?.details.edition() != after.get(id)?.details.edition()
    )
}

// This ends every change, so an offer goes as soon as it's made, or can't be, or wouldn't help.
pub fn drop_lapsed(edit db: State) {
  claim rules.offers_respect_step_backs(db.offers, db.books)
  claim rules.offers_no_declined_book(db)
  claim if (old db).plan() returns plan {
    every key: Text {
      if db.offers.row(key) is some(kept) and kept.declined_by is none {
        kept.exchange.keeps_limits(plan)
      }
    }
  }

  claim every key: Text {
    if old db.offers.row(key) is some(was) and was.declined_by is some(judge) {
      (db.offers.row(key) is none) == rules.has_lost_seat_or_book(db, judge, was.exchange)
    }
  }

  claim every key: Text {
    if old db.offers.row(key)?.declined_place() is some(place)
        and db.seats.row(place.0) is not none
        and db.books.row(place.1)?.is_withdrawn == false {
      db.offers.row(key) is some(now) and now.declined_place() == some(place)
    }
  }

  if db.offers.size() == 0 { return }
  declined = db.declined_places()
  keep_standing(edit db.offers, db.plan(), declined)
  prove every place: Place {
    if db.has_declined(place.0, place.1) { declined.has(place) }
  }

  prove every key: Text {
    if db.offers.row(key) is some(kept) and kept.declined_by is none {
      kept.exchange.fills_one_of(declined) is none
    }
  }

  prove every key: Text {
    if db.offers.row(key) is some(kept) and kept.declined_by is none {
      rules.may_make(db.books, kept.exchange)
    }
  }
}

// A refusal doesn't depend on the piles, since then other judges could end it.
fn stands(offer: Offer, plan: Plan, declined: Set<Place>) -> Bool {
  claim if result and offer.declined_by is none { offer.exchange.respects_step_backs(plan) }

  match offer.declined_by {
    some(judge) =>
      plan.judges.has(judge) and not offer.exchange.moves_any(id => not plan.books.has(id))
    none => offer.exchange.fills_one_of(declined) is none
      and offer.exchange.joins_circles(plan)
      and offer.exchange.overloads(plan) is none
  }
}

// This is apart from `drop_lapsed` so that the prover can see that only offers change.
fn keep_standing(edit offers: Offers, plan: Plan, declined: Set<Place>) {
  claim every key: Text {
    if offers.row(key) is some(kept) { identical(old offers.row(key), some(kept)) }
  }

  claim every key: Text {
    if old offers.row(key) is some(was) {
      (offers.row(key) is not none) == stands(was, plan, declined)
    }
  }

  keys = offers.all().keys()
  for done, key in keys {
    invariant every other: Text {
      offers.row(other) is none or identical(offers.row(other), old offers.row(other))
    }

    invariant every other: Text {
      if old offers.row(other) is some(was) and offers.row(other) is none {
        not stands(was, plan, declined)
      }
    }

    invariant every i in 0..done {
      if offers.row(keys[i]) is some(kept) { stands(kept, plan, declined) }
    }

    offer = offers.get(key) else continue
    if not stands(offer, plan, declined) { offers.remove(key) }
  }
}
