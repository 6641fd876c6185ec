// Bringing the saved offers and refusals up to date. `State.add_to_change` ends every change with
// this, so no mutation has to, and the claims here are what `State.rules` knows of it.
import ./exchange { Place }
import ./plan { Plan }
import ./rules
import ./state { Books, Offer, Offers, State }

// Judges are asked again about a book that's been edited.
pub fn clear_outdated_agreements(edit offers: Offers, before: Books, after: Books) {
  claim rules.keeps_no_outdated_agreement(offers, before, after)

  // Nothing else about an offer changes.
  claim every key: Text {
    identical(
      offers.row(key),
      (old offers.row(key)).map(was => brought_up_to_date(was, before, after)),
    )
  }

  // So a declined book stays declined. The proof that a merge loses no refusal needs this said.
  claim every key: Text {
    if old offers.row(key)?.declined_place() is some(place) {
      offers.row(key) is some(now) and now.declined_place() == some(place)
    }
  }

  for (key, offer) in offers.all().to_list() {
    if is_outdated(offer, before, after) { offers.put(key, Offer { ..offer, agreed: Set() }) }
  }
}

spec fn brought_up_to_date(offer: Offer, before: Books, after: Books) -> Offer {
  if is_outdated(offer, before, after) { Offer { ..offer, agreed: Set() } } else { offer }
}

fn is_outdated(offer: Offer, before: Books, after: Books) -> Bool {
  not offer.agreed.is_empty()
    and offer.exchange.moves_any(
      id => before.get(id)?.details.edition() != after.get(id)?.details.edition()
    )
}

// An offer goes as soon as it's made, or can't be, or wouldn't help.
pub fn drop_lapsed(edit db: State) {
  // No offer is left that gives a judge a book that they've stepped back from.
  claim rules.offers_respect_step_backs(db.offers, db.books)

  // Nor one that gives them a book that they've declined.
  claim rules.offers_no_declined_book(db)

  // Nor one that would break a limit.
  claim if (old db).plan() returns plan {
    every key: Text {
      if db.offers.row(key) is some(kept) and kept.declined_by is none {
        kept.exchange.keeps_limits(plan)
      }
    }
  }

  // A refusal goes just when its judge has lost their seat, or a book in it has been withdrawn.
  claim every key: Text {
    if old db.offers.row(key) is some(was) and was.declined_by is some(judge) {
      (db.offers.row(key) is none) == rules.has_lost_seat_or_book(db, judge, was.exchange)
    }
  }

  // Until then, a declined book stays declined, as the proof that a merge loses no refusal needs.
  claim every key: Text {
    if old db.offers.row(key)?.declined_place() is some(place)
        and db.seats.row(place.0) is not none
        and db.books.row(place.1)?.is_withdrawn == false {
      db.offers.row(key) is some(now) and now.declined_place() == some(place)
    }
  }

  if db.offers.size() == 0 { return }
  declined = db.declined_places()
  keep_standing(edit db.offers, db.plan(), declined)
  prove every place: Place {
    if db.has_declined(place.0, place.1) { declined.has(place) }
  }

  prove every key: Text {
    if db.offers.row(key) is some(kept) and kept.declined_by is none {
      kept.exchange.fills_one_of(declined) is none
    }
  }

  prove every key: Text {
    if db.offers.row(key) is some(kept) and kept.declined_by is none {
      rules.may_make(db.books, kept.exchange)
    }
  }
}

// A refusal doesn't depend on the piles, since then other judges could end it.
fn stands(offer: Offer, plan: Plan, declined: Set<Place>) -> Bool {
  claim if result and offer.declined_by is none { offer.exchange.respects_step_backs(plan) }

  match offer.declined_by {
    some(judge) =>
      plan.judges.has(judge) and not offer.exchange.moves_any(id => not plan.books.has(id))
    none => offer.exchange.fills_one_of(declined) is none
      and offer.exchange.joins_circles(plan)
      and offer.exchange.overloads(plan) is none
  }
}

// This is apart from `drop_lapsed` so that the prover can see that only offers change.
fn keep_standing(edit offers: Offers, plan: Plan, declined: Set<Place>) {
  claim every key: Text {
    if offers.row(key) is some(kept) { identical(old offers.row(key), some(kept)) }
  }

  claim every key: Text {
    if old offers.row(key) is some(was) {
      (offers.row(key) is not none) == stands(was, plan, declined)
    }
  }

  keys = offers.all().keys()
  for done, key in keys {
    invariant every other: Text {
      offers.row(other) is none or identical(offers.row(other), old offers.row(other))
    }

    invariant every other: Text {
      if old offers.row(other) is some(was) and offers.row(other) is none {
        not stands(was, plan, declined)
      }
    }

    invariant every i in 0..done {
      if offers.row(keys[i]) is some(kept) { stands(kept, plan, declined) }
    }

    offer = offers.get(key) else continue
    if not stands(offer, plan, declined) { offers.remove(key) }
  }
}
