// What follows from a judge's refusal: what it stops, how it ends, and how a merge carries it over.
//
// A refusal is saved as an Offer that has `declined_by`, which `offers.decline` sets.
import calls
import ./exchange { Exchange, Place }
import ./state { Offer, Offers, State }

pub fn check_not_declined(db: State, exchange: Exchange) {
  if exchange.fills_one_of(db.declined_places()) is some((judge, book_id)) {
    title = db.book(book_id).details.title
    fail calls.invalid("{db.name_of(judge)} has declined a place on “{title}”.")
  }

  if db.decliner_of(exchange) is some(judge) {
    fail calls.invalid("{db.name_of(judge)} has declined that exchange.")
  }
}

// An earlier release may have saved several refusals of one book, so this looks at them all.
pub fn take_back_all(edit offers: Offers, place: Place) {
  claim every key: Text {
    identical(
      offers.row(key),
      if old offers.row(key)?.declined_place() == some(place) { none } else { old offers.row(key) },
    )
  }

  for key in offers.all().keys() {
    if offers.get(key)?.declined_place() == some(place) { offers.remove(key) }
  }
}

// ## In a merge

// A merge saves this for a judge who had declined the duplicate, whoever that would have come from.
pub fn refusal_of(book_id: Text, judge: Text) -> Offer {
  Offer { exchange: :free_place(book_id, judge), proposer_id: judge, declined_by: judge }
}

// `readers` are those who will read the kept entry, and so get no refusal of it.
pub fn carry_over(edit db: State, duplicate_id: Text, kept_id: Text, readers: Set<Text>) {
  claim identical(db, State { ..old db, offers: db.offers })
  claim db.offers.has_same_origin(old db.offers)
  claim every judge: Text {
    db.has_declined(judge, kept_id)
      == ((old db).has_declined(judge, kept_id)
        or ((old db).has_declined(judge, duplicate_id) and not readers.has(judge)))
  }

  claim only_carries_over(old db, db.offers, duplicate_id, kept_id)

  declined = db.declined_places()
  judges = Set.of(declined.keys().map(place => copy place.0)).filter(judge => {
    declined.has((judge, duplicate_id))
      and not declined.has((judge, kept_id))
      and not readers.has(judge)
  })

  prove every judge: Text {
    judges.has(judge)
      == (declined.has((judge, duplicate_id))
        and not declined.has((judge, kept_id))
        and not readers.has(judge))
  }

  add_refusals(edit db.offers, kept_id, judges)
}

// Whether no refusal is overwritten, and all that's new is refusals of the kept entry by judges who
// had declined the duplicate.
pub spec fn only_carries_over(
  before: State,
  after: Offers,
  duplicate_id: Text,
  kept_id: Text,
) -> Bool {
  every key: Text {
    identical(after.row(key), before.offers.row(key))
      or (before.offers.row(key)?.declined_by is none
        and after.row(key) is some(new)
        and new.declined_by is some(judge)
        and identical(new, refusal_of(kept_id, judge))
        and before.has_declined(judge, duplicate_id))
  }
}

// None of these judges has declined the book yet. An offer of its free place becomes their refusal.
fn add_refusals(edit offers: Offers, book_id: Text, judges: Set<Text>) {
  claim offers.has_same_origin(old offers)
  claim every judge in judges {
    identical(
      offers.row(Exchange.free_place(book_id, judge).key()),
      some(refusal_of(book_id, judge)),
    )
  }

  claim every key: Text {
    identical(offers.row(key), old offers.row(key))
      or (old offers.row(key)?.declined_by is none
        and offers.row(key) is some(new)
        and new.declined_by is some(judge)
        and identical(new, refusal_of(book_id, judge))
        and judges.has(judge))
  }

  for judge in judges {
    key = Exchange.free_place(book_id, judge).key()
    if offers.get(key)?.declined_by is not none { panic("no two exchanges have the same key") }
    offers.put(key, refusal_of(book_id, judge))
  }
}
