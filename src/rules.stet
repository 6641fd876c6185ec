// What each rule in `State.rules` and `State.invariants` tests. The rules about one book alone are
// the `where` on Book.
//
// There's a section for each subject, in which each rule is followed by its own helpers.
import ./book { Book }
import ./exchange { Exchange, Move, Place, same_changes_same_exchange }
import ./state { Books, Offer, Offers, State }

// A change to the saved data, and the id of the user who is making it.
pub data Change { before: read State, after: read State, by: Text }

// ## The panel

pub fn Change.sets_only_own_name(self) -> Bool {
  @after.names.all_changes(@before.names, (id, _, _) => id == @by)
}

pub fn Change.keeps_panel(self) -> Bool {
  @after.prize_name == @before.prize_name
    and @after.seats.all_changes(@before.seats, (_, _, _) => false)
}

// This takes two tests, since it can be broken by adding a reader or by removing a seat.
pub fn readers_are_seated(before: State, after: State) -> Bool {
  new_readers_are_seated = after.books.all_changes(before.books, (_, was, now) => {
    readers(now).all(judge => readers(was).has(judge) or after.seats.has(judge))
  })

  leavers_hold_nothing = after.seats.all_changes(before.seats, (judge, _, seat) => {
    seat is not none or holds_no_place(after.books, judge)
  })

  new_readers_are_seated and leavers_hold_nothing
}

pub fn holds_no_place(books: Books, judge: Str) -> Bool {
  books.all().values().all(entry => not entry.readers.has(judge))
}

// ## Entries

pub fn Change.keeps_entries(self) -> Bool {
  @after.books.all_changes(@before.books, (_, was, now) => {
    was?.details == now?.details and was?.is_withdrawn == now?.is_withdrawn
  }) and @after.merged_into.all_changes(@before.merged_into, (_, _, _) => false)
}

// A second entry for a book would be a way around its step backs.
pub fn Change.enters_no_book_twice(self) -> Bool {
  no_new_twin = @after.books.all_new_values(
    @before.books,
    entry => entry.details.entry_key(),
    key => @after.books.count_by(it => it.entry_key, key) == 1,
  )

  // An earlier release may have saved twins, and one of them mustn't return beside another.
  no_new_twin and @after.books.all_changes(@before.books, (_, was, now) => {
    entry = now else return true
    if was?.is_withdrawn != true or entry.is_withdrawn { return true }
    alike = @after.books.all_with_key(it => it.entry_key, entry.details.entry_key())
    alike.values().count(it => not it.is_withdrawn) == 1
  })
}

// ## Piles

// A judge agrees to a whole exchange, so their agreement allows neither half of it, nor any more.
pub fn Change.changes_piles_by_consent(self) -> Bool {
  @changes_only_own_pile() or makes_agreed_offer(@before.offers, @by, @before.books, @after.books)
}

fn makes_agreed_offer(offers: Offers, by: Str, before: Books, after: Books) -> Bool {
  claim if after.has_same_origin(before) {
    result == any key: Text {
      offers.row(key) is some(offer)
        and is_agreed(offer, by)
        and is_made(offer.exchange, before, after)
    }
  }

  offers.all().values().any(offer => is_agreed(offer, by) and makes(offer.exchange, before, after))
}

// Whether each of its judges has agreed to it, or is the one who is making it.
pub fn is_agreed(offer: Offer, by: Str) -> Bool {
  offer.exchange.parties().all(judge => judge == by or offer.agreed.has(judge))
}

// This can't tell a free place from a book that's simply taken or assigned, so it lets those by.
pub fn Change.passes_books_only_to_join(self) -> Bool {
  none_passes = @after.books.all_changes(@before.books, (_, was, now) => {
    readers(was).has_all(readers(now)) or readers(now).has_all(readers(was))
  })

  none_passes or @after.plan().circles().size < @before.plan().circles().size
}

pub spec fn has_fewer_circles(before: State, after: State) -> Bool {
  if before.plan() returns was {
    if after.plan() returns now { now.circle_count() < was.circle_count() }
  }
}

// A reader only leaves a settled plan by stepping back, or when their seat or the book goes.
pub fn Change.keeps_settled_piles(self) -> Bool {
  not @before.is_settled or @after.books.all_changes(@before.books, (_, was, now) => {
    if was?.is_withdrawn == true or now?.is_withdrawn == true { return true }
    readers(was).all(judge => {
      readers(now).has(judge) or stepped_back(now).has(judge) or not @after.seats.has(judge)
    })
  })
}

// A tick also goes when its judge leaves the book, and moves with them in a merge.
pub fn Change.changes_only_own_ticks(self) -> Bool {
  @after.books.all_changes(@before.books, (_, was, now) => {
    readers(now).all(judge => {
      judge == @by
        or finished(was).has(judge) == finished(now).has(judge)
        or (finished(now).has(judge)
          and merges_tick(@before.books, @after.books, judge, readers(now)))
    })
  })
}

// ## Offers and agreements

// An agreement also counts as new if it's carried over to a different exchange.
pub fn Change.adds_only_own_agreement(self) -> Bool {
  @after.offers.all_changes(@before.offers, (_, was, now) => {
    offer = now else return true
    offer.agreed.all(
      judge => judge == @by
        or (was is some(earlier)
          and earlier.exchange == offer.exchange
          and earlier.agreed.has(judge))
    )
  })
}

pub fn keeps_no_outdated_agreement(offers: Offers, before: Books, after: Books) -> Bool {
  claim result == every key: Text {
    if offers.row(key) is some(offer) and not offer.agreed.is_empty() {
      not offer.exchange.moves_any(id => is_altered(before.row(id), after.row(id)))
    }
  }

  offers.all().values().all(offer => {
    offer.agreed.is_empty()
      or not offer.exchange.moves_any(id => is_altered(before.get(id), after.get(id)))
  })
}

fn is_altered(was: Book?, now: Book?) -> Bool {
  was?.details.title != now?.details.title
    or was?.details.author != now?.details.author
    or was?.details.pages != now?.details.pages
}

// A refusal that's carried over takes the place of the duplicate's, so it isn't one more.
pub fn Change.keeps_offers_few(self) -> Bool {
  @after.offers.all_changes(@before.offers, (_, was, now) => {
    was is not none
      or now is none
      or (now?.proposer_id == @by and @before.may_add_offer(@by))
      or @carries_over(now)
  })
}

// ## Refusals
//
// Who may change a refusal, and then what one stops: its own exchange, and any way of giving its
// judge a book that they've declined. What a merge does with them is under Merges.

// A refusal also goes with its judge's seat, or with a book in it. Only the chair can take those
// away.
pub fn Change.changes_only_own_refusals(self) -> Bool {
  @after.offers.all_changes(@before.offers, (_, was, now) => {
    if was?.declined_by == now?.declined_by and was?.exchange == now?.exchange { return true }
    if now?.declined_by is some(judge) and judge != @by and not @carries_over(now) { return false }
    earlier = was else return true
    decliner = earlier.declined_by else return true
    decliner == @by or has_lost_seat_or_book(@after, decliner, earlier.exchange)
  })
}

pub fn has_lost_seat_or_book(db: State, judge: Str, exchange: Exchange) -> Bool {
  not db.seats.has(judge) or exchange.moves_any(id => not db.is_in_running(id))
}

// A judge who takes a free place that they had declined overrules nobody.
pub fn Change.makes_nothing_declined(self) -> Bool {
  @gives_nobody_a_book()
    or @changes_only_own_pile()
    or makes_no_declined_exchange(@before.offers, @before.books, @after.books)
}

fn makes_no_declined_exchange(offers: Offers, before: Books, after: Books) -> Bool {
  claim if after.has_same_origin(before) { result == overrules_nobody(offers, before, after) }

  offers.all().values().all(offer => {
    offer.declined_by is none or not makes(offer.exchange, before, after)
  })
}

pub spec fn overrules_nobody(offers: Offers, before: Books, after: Books) -> Bool {
  every key: Text {
    if offers.row(key) is some(offer) and offer.declined_by is not none {
      not is_made(offer.exchange, before, after)
    }
  }
}

// A judge can still take it for themselves.
pub fn Change.gives_no_declined_book(self) -> Bool {
  @changes_only_own_pile() or fills_no_declined_place(@before, @after.books)
}

fn fills_no_declined_place(before: State, after: Books) -> Bool {
  claim if after.has_same_origin(before.books) { result == respects_declined_books(before, after) }

  declined = before.declined_places()
  after.all_changes(before.books, (id, was, now) => {
    readers(now).all(judge => readers(was).has(judge) or not declined.has((judge, id)))
  })
}

pub spec fn respects_declined_books(before: State, after: Books) -> Bool {
  every id: Text {
    every judge: Text {
      if reads(after, judge, id) and not reads(before.books, judge, id) {
        not before.has_declined(judge, id)
      }
    }
  }
}

pub fn offers_no_declined_book(db: State) -> Bool {
  claim result == every key: Text {
    if db.offers.row(key) is some(offer) and offer.declined_by is none {
      every place: Place {
        if offer.exchange.adds(place.0, place.1) { not db.has_declined(place.0, place.1) }
      }
    }
  }

  declined = db.declined_places()
  db.offers.all().values().all(offer => {
    offer.declined_by is not none or offer.exchange.fills_one_of(declined) is none
  })
}

// ## Step backs

pub fn Change.changes_only_own_step_backs(self) -> Bool {
  @after.books.all_changes(@before.books, (_, was, now) => {
    differ_only_in(stepped_back(was), stepped_back(now), judge => judge == @by)
  })
}

pub fn Change.changes_only_own_reasons(self) -> Bool {
  @after.reasons.all_changes(@before.reasons, (key, _, reason) => {
    key.1 == @by and (reason is none or reason?.owner == @by)
  })
}

// The `where` on Book can't see a step back that's dropped just as the book is given.
pub fn Change.respects_earlier_step_backs(self) -> Bool {
  @after.books.all_changes(@before.books, (_, was, now) => {
    readers(now).all(judge => not stepped_back(was).has(judge))
  })
}

// A refusal offers nothing, so it outlasts a step back.
pub fn offers_respect_step_backs(offers: Offers, books: Books) -> Bool {
  offers.all()
    .values()
    .all(offer => offer.declined_by is not none or may_make(books, offer.exchange))
}

pub fn may_make(books: Books, exchange: Exchange) -> Bool {
  may_take(books, exchange.first_move())
    and (exchange.return_move().map(back => may_take(books, back)) else true)
}

fn may_take(books: Books, move: Move) -> Bool {
  not stepped_back(books.get(move.book_id)).has(move.taker)
}

// ## Limits

pub fn Change.changes_only_own_limit(self) -> Bool {
  @after.limits.all_changes(@before.limits, (judge, _, _) => judge == @by)
}

// A corrected page count can still leave a judge over their limit, and so can their own choice.
pub fn Change.gives_within_limits(self) -> Bool {
  @before.limits.size() == 0
    or @gives_nobody_a_book()
    or @changes_only_own_pile()
    or @before.plan().keeps_limits(@after.plan())
}

pub spec fn breaks_no_limit(before: State, after: State) -> Bool {
  if before.plan() returns was {
    if after.plan() returns now { was.is_within_limits(now) }
  }
}

// ## Merges
//
// A merge has to pass every rule above too. `carries_over` and `merges_tick` are the only
// exceptions that those make for it.

// A merge has to be forgotten on purpose before its duplicate can return. And since it's into a
// book that's in the running, no chain of merges goes round in a circle.
pub fn Change.keeps_merges_withdrawn(self) -> Bool {
  none_returns = @after.books.all_changes(@before.books, (id, _, _) => {
    not (@after.merged_into.has(id) and @after.is_in_running(id))
  })

  none_returns and @after.merged_into.all_changes(@before.merged_into, (id, _, now) => {
    kept_id = now else return true
    not @after.is_in_running(id) and @after.is_in_running(kept_id)
  })
}

pub fn Change.merges_lose_no_refusal(self) -> Bool {
  @after.merged_into.all_changes(@before.merged_into, (duplicate_id, _, now) => {
    kept_id = now else return true
    keeps_refusals(@before, @after, duplicate_id, kept_id)
  })
}

fn keeps_refusals(before: State, after: State, duplicate_id: Text, kept_id: Text) -> Bool {
  claim result == every judge: Text {
    if before.has_declined(judge, duplicate_id) and after.seats.row(judge) is not none {
      reads(after.books, judge, kept_id) or after.has_declined(judge, kept_id)
    }
  }

  (declined, kept_readers) = (after.declined_places(), readers(after.books.get(kept_id)))
  before.declined_places().all(((judge, id)) => {
    id != duplicate_id
      or not after.seats.has(judge)
      or kept_readers.has(judge)
      or declined.has((judge, kept_id))
  })
}

// Whether this is a judge's refusal of a book, who had declined one that's now merged into it.
fn Change.carries_over(self, offer: Offer?) -> Bool {
  refusal = offer else return false
  :free_place(kept_id, judge) = refusal.exchange else return false
  refusal.declined_by == judge and @had_declined_duplicate(judge, kept_id)
}

fn Change.had_declined_duplicate(self, judge: Text, kept_id: Text) -> Bool {
  claim result == any id: Text { @before.has_declined(judge, id) and @merges(id, kept_id) }

  @before.declined_places().any(place => place.0 == judge and @merges(place.1, kept_id))
}

fn Change.merges(self, duplicate_id: Text, kept_id: Text) -> Bool {
  @before.is_in_running(duplicate_id) and @after.merged_into.get(duplicate_id) == kept_id
}

// Whether a book that this judge had finished is withdrawn, with all its readers in `kept_readers`.
fn merges_tick(before: Books, after: Books, judge: Str, kept_readers: Set<Text>) -> Bool {
  claim if after.has_same_origin(before) {
    result == any id: Text {
      before.row(id) is some(was)
        and not was.is_withdrawn
        and after.row(id)?.is_withdrawn == true
        and was.finished.has(judge)
        and kept_readers.has_all(was.readers)
    }
  }

  not after.all_changes(before, (_, was, now) => {
    is_withdrawn = was?.is_withdrawn == false and now?.is_withdrawn == true
    not (is_withdrawn and finished(was).has(judge) and kept_readers.has_all(readers(was)))
  })
}

// ## What a change did to the piles, which several rules ask

fn Change.changes_only_own_pile(self) -> Bool {
  @after.books.all_changes(@before.books, (_, was, now) => {
    differ_only_in(readers(was), readers(now), judge => judge == @by)
  })
}

fn Change.gives_nobody_a_book(self) -> Bool {
  @after.books.all_changes(@before.books, (_, was, now) => {
    readers(now).all(judge => readers(was).has(judge))
  })
}

fn makes(exchange: Exchange, before: Books, after: Books) -> Bool {
  claim if after.has_same_origin(before) { result == is_made(exchange, before, after) }

  is_whole = exchange.moves().all(move => {
    (was, now) = (readers(before.get(move.book_id)), readers(after.get(move.book_id)))
    has_left = move.giver.map(giver => was.has(giver) and not now.has(giver)) else true
    has_left and now.has(move.taker) and not was.has(move.taker)
  })

  is_whole and after.all_changes(before, (id, was, now) => {
    readers(was).all(judge => readers(now).has(judge) or exchange.removes(judge, id))
      and readers(now).all(judge => readers(was).has(judge) or exchange.adds(judge, id))
  })
}

// Whether the saved piles differ by the whole exchange, and by nothing else.
pub spec fn is_made(exchange: Exchange, before: Books, after: Books) -> Bool {
  every id: Text {
    every judge: Text {
      exchange.explains(judge, id, reads(before, judge, id), reads(after, judge, id))
    }
  }
}

pub spec fn reads(books: Books, judge: Text, id: Text) -> Bool {
  books.row(id) is some(entry) and entry.readers.has(judge)
}

pub fn readers(entry: Book?) -> Set<Text> { entry?.readers else Set() }
fn finished(entry: Book?) -> Set<Text> { entry?.finished else Set() }
fn stepped_back(entry: Book?) -> Set<Text> { entry?.stepped_back else Set() }

// Whether each judge who is in just one of the two sets passes `may_differ`.
fn differ_only_in(was: Set<Text>, now: Set<Text>, may_differ: fn(Text) -> Bool) -> Bool {
  was.all(judge => now.has(judge) or may_differ(judge))
    and now.all(judge => was.has(judge) or may_differ(judge))
}

// ## Lemmas
//
// Each mutation that gives someone a book uses one of these, to show that it `overrules_nobody`.

// The piles show which exchange was made, so a declined one can't be made under another name.
pub proof fn made_only_one(made: Exchange, before: Books, after: Books) {
  require is_made(made, before, after)

  claim every other: Exchange {
    if is_made(other, before, after) { other.is_same_as(made) }
  } by {
    same_changes_same_exchange(other, made)
  }
}

// If a judge gains a book and nobody loses one, the only exchange that it could be is that place.
pub proof fn only_a_free_place(taker: Text, book_id: Text, before: Books, after: Books) {
  require reads(after, taker, book_id) and not reads(before, taker, book_id)
  require every id: Text {
    every judge: Text {
      if reads(before, judge, id) { reads(after, judge, id) }
    }
  }

  claim every exchange: Exchange {
    if is_made(exchange, before, after) { exchange == :free_place(book_id, taker) }
  } by {
    prove exchange.adds(taker, book_id)
    prove if exchange.first_move().giver is some(giver) {
      exchange.removes(giver, exchange.first_move().book_id)
    }
  }
}

// In a merge, whoever gains the kept entry leaves the duplicate, which nobody gains. No exchange
// does that, so a merge can't make a declined one.
pub proof fn merge_is_no_exchange(duplicate_id: Text, before: Books, after: Books) {
  require every judge: Text { not reads(after, judge, duplicate_id) }
  require every id: Text {
    every judge: Text {
      if reads(after, judge, id) and not reads(before, judge, id) {
        reads(before, judge, duplicate_id)
      }
    }
  }

  claim every exchange: Exchange { not is_made(exchange, before, after) } by {
    if is_made(exchange, before, after) {
      prove exchange.adds(exchange.first_move().taker, exchange.first_move().book_id)
      prove exchange.removes(exchange.first_move().taker, duplicate_id)
      prove exchange.return_move() is some(back) and exchange.adds(back.taker, duplicate_id)
    }
  }
}
