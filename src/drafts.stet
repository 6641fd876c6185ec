// The chair's draft for filling the open places. It's worked out afresh, and never saved.
import calls { Seen }
import codec
import fields
import json { Json }
import sha256
import server/backend { Staff, Tx, User }
import ./access
import ./book { Book }
import ./details { Edition }
import ./exchange { Place }
import ./filling
import ./history
import ./overview
import ./overview { JudgeLoad, Link }
import ./plan { Limit, Plan, same_piles_same_loads }
import ./refusals
import ./roles { Role }
import ./rules
import ./state { Books, State }

pub data NewBook is Json { key id: Text, edition: Edition }

// `after` is the judge's load and circle, as the draft would leave them.
pub data DraftPile is Json {
  after: JudgeLoad,
  pages_now: Int,
  limit: Limit?,
  new_books: List<NewBook>,
}

// A book that would still lack readers, with the names of the judges who are kept from it.
pub data ShortBook is Json {
  key id: Text,
  edition: Edition,
  places_left: Int,
  stepped_back: List<Text> = [],
  declined: List<Text> = [],
  lack_room: List<Text> = [],
}

pub ShortBook is fields.Fields

pub data ShownDraft is Json {
  piles: List<DraftPile>,
  links: List<Link>,
  circle_count: Int,
  short_books: List<ShortBook>,
}

// A draft can be too large to send back, so accepting it sends the `fingerprint` of all it shows.
pub data Drafted { shown: ShownDraft, fingerprint: Text }

// This takes a User and not Staff, so that src/privacy.stet can call it.
export query show(user: User, db: State) -> Drafted {
  claim if succeeds {
    user.role >= Role.chair.rank() and identical(result, work_out(db).0)
  }

  access.check_is_chair(user)
  work_out(db).0
}

// `seen` has the draft's fingerprint.
export mutation accept(_chair: Staff, edit db: State, edit tx: Tx, seen: Seen<Text>) {
  // It adds exactly the readers in the draft that has that fingerprint, and takes none away.
  claim if succeeds and work_out(old db) returns (draft, _) {
    seen.value == draft.fingerprint and every id: Text {
      every judge: Text {
        rules.reads(db.books, judge, id)
          == (rules.reads(old db.books, judge, id) or draft.shown.gives(judge, id))
      }
    }
  }

  // Nothing else about a book changes.
  claim if succeeds {
    every id: Text {
      match (old db.books.row(id), db.books.row(id)) {
        (some(was), some(now)) => is_filled_in(old db, id, was, now)
        (was, now) => was is none and now is none
      }
    }
  }

  claim if succeeds { rules.breaks_no_limit(old db, db) }
  claim if succeeds { rules.respects_declined_books(old db, db.books) }
  claim if succeeds {
    rules.overrules_nobody(old db.offers, old db.books, db.books)
  }

  claim if fails { identical(db, old db) }
  claim identical(db, State { ..old db, books: db.books, events: db.events })
  claim db.books.has_same_origin(old db.books)

  (draft, filled) = work_out(db)
  seen.check_unchanged(
    draft.fingerprint,
    "The draft has changed since you saw it, so no pile was changed. Have another look.",
  )

  given = draft.shown.piles.filter(pile => not pile.new_books.is_empty())
  first =
    given.first() else fail calls.invalid("This draft fills no place, so it can't be accepted.")

  // A draft of just one place is an exchange too, and `State.rules` holds it to the same test.
  (taker, book_id) = (first.after.id, first.new_books[0].id)
  refusals.check_not_declined(db, :free_place(book_id, taker))
  save_readers(edit db.books, filled)
  history.record_draft(
    edit db,
    edit tx,
    given.map(it => (copy it.after.name, Int(it.new_books.size))),
  )

  proof if db.plan() returns now { same_piles_same_loads(now, filled) }
  prove draft.shown.gives(taker, book_id)
  proof rules.only_a_free_place(taker, book_id, old db.books, db.books)
}

// The book has only gained readers, who are on the panel and haven't stepped back or declined it.
spec fn is_filled_in(db: State, id: Text, was: Book, now: Book) -> Bool {
  filling.only_gains_readers(was, now) and every judge in now.readers {
    was.readers.has(judge)
      or (db.seats.row(judge) is not none
        and not was.stepped_back.has(judge)
        and not db.has_declined(judge, id))
  }
}

fn save_readers(edit books: Books, filled: Plan) {
  claim books.has_same_origin(old books)
  claim every id: Text {
    identical(books.row(id), saved(old books.row(id), filled.books.get(id)))
  }

  for id, entry in filled.books {
    invariant every other: Text {
      identical(
        books.row(other),
        if _rest.has(other) {
          old books.row(other)
        } else {
          saved(old books.row(other), filled.books.get(other))
        },
      )
    }

    if not rules.readers(books.get(id)).has_all(entry.readers) { books.put(id, entry) }
  }
}

spec fn saved(was: Book?, drafted: Book?) -> Book? {
  if rules.readers(was).has_all(rules.readers(drafted)) { was } else { drafted }
}

// Returns the draft, and the plan as it would leave it.
fn work_out(db: State) -> (Drafted, Plan) {
  claim result.0.fingerprint == fingerprint(result.0.shown)
  claim every id: Text {
    if result.1.books.get(id) is some(now) {
      db.books.row(id) is some(was) and is_filled_in(db, id, was, now)
    }
  }

  claim every id: Text {
    every judge: Text {
      result.0.shown.gives(judge, id)
        == (result.1.reads(judge, id) and not rules.reads(db.books, judge, id))
    }
  }

  (plan, declined) = (db.plan(), db.declined_places())
  filled = filling.fill(plan, declined)
  shown = describe(db, plan, filled, declined)
  (Drafted { fingerprint: fingerprint(shown), shown }, filled)
}

fn fingerprint(shown: ShownDraft) -> Text { codec.hex(sha256.sha256(json.encode(shown))) }

spec fn ShownDraft.gives(self, judge: Text, id: Text) -> Bool {
  any pile in @piles {
    pile.after.id == judge and any book in pile.new_books { book.id == id }
  }
}

fn describe(db: State, plan: Plan, filled: Plan, declined: Set<Place>) -> ShownDraft {
  claim every id: Text {
    every judge: Text {
      result.gives(judge, id)
        == (filled.judges.has(judge) and filled.reads(judge, id) and not plan.reads(judge, id))
    }
  }

  circles = filled.circles()
  loads = overview.loads(db, filled)
  short = filled.books.filter((_, entry) => entry.places_left() > 0)
  ShownDraft {
    piles: loads.map(after => DraftPile {
      after,
      pages_now: plan.load(after.id),
      limit: copy plan.limits.get(after.id),
      new_books: new_books(plan, filled, after.id),
    }),
    links: overview.links(db, filled, circles),
    circle_count: circles.size,
    short_books: short.map((id, entry) => short_book(db, plan, declined, id, entry)),
  }
}

fn new_books(plan: Plan, filled: Plan, judge: Str) -> List<NewBook> {
  claim every id: Text {
    (any book in result { book.id == id })
      == (filled.reads(judge, id) and not plan.reads(judge, id))
  }

  given = filled.books.keys().filter(id => {
    filled.books[id].readers.has(judge) and not plan.books[id].readers.has(judge)
  })

  given.map(id => NewBook { id, edition: filled.books[id].details.edition() })
}

// The draft gives out every place that it can, so only a limit is left to explain the rest.
fn short_book(db: State, plan: Plan, declined: Set<Place>, id: Text, entry: Book) -> ShortBook {
  var short = ShortBook { id, edition: entry.details.edition(), places_left: entry.places_left() }
  for judge in plan.judges {
    if entry.readers.has(judge) { continue }
    if entry.stepped_back.has(judge) {
      short.stepped_back.push(db.name_of(judge))
    } else if declined.has((judge, id)) {
      short.declined.push(db.name_of(judge))
    } else {
      short.lack_room.push(db.name_of(judge))
    }
  }

  short
}
