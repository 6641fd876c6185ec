// The chair's draft for filling the open places. It's worked out afresh, and never saved.
import calls { Seen }
import codec
import fields
import json { Json }
import sha256
import server/backend { Staff, Tx, User }
import ./access
import ./book { Book, Edition }
import ./exchange { Place }
import ./filling
import ./history
import ./overview
import ./overview { JudgeLoad, Link }
import ./plan { Limit, Plan }
import ./state { Books, State }

pub data NewBook is Json { key id: Text, edition: Edition }

// `after` is the judge's load and circle, as the draft would leave them.
pub data DraftPile is Json {
  after: JudgeLoad,
  pages_now: Int,
  limit: Limit?,
  new_books: List<NewBook>,
}

// A book that would still lack readers, with the names of the judges who are kept from it.
pub data ShortBook is Json {
  key id: Text,
  edition: Edition,
  places_left: Int,
  stepped_back: List<Text> = [],
  declined: List<Text> = [],
  lack_room: List<Text> = [],
}

pub ShortBook is fields.Fields

pub data ShownDraft is Json {
  piles: List<DraftPile>,
  links: List<Link>,
  circle_count: Int,
  short_books: List<ShortBook>,
}

// A draft can be too large to send back, so accepting it sends the `fingerprint` of all it shows.
pub data Drafted { shown: ShownDraft, fingerprint: Text }

// This takes a User and not Staff, so that src/privacy.stet can call it.
export query show(user: User, db: State) -> Drafted {
  access.check_is_chair(user)
  (plan, declined) = (db.plan(), db.declined_places())
  shown = describe(db, plan, filling.fill(plan, declined), declined)
  Drafted { fingerprint: fingerprint(shown), shown }
}

// `seen` has the draft's fingerprint.
export mutation accept(_chair: Staff, edit db: State, edit tx: Tx, seen: Seen<Text>) {
  (plan, declined) = (db.plan(), db.declined_places())
  filled = filling.fill(plan, declined)
  shown = describe(db, plan, filled, declined)
  seen.check_unchanged(
    fingerprint(shown),
    "The draft has changed since you saw it, so no pile was changed. Have another look.",
  )

  given = shown.piles.filter(pile => not pile.new_books.is_empty())
  if given.is_empty() {
    fail calls.invalid("This draft fills no place, so it can't be accepted.")
  }

  save_readers(edit db.books, plan, filled)
  history.record_draft(
    edit db,
    edit tx,
    given.map(it => (copy it.after.name, Int(it.new_books.size))),
  )
}

fn save_readers(edit books: Books, plan: Plan, filled: Plan) {
  for id, entry in filled.books {
    if not plan.books[id].readers.has_all(entry.readers) { books.put(id, entry) }
  }
}

fn fingerprint(shown: ShownDraft) -> Text { codec.hex(sha256.sha256(json.encode(shown))) }

fn describe(db: State, plan: Plan, filled: Plan, declined: Set<Place>) -> ShownDraft {
  circles = filled.circles()
  loads = overview.loads(db, filled)
  short = filled.books.filter((_, entry) => entry.places_left() > 0)
  ShownDraft {
    piles: loads.map(after => DraftPile {
      after,
      pages_now: plan.load(after.id),
      limit: copy plan.limits.get(after.id),
      new_books: new_books(plan, filled, after.id),
    }),
    links: overview.links(db, filled, circles),
    circle_count: circles.size,
    short_books: short.map((id, entry) => short_book(db, plan, declined, id, entry)),
  }
}

fn new_books(plan: Plan, filled: Plan, judge: Str) -> List<NewBook> {
  given = filled.books.keys().filter(id => {
    filled.books[id].readers.has(judge) and not plan.books[id].readers.has(judge)
  })

  given.map(id => NewBook { id, edition: filled.books[id].details.edition() })
}

// The draft gives out every place that it can, so only a limit is left to explain the rest.
fn short_book(db: State, plan: Plan, declined: Set<Place>, id: Text, entry: Book) -> ShortBook {
  var short = ShortBook { id, edition: entry.details.edition(), places_left: entry.places_left() }
  for judge in plan.judges {
    if entry.readers.has(judge) { continue }
    if entry.stepped_back.has(judge) {
      short.stepped_back.push(db.name_of(judge))
    } else if declined.has((judge, id)) {
      short.declined.push(db.name_of(judge))
    } else {
      short.lack_room.push(db.name_of(judge))
    }
  }

  short
}
