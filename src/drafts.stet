// The chair's draft for filling the open places. It's worked out afresh, and never saved.
import fields
import server/backend { User }
import ./access
import ./book { Book, Edition }
import ./exchange { Place }
import ./filling
import ./overview
import ./overview { JudgeLoad, Link }
import ./plan { Limit, Plan }
import ./state { State }

pub data NewBook { key id: Text, edition: Edition }

// `after` is the judge's load and circle, as the draft would leave them.
pub data DraftPile { after: JudgeLoad, pages_now: Int, limit: Limit?, new_books: List<NewBook> }

// A book that would still lack readers, with the names of the judges who are kept from it.
pub data ShortBook {
  key id: Text,
  edition: Edition,
  places_left: Int,
  stepped_back: List<Text> = [],
  declined: List<Text> = [],
  lack_room: List<Text> = [],
}

pub ShortBook is fields.Fields

pub data ShownDraft {
  piles: List<DraftPile>,
  links: List<Link>,
  circle_count: Int,
  short_books: List<ShortBook>,
}

// This takes a User and not Staff, so that src/privacy.stet can call it.
export query show(user: User, db: State) -> ShownDraft {
  access.check_is_chair(user)
  (plan, declined) = (db.plan(), db.declined_places())
  shown(db, plan, filling.fill(plan, declined), declined)
}

fn shown(db: State, plan: Plan, filled: Plan, declined: Set<Place>) -> ShownDraft {
  circles = filled.circles()
  loads = overview.loads(db, filled)
  short = filled.books.filter((_, entry) => entry.places_left() > 0)
  ShownDraft {
    piles: loads.map(after => DraftPile {
      after,
      pages_now: plan.load(after.id),
      limit: copy plan.limits.get(after.id),
      new_books: new_books(plan, filled, after.id),
    }),
    links: overview.links(db, filled, circles),
    circle_count: circles.size,
    short_books: short.map((id, entry) => short_book(db, plan, declined, id, entry)),
  }
}

fn new_books(plan: Plan, filled: Plan, judge: Str) -> List<NewBook> {
  given = filled.books.keys().filter(id => {
    filled.books[id].readers.has(judge) and not plan.books[id].readers.has(judge)
  })

  given.map(id => NewBook { id, edition: filled.books[id].details.edition() })
}

// The draft gives out every place that it can, so only a limit is left to explain the rest.
fn short_book(db: State, plan: Plan, declined: Set<Place>, id: Text, entry: Book) -> ShortBook {
  var short = ShortBook { id, edition: entry.details.edition(), places_left: entry.places_left() }
  for judge in plan.judges {
    if entry.readers.has(judge) { continue }
    if entry.stepped_back.has(judge) {
      short.stepped_back.push(db.name_of(judge))
    } else if declined.has((judge, id)) {
      short.declined.push(db.name_of(judge))
    } else {
      short.lack_room.push(db.name_of(judge))
    }
  }

  short
}
