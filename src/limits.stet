// A judge says how many pages they can be given, and nobody else can take them over that.
import calls { Edit }
import server/backend { User }
import ./access
import ./exchange { Exchange }
import ./plan { Limit }
import ./state { State }

// Changing it to none clears it.
export mutation set(user: User, edit db: State, change: Edit<Limit?>) -> Limit? {
  // A limit may be below the judge's load, and takes no book away.
  claim identical(db.books, old db.books)
  claim if succeeds { db.limits.row(user.id) == result }

  access.check_is_judge(db, user)
  limit = change.over(db.limits.get(user.id))
  if limit is some(pages) { db.limits.put(user.id, pages) } else { db.limits.remove(user.id) }
  limit
}

// Refuses an exchange that would break a limit. An assignment is checked as a free place.
pub fn check_not_broken(db: State, exchange: Exchange) {
  claim if succeeds and db.plan() returns plan { exchange.keeps_limits(plan) }

  if db.limits.size() > 0 and exchange.overloads(db.plan()) is some(judge) {
    fail calls.invalid("That would leave {db.name_of(judge)} over their limit.")
  }
}
