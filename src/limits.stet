// A judge says how many pages they can be given.
import calls { Edit }
import server/backend { User }
import ./access
import ./plan { Limit }
import ./state { State }

// Changing it to none clears it.
export mutation set(user: User, edit db: State, change: Edit<Limit?>) -> Limit? {
  // A limit may be below the judge's load, and takes no book away.
  claim identical(db.books, old db.books)
  claim if succeeds { db.limits.row(user.id) == result }

  access.check_is_judge(db, user)
  limit = change.over(db.limits.get(user.id))
  if limit is some(pages) { db.limits.put(user.id, pages) } else { db.limits.remove(user.id) }
  limit
}
