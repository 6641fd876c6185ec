// A judge declares the books that they have to stay away from.
import server/backend { User }
import server/private_rows { Private }
import ./access
import ./state { Reason, State }

// This also takes the book off the judge's pile. Declaring it again replaces the reason.
export mutation declare(user: User, edit db: State, book_id: Text, reason: Reason) {
  // A judge can always step back from a book that's in the running, even in a settled plan.
  claim succeeds
    == (old db.seats.row(user.id) is not none and old db.books.row(book_id)?.is_withdrawn == false)

  claim if succeeds {
    db.books.row(book_id) is some(now)
      and now.stepped_back.has(user.id)
      and not now.readers.has(user.id)
  }

  entry = access.book_to_judge(db, user, book_id)
  db.books.put(book_id, entry.with_step_back(user.id))
  db.reasons.put((book_id, user.id), Private(user.id, reason))
}

export mutation undo(user: User, edit db: State, book_id: Text) {
  entry = access.book_to_judge(db, user, book_id)
  db.books.put(book_id, entry.without_step_back(user.id))
  db.reasons.remove((book_id, user.id))
}
