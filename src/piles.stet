// Putting books on piles, and taking them off. A judge builds their own, and the chair may help.
import calls
import server/backend { User }
import ./access
import ./book { Obstacle }
import ./exchange { Exchange }
import ./limits
import ./refusals
import ./rules
import ./state { State }

// Changes take effect one at a time, so of two calls for a last place, the second finds it taken.
export mutation add(user: User, edit db: State, book_id: Text, judge_id: Text) {
  // A judge is never refused an open book.
  spec is_own = judge_id == user.id and old db.seats.row(user.id) is not none
  claim if is_own and (old db).is_open_to(user.id, book_id) { succeeds }
  claim if succeeds { rules.reads(db.books, judge_id, book_id) }
  claim if succeeds and (old db).is_open_to(judge_id, book_id) {
    not db.has_declined(judge_id, book_id)
  }

  claim if succeeds and judge_id != user.id { rules.breaks_no_limit(old db, db) }

  entry = access.book_for_pile(db, user, book_id, judge_id)
  if entry.readers.has(judge_id) { return }
  if entry.obstacle_for(judge_id) is some(obstacle) {
    who_has = if judge_id == user.id { "You have" } else { "{db.name_of(judge_id)} has" }
    fail calls.invalid(explain(obstacle, who_has, entry.details.title))
  }

  // A judge who takes a book that they had declined has reconsidered. And they may choose to go
  // over their own limit.
  if access.owns_pile(user, judge_id) {
    refusals.take_back_all(edit db.offers, (judge_id, book_id))
  } else {
    refusals.check_not_declined(db, :free_place(book_id, judge_id))
    limits.check_not_broken(db, :free_place(book_id, judge_id))
  }

  db.books.put(book_id, entry.with_reader(judge_id))

  // This shows the prover that no other declined exchange is made, for `State.rules`.
  proof rules.made_only_one(:free_place(book_id, judge_id), old db.books, db.books)
  prove judge_id == user.id or rules.overrules_nobody(old db.offers, old db.books, db.books)
  prove if (old db).plan() returns was and db.plan() returns now {
    Exchange.free_place(book_id, judge_id).is_made(was, now) and now.has_same_pages(was)
  }
}

fn explain(obstacle: Obstacle, who_has: Str, title: Str) -> Text {
  match obstacle {
    :stepped_back => "{who_has} stepped back from “{title}”."
    :already_reading => "{who_has} a place on “{title}” already."
    :no_place_left => "The last place on “{title}” has just been taken."
  }
}

export mutation remove(user: User, edit db: State, book_id: Text, judge_id: Text) {
  entry = access.book_for_pile(db, user, book_id, judge_id)
  if not entry.readers.has(judge_id) { return }
  if db.is_settled {
    fail calls.invalid("The plan is settled. The chair has to reopen it before a book is dropped.")
  }

  db.books.put(book_id, entry.without_reader(judge_id))
}

export mutation set_finished(user: User, edit db: State, book_id: Text, is_finished: Bool) {
  entry = access.book_to_judge(db, user, book_id)
  if not entry.readers.has(user.id) {
    fail calls.invalid("“{entry.details.title}” isn't on your pile.")
  }

  db.books.put(book_id, entry.with_finished(user.id, is_finished))
}
