// The prize's name, and who judges it.
import calls { Edit }
import server/backend { Staff, Tx }
import ./book { Book }
import ./rules
import ./state { PrizeName, State }

export mutation rename_prize(_chair: Staff, edit db: State, name: Edit<PrizeName>) -> PrizeName {
  db.prize_name = name.over(db.prize_name)
  db.prize_name
}

export mutation seat(_chair: Staff, edit db: State, edit tx: Tx, id: Text) {
  member = tx.members.get(id) else fail calls.not_found("That account no longer exists.")
  if member.disabled {
    fail calls.invalid("That account is disabled, so enable it first.")
  }

  add_judge(edit db, id, tx.now)
}

export mutation unseat(_chair: Staff, edit db: State, id: Text) { remove_judge(edit db, id) }

pub fn add_judge(edit db: State, id: Str, now: Moment) {
  if not db.seats.has(id) { db.seats.insert(id, state.Seat { since: now }) }
}

// Their step backs and their limit stay, in case they return.
pub fn remove_judge(edit db: State, id: Str) {
  clear_pile(edit db.books, id)
  db.seats.remove(id)
}

fn clear_pile(edit books: state.Books, judge: Str) {
  claim every id: Text { is_kept(old books.row(id), books.row(id), judge) }
  claim rules.holds_no_place(books, judge)

  ids = books.all().keys()
  for done, book_id in ids {
    invariant every id: Text { is_kept(old books.row(id), books.row(id), judge) }
    invariant every i in 0..done { books.row(ids[i])?.readers.has(judge) != true }

    entry = books.get(book_id) else continue
    if entry.readers.has(judge) { books.put(book_id, entry.without_reader(judge)) }
  }
}

// Whether a book has at most lost this one reader.
spec fn is_kept(was: Book?, now: Book?, leaver: Str) -> Bool {
  match (was, now) {
    (some(a), some(b)) => identical(b.stepped_back, a.stepped_back)
      and (every judge in b.readers { a.readers.has(judge) })
      and (every judge in b.readers { b.finished.has(judge) == a.finished.has(judge) })
      and every judge in a.readers { judge == leaver or b.readers.has(judge) }
    else => was is none and now is none
  }
}
