// The chair merges a book that was entered twice into the entry that's kept.
import calls { Seen }
import server/backend { Staff, Tx, User }
import ./access
import ./book { Book, Details }
import ./books
import ./books { Judge }
import ./history
import ./state { State }

// A merge is refused if any of this has changed since the chair saw it.
pub data Pair { duplicate: Entry, kept: Entry }
pub data Entry { id: Text, details: Details, reader_ids: Set<Text> }

pub data Reader { judge: Judge, is_finished: Bool }

// `readers` would read the kept entry, and `refusal` says why the merge can't be made.
pub data Preview { pair: Pair, readers: List<Reader>, refusal: Text? }

// This takes a User and not Staff, so that src/privacy.stet can call it.
export query preview(user: User, db: State, duplicate_id: Text, kept_id: Text) -> Preview {
  access.check_is_chair(user)
  (duplicate, kept) = (db.book(duplicate_id), db.book(kept_id))
  Preview {
    pair: pair(db, duplicate_id, kept_id),
    readers: kept.readers.union(duplicate.readers).map(id => Reader {
      judge: books.judge(db, id),
      is_finished: kept.finished.has(id) or duplicate.finished.has(id),
    }),
    refusal: refusal(db, duplicate_id, kept_id),
  }
}

export mutation merge(_chair: Staff, edit db: State, edit tx: Tx, seen: Seen<Pair>) {
  (duplicate_id, kept_id) = (seen.value.duplicate.id, seen.value.kept.id)
  seen.check_unchanged(
    pair(db, duplicate_id, kept_id),
    "One of these entries has changed since you saw it, so nothing was merged. Have another look.",
  )

  if refusal(db, duplicate_id, kept_id) is some(why) { fail calls.invalid(why) }
  (duplicate, kept) = (db.book(duplicate_id), db.book(kept_id))
  db.books.put(kept_id, kept.with_readers_of(duplicate))
  db.books.put(duplicate_id, duplicate.withdrawn())
  history.record_merge(edit db, edit tx, duplicate.details.title, kept.details.title)
}

fn pair(db: State, duplicate_id: Str, kept_id: Str) -> Pair {
  Pair { duplicate: entry_of(db, duplicate_id), kept: entry_of(db, kept_id) }
}

fn entry_of(db: State, id: Str) -> Entry {
  saved = db.book(id)
  Entry { id, details: saved.details, reader_ids: saved.readers }
}

fn refusal(db: State, duplicate_id: Text, kept_id: Text) -> Text? {
  if duplicate_id == kept_id { return "A book can't be merged into itself." }
  (duplicate, kept) = (db.book(duplicate_id), db.book(kept_id))
  (duplicate_title, kept_title) = ("“{duplicate.details.title}”", "“{kept.details.title}”")
  for judge in duplicate.readers {
    if kept.stepped_back.has(judge) {
      return "{db.name_of(judge)} reads {duplicate_title}, but has stepped back from {kept_title}."
    }
  }

  // The chair can neither make a step back for a judge, nor get around one by dropping its entry.
  for judge in duplicate.stepped_back {
    if kept.stepped_back.has(judge) { continue }
    has_stepped_back = "{db.name_of(judge)} has stepped back from {duplicate_title}"
    if kept.readers.has(judge) { return "{has_stepped_back}, but reads {kept_title}." }
    return "{has_stepped_back}, but not from {kept_title}. Nobody can do that for them, so ask them to, or keep the other entry."
  }

  (count, needed) = (kept.readers.union(duplicate.readers).size, kept.details.readers_needed)
  if count > needed {
    return "They have {count} readers between them, and {kept_title} only needs {needed}. Ask for more readers, or take someone off."
  }

  declined = db.declined_places()
  for judge in duplicate.readers {
    if not kept.readers.has(judge) and declined.has((judge, kept_id)) {
      return "{db.name_of(judge)} has declined a place on {kept_title}."
    }
  }

  plan = db.plan()
  var afterward = copy plan
  afterward.books.swap_remove(duplicate_id)
  afterward.books[kept_id] = kept.with_readers_of(duplicate)
  for judge, _ in plan.limits {
    if plan.breaks_limit(afterward, judge) {
      return "{kept_title} is longer, and would leave {db.name_of(judge)} over their limit."
    }
  }

  none
}
