// The chair enters, edits and withdraws books.
import calls { Edit, Seen }
import server/backend { Staff, Tx }
import server/store
import ./book { Book }
import ./book_list
import ./books
import ./books { ListedBook }
import ./details { Details, ReaderCount }
import ./state { State }

export mutation add(_chair: Staff, edit db: State, edit tx: Tx, details: Details) -> Text {
  enter(edit db, edit tx, details, "title")
}

// For a title and author that were merged away, once the chair has confirmed that it was a mistake.
export mutation add_different(
  _chair: Staff,
  edit db: State,
  edit tx: Tx,
  details: Details,
) -> Text {
  forget_merges(edit db.merged_into, entries_like(db, details))
  enter(edit db, edit tx, details, "title")
}

fn forget_merges(edit merged_into: store.Table<Text, Text>, entries: [(Text, Book)]) {
  claim every id: Text {
    merged_into.row(id) is none or merged_into.row(id) == old merged_into.row(id)
  }

  for (id, _) in entries { merged_into.remove(id) }
}

// Enters all of the books or none, and returns how many there were.
export mutation add_list(
  _chair: Staff,
  edit db: State,
  edit tx: Tx,
  list: Text,
  readers: ReaderCount,
) -> Int {
  listed = book_list.read(list, readers)
  for details in listed {
    // The books that are in the running stay as they are, which `State.rules` relies on.
    invariant every id: Text {
      if old db.books.row(id)?.is_withdrawn == false {
        identical(db.books.row(id), old db.books.row(id))
      }
    }

    // And those that are entered have no readers, so no ticks.
    invariant every id: Text {
      identical(db.books.row(id), old db.books.row(id)) or db.books.row(id)?.readers.size == 0
    }

    _ = enter(edit db, edit tx, details, "list")
  }

  listed.size
}

// A withdrawn book that's entered again comes back with its step backs. `field` is where the form
// shows a refusal.
fn enter(edit db: State, edit tx: Tx, details: Details, field: Str) -> Text {
  alike = entries_like(db, details)
  unmerged = alike.filter(((id, _)) => not db.merged_into.has(id))
  id = earlier_entry(unmerged, details, field) else tx.new_id()
  earlier = db.books.get(id)
  merges = alike.filter_map(((key, entry)) => where_merged(db, key, entry.details, details))
  if earlier?.is_withdrawn == false {
    also = merges.first().map(kept => " It was merged into {kept}.") else ""
    fail calls.invalid("“{details.title}” has been entered already.{also}", field: field)
  }

  if merges.first() is some(kept) {
    fail calls.invalid("“{details.title}” was merged into {kept}.", field: field)
      .with_code("merged_away")
  }

  db.books.put(id, Book { details, stepped_back: earlier?.stepped_back else Set() })
  id
}

// Names the entry that this one was merged into, and each that that was merged into in its turn.
fn where_merged(db: State, id: Str, saved: Details, typed: Details) -> Text? {
  var kept = List<Details>(), last_id = Text(id)
  while db.merged_into.get(last_id) is some(kept_id) {
    kept.push(db.books.get(kept_id)?.details else panic("a book's row is never removed"))
    last_id = kept_id
  }

  // If it went into another spelling of the same book, only its own spelling was merged away.
  last = try kept.last()
  is_own_spelling = saved.is_spelled_as(typed) and not last.is_spelled_as(typed)
  if last.entry_key() == typed.entry_key() and not is_own_spelling { return none }
  kept.map(it => it.title_and_author()).join(", and that into ")
}

// If an earlier release saved several spellings, this is one that's in the running, or else one
// that has all their step backs, or else the one that was typed.
fn earlier_entry(alike: [(Text, Book)], details: Details, field: Str) -> Text? {
  (id, closest) = try alike.min_by(((_, entry)) => {
    (
      entry.is_withdrawn,
      not has_step_backs_of(entry, alike),
      not entry.details.is_spelled_as(details),
    )
  })

  if closest.is_withdrawn
      and not has_step_backs_of(closest, alike)
      and not closest.details.is_spelled_as(details) {
    spellings = alike.map(((_, entry)) => entry.details.title_and_author()).join(", or as ")
    fail calls.invalid(
      "“{details.title}” was withdrawn under several spellings, with different step backs. Enter it as {spellings}.",
      field: field,
    )
  }

  id
}

fn has_step_backs_of(entry: Book, others: [(Text, Book)]) -> Bool {
  others.all(((_, other)) => entry.stepped_back.has_all(other.stepped_back))
}

export mutation update(_chair: Staff, edit db: State, id: Text, change: Edit<Details>) -> Details {
  entry = db.book(id)
  details = change.over(entry.details)
  if is_another_entry(db, id, details) {
    fail calls.invalid(
      "Another entry has that title and author, or had them before it was withdrawn.",
      field: "title",
    )
  }

  if details.readers_needed < entry.readers.size {
    fail calls.invalid(
      "It has {entry.readers.size} readers. Take one off before you ask for fewer.",
      field: "readers_needed",
    )
  }

  db.books.put(id, Book { ..entry, details })
  details
}

// `seen` has the book's readers, so the chair can't take it from someone unawares.
export mutation withdraw(chair: Staff, edit db: State, seen: Seen<ListedBook>) {
  id = seen.value.id
  entry = db.book(id)
  seen.check_unchanged(books.listed(db, chair.id, id, entry))
  db.books.put(id, entry.withdrawn())
}

// An earlier release may have saved several spellings of one book. Each can be respelled, though
// not exactly as another is.
fn is_another_entry(db: State, id: Str, details: Details) -> Bool {
  alike = entries_like(db, details)
  closest = alike.min_by(((key, entry)) => (not entry.details.is_spelled_as(details), key != id))
  closest is some((other_id, _)) and other_id != id
}

fn entries_like(db: State, details: Details) -> List<(Text, Book)> {
  db.books.all_with_key(it => it.entry_key, details.entry_key()).to_list()
}
