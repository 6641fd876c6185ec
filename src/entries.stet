// The chair enters, edits and withdraws books.
import calls { Edit, Seen }
import server/backend { Staff, Tx }
import server/store
import ./admission { Trail }
import ./book { Book }
import ./book_list
import ./books
import ./books { ListedBook }
import ./details { Details, ReaderCount }
import ./state { State }

export mutation add(_chair: Staff, edit db: State, edit tx: Tx, details: Details) -> Text {
  enter(edit db, edit tx, details, "title")
}

// For a title and author that were merged away, once the chair has confirmed that it was a mistake.
export mutation add_different(
  _chair: Staff,
  edit db: State,
  edit tx: Tx,
  details: Details,
) -> Text {
  forget_merges(edit db.merged_into, admission.entries_like(db, details))
  enter(edit db, edit tx, details, "title")
}

fn forget_merges(edit merged_into: store.Table<Text, Text>, entries: [(Text, Book)]) {
  claim every id: Text {
    merged_into.row(id) is none or merged_into.row(id) == old merged_into.row(id)
  }

  for (id, _) in entries { merged_into.remove(id) }
}

// Enters all of the books or none, and returns how many there were.
export mutation add_list(
  _chair: Staff,
  edit db: State,
  edit tx: Tx,
  list: Text,
  readers: ReaderCount,
) -> Int {
  listed = book_list.read(list, readers)
  for details in listed {
    // The books that are in the running stay as they are, which `State.rules` relies on.
    invariant every id: Text {
      if old db.books.row(id)?.is_withdrawn == false {
        identical(db.books.row(id), old db.books.row(id))
      }
    }

    // And those that are entered have no readers, so no ticks.
    invariant every id: Text {
      identical(db.books.row(id), old db.books.row(id)) or db.books.row(id)?.readers.size == 0
    }

    _ = enter(edit db, edit tx, details, "list")
  }

  listed.size
}

// `field` is where the form shows why the book can't be entered.
fn enter(edit db: State, edit tx: Tx, details: Details, field: Str) -> Text {
  title = "“{details.title}”"
  match admission.verdict_on(db, details) {
    :new_book => {
      id = tx.new_id()
      db.books.insert(id, Book { details })
      id
    }
    :returns(id) => {
      saved = db.books.get(id) else panic("a book's row is never removed")
      db.books.put(id, Book { details, stepped_back: saved.stepped_back })
      id
    }
    :entered_already(trail) => {
      also = if trail.is_empty() { "" } else { " It was merged into {in_words(trail)}." }
      fail calls.invalid("{title} has been entered already.{also}", field: field)
    }
    :merged_away(trail) => fail calls.invalid(
      "{title} was merged into {in_words(trail)}.",
      field: field,
    ).with_code("merged_away")
    :unclear(spellings) => {
      choices = spellings.map(it => it.title_and_author()).join(", or as ")
      fail calls.invalid(
        "{title} was withdrawn under several spellings, with different step backs. Enter it as {choices}.",
        field: field,
      )
    }
  }
}

fn in_words(trail: Trail) -> Text {
  trail.map(it => it.title_and_author()).join(", and that into ")
}

export mutation update(_chair: Staff, edit db: State, id: Text, change: Edit<Details>) -> Details {
  entry = db.book(id)
  details = change.over(entry.details)
  if admission.is_another_entry(db, id, details) {
    fail calls.invalid(
      "Another entry has that title and author, or had them before it was withdrawn.",
      field: "title",
    )
  }

  if details.readers_needed < entry.readers.size {
    fail calls.invalid(
      "It has {entry.readers.size} readers. Take one off before you ask for fewer.",
      field: "readers_needed",
    )
  }

  db.books.put(id, Book { ..entry, details })
  details
}

// `seen` has the book's readers, so the chair can't take it from someone unawares.
export mutation withdraw(chair: Staff, edit db: State, seen: Seen<ListedBook>) {
  id = seen.value.id
  entry = db.book(id)
  seen.check_unchanged(books.listed(db, chair.id, id, entry))
  db.books.put(id, entry.withdrawn())
}
