// The list of entries, which the chair keeps.
import calls
import fields
import server/backend { Staff, Tx, User }
import ./access
import ./book { Book, Details }
import ./state { State }

pub data ListedBook { key id: Text, title: Text, author: Text, pages: Int, readers_needed: Int }

pub ListedBook is fields.Fields

export query list(user: User, db: State) -> List<ListedBook> {
  access.plan_for(db, user).books.map(entry => {
    Details { title, author, pages, readers_needed } = entry.details
    ListedBook { id: entry.id, title, author, pages, readers_needed }
  })
}

export mutation add(_chair: Staff, edit db: State, edit tx: Tx, details: Details) -> Text {
  entry_key = details.entry_key()
  if db.books.all().values().any(entry => entry.details.entry_key() == entry_key) {
    fail calls.invalid("“{details.title}” has been entered already.", field: "title")
  }

  id = tx.new_id()
  db.books.insert(id, Book { id, details })
  id
}
