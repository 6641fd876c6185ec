// The list of entries, which the chair keeps.
import calls
import fields
import server/backend { Staff, Tx, User }
import ./access
import ./book { Book, Details }
import ./state { State }

pub data Judge { key id: Text, name: Text }

// How a book stands for the person who is looking at it.
pub type Standing = on_my_pile | needs_readers | covered | stepped_back

pub data ListedBook {
  key id: Text,
  details: Details,
  readers: List<Judge>,
  places_left: Int,
  standing: Standing,
}

pub ListedBook is fields.Fields
pub Judge is fields.Fields

export query list(user: User, db: State) -> List<ListedBook> {
  access.plan_for(db, user).books.map((id, entry) => listed(db, user, id, entry))
}

pub fn judge(db: State, id: Str) -> Judge { Judge { id, name: db.name_of(id) } }

pub fn listed(db: State, user: User, id: Str, entry: Book) -> ListedBook {
  ListedBook {
    id,
    details: entry.details,
    readers: entry.readers.map(reader => judge(db, reader)),
    places_left: entry.places_left(),
    standing: match entry.obstacle_for(user.id) {
      some(:stepped_back) => :stepped_back
      some(:already_reading) => :on_my_pile
      some(:no_place_left) => :covered
      none => :needs_readers
    },
  }
}

export mutation add(_chair: Staff, edit db: State, edit tx: Tx, details: Details) -> Text {
  entry_key = details.entry_key()
  if db.books.all().values().any(entry => entry.details.entry_key() == entry_key) {
    fail calls.invalid("“{details.title}” has been entered already.", field: "title")
  }

  id = tx.new_id()
  db.books.insert(id, Book { details })
  id
}
