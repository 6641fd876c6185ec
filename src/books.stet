// The books, as the panel sees them.
import fields
import json { Json }
import server/backend { User }
import ./access
import ./book { Book }
import ./details { Details }
import ./plan { Limit }
import ./state { Reason, State }

pub data Judge is Json { key id: Text, name: Text }

// How a book stands for one judge.
pub type Standing = on_pile | needs_readers | covered | stepped_back

// `standing` is for the person who is looking at it.
pub data ListedBook {
  key id: Text,
  details: Details,
  readers: List<Judge>,
  places_left: Int,
  standing: Standing,
  is_settled: Bool,
}

pub ListedBook is fields.Fields
pub Judge is fields.Fields

pub data PanelRow {
  judge: Judge,
  load: Int,
  limit: Limit?,
  standing: Standing,
  has_declined: Bool,  // They've turned this book down, so it can't be assigned to them.
  has_room: Bool,      // Their limit would let it be assigned to them.
  reason: Reason?,     // This is only there for someone who may read it.
}

pub data BookPage { book: ListedBook, panel: List<PanelRow> }

export query list(user: User, db: State) -> List<ListedBook> {
  // The page offers a book to a judge just where it `:needs_readers`.
  claim if succeeds {
    every shown in result {
      (shown.standing is :needs_readers) == db.is_open_to(user.id, shown.id)
    }
  }

  access.plan_for(db, user).books.map((id, entry) => listed(db, user.id, id, entry))
}

// Its readers come first, and then those who could take it, with the lightest load first.
export query one(user: User, db: State, id: Text) -> BookPage {
  claim if succeeds {
    (result.book.standing is :needs_readers) == db.is_open_to(user.id, id)
  }

  claim if succeeds {
    every row in result.panel {
      (row.standing is :needs_readers) == db.is_open_to(row.judge.id, id)
    }
  }

  claim if succeeds {
    every row in result.panel { row.has_declined == db.has_declined(row.judge.id, id) }
  }

  plan = access.plan_for(db, user)
  (entry, declined) = (db.book(id), db.declined_places())
  panel = plan.judges.map(judge_id => PanelRow {
    judge: judge(db, judge_id),
    load: plan.load(judge_id),
    limit: db.limits.get(judge_id),
    standing: standing(entry, judge_id),
    has_declined: declined.has((judge_id, id)),
    has_room: plan.has_room(judge_id, entry.details.pages),
    reason: access.reason_for(db, user, id, judge_id),
  })

  BookPage {
    book: listed(db, user.id, id, entry),
    panel: panel.sorted_by(row => (Int(row.standing), row.load)),
  }
}

// A refusal can name someone whose invitation has since been withdrawn.
pub fn judge(db: State, id: Str) -> Judge {
  Judge { id, name: db.names.get(id) else "Former judge" }
}

pub fn listed(db: State, viewer_id: Str, id: Str, entry: Book) -> ListedBook {
  claim result.id == id
  claim (result.standing is :needs_readers) == (entry.obstacle_for(viewer_id) is none)

  ListedBook {
    id,
    details: entry.details,
    readers: entry.readers.map(reader => judge(db, reader)),
    places_left: entry.places_left(),
    standing: standing(entry, viewer_id),
    is_settled: db.is_settled,
  }
}

fn standing(entry: Book, judge_id: Str) -> Standing {
  match entry.obstacle_for(judge_id) {
    some(:stepped_back) => :stepped_back
    some(:already_reading) => :on_pile
    some(:no_place_left) => :covered
    none => :needs_readers
  }
}
