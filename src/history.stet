// What has happened to the plan, so that a judge can tell why their pile is different. It's worked
// out from each change, so no mutation can leave it out. It never has a reason for stepping back.
import server/backend { Tx, User }
import ./access
import ./book { Book }
import ./rules { Change }
import ./state { Event, State }

// `next` is what to pass as `before` for the older events, if there are any.
pub data HistoryPage { events: List<ShownEvent>, next: Text? }
pub data ShownEvent { key id: Text, at: Moment, text: Text }

const page_size = 50
const recent_count = 5

export query recent(user: User, db: State) -> HistoryPage { newest(db, user, "", recent_count) }

export query list(user: User, db: State, before: Text?) -> HistoryPage {
  newest(db, user, before else "", page_size)
}

fn newest(db: State, user: User, cursor: Str, count: Int) -> HistoryPage {
  access.check_may_see_plan(db, user)
  page = db.events.all()
    .reversed()
    .page(cursor, count, (id, event) => ShownEvent { id, at: event.at, text: event.text })
  HistoryPage { events: page.items, next: page.next }
}

// One change makes one event, of a sentence or several.
pub fn record(before: State, edit after: State, edit tx: Tx) {
  if after.events.size() > before.events.size() { return }  // Its mutation has made it.
  sentences = describe(Change { before, after, by: tx.user_id })
  if sentences.is_empty() { return }
  after.events.put(tx.new_id(), Event { at: tx.now, text: sentences.join(" ") })
}

// A change doesn't show whether its new readers came from a draft, so that mutation says so itself.
// `given` has each judge's name, and their number of new books.
pub fn record_draft(edit db: State, edit tx: Tx, given: [(Text, Int)]) {
  shares = given.map(((name, count)) => "{count.with_noun("book", "books")} to {name}")
  text = "{db.name_of(tx.user_id)} accepted a draft, which gave {shares.join(", ")}."
  db.events.put(tx.new_id(), Event { at: tx.now, text })
}

// `describe` goes book by book, and would report a merge as a withdrawal and an assignment.
pub fn record_merge(edit db: State, edit tx: Tx, duplicate_title: Str, kept_title: Str) {
  text = "{db.name_of(tx.user_id)} merged “{duplicate_title}” into “{kept_title}”."
  db.events.put(tx.new_id(), Event { at: tx.now, text })
}

fn describe(change: Change) -> List<Text> {
  var sentences = seat_changes(change)
  if sentences.is_empty() { sentences = book_changes(change) }
  if change.before.is_settled != change.after.is_settled {
    sentences.push(
      if change.after.is_settled {
        "{name(change, change.by)} settled the plan."
      } else {
        "The plan was reopened."
      }
    )
  }

  sentences
}

fn seat_changes(change: Change) -> List<Text> {
  var sentences = List<Text>()
  _ = change.after.seats.all_changes(change.before.seats, (id, _, seat) => {
    sentences.push("{name(change, id)} {if seat is none { "left" } else { "joined" }} the panel.")
    true
  })

  sentences
}

fn book_changes(change: Change) -> List<Text> {
  var sentences = List<Text>(), entered = List<Text>()
  _ = change.after.books.all_changes(change.before.books, (_, old_book, new_book) => {
    now = new_book else return true
    if old_book is some(was) and not was.is_withdrawn {
      if book_change(change, was, now) is some(sentence) { sentences.push(sentence) }
    } else {
      entered.push("“{now.details.title}”")
    }

    true
  })

  if not entered.is_empty() {
    what = if entered.size == 1 { copy entered[0] } else { "{entered.size} books" }
    sentences.push("{name(change, change.by)} entered {what}.")
  }

  sentences
}

fn book_change(change: Change, was: Book, now: Book) -> Text? {
  (actor, title) = (name(change, change.by), "“{now.details.title}”")
  if now.is_withdrawn { return "{actor} withdrew {title}." }
  if now.details != was.details { return "{actor} edited {title}." }
  if now.stepped_back.size > was.stepped_back.size { return "{actor} stepped back from {title}." }
  if now.stepped_back.size < was.stepped_back.size {
    return "{actor} is free to judge {title} after all."
  }

  giver = was.readers.difference(now.readers).keys().first().map(id => copy id)
  taker = now.readers.difference(was.readers).keys().first().map(id => copy id)
  match (giver, taker) {
    (some(from), some(to)) => "{title} passed from {name(change, from)} to {name(change, to)}."
    (none, some(to)) if to == change.by => "{actor} took {title}."
    (none, some(to)) => "{actor} assigned {title} to {name(change, to)}."
    (some(from), none) if from == change.by => "{actor} dropped {title}."
    (some(from), none) => "{actor} took {title} off {name(change, from)}'s pile."
    (none, none) => none
  }
}

// Withdrawing an invitation removes a name in the same change.
fn name(change: Change, id: Str) -> Text {
  change.after.names.get(id) else change.before.name_of(id)
}
