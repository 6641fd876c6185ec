// The chair merges a book that was entered twice into the entry that's kept.
import calls { Seen }
import server/backend { Staff, Tx, User }
import ./access
import ./book { Book }
import ./books
import ./books { Judge }
import ./details { Details }
import ./history
import ./plan { Plan, same_piles_same_loads }
import ./refusals
import ./roles { Role }
import ./rules
import ./state { State }

// A merge is refused if any of this has changed since the chair saw it.
pub data Pair { duplicate: Entry, kept: Entry }
pub data Entry { id: Text, details: Details, reader_ids: Set<Text> }

pub data Reader { judge: Judge, is_finished: Bool }

// `readers` would read the kept entry. `refusal` is a Blocker in words, and not a judge's refusal.
// It has that name in the route's reply.
pub data Preview { pair: Pair, readers: List<Reader>, refusal: Text? }

// This takes a User and not Staff, so that src/privacy.stet can call it.
export query preview(user: User, db: State, duplicate_id: Text, kept_id: Text) -> Preview {
  claim if succeeds { user.role >= Role.chair.rank() }
  claim if succeeds {
    every judge: Text {
      (any reader in result.readers { reader.judge.id == judge })
        == (result.pair.duplicate.reader_ids.has(judge) or result.pair.kept.reader_ids.has(judge))
    }
  }

  access.check_is_chair(user)
  (duplicate, kept) = (db.book(duplicate_id), db.book(kept_id))
  Preview {
    pair: pair(db, duplicate_id, kept_id),
    readers: kept.readers.union(duplicate.readers).map(id => Reader {
      judge: books.judge(db, id),
      is_finished: kept.finished.has(id) or duplicate.finished.has(id),
    }),
    refusal: first_blocker(db, duplicate_id, kept_id).map(it => explain(it, db, duplicate, kept)),
  }
}

export mutation merge(_chair: Staff, edit db: State, edit tx: Tx, seen: Seen<Pair>) {
  // ## What the chair and the judges are promised

  // It happens whole, to both entries as the chair saw them, or else not at all.
  claim if succeeds { is_merged(seen.value, old db, db) }
  claim if fails { identical(db, old db) }

  // No other book changes.
  claim every id: Text {
    id == seen.value.duplicate.id
      or id == seen.value.kept.id
      or identical(db.books.row(id), old db.books.row(id))
  }

  // It's remembered, and no other merge is forgotten.
  claim if succeeds {
    db.merged_into.row(seen.value.duplicate.id) == seen.value.kept.id
  }

  claim db.merged_into.differs_only_at(old db.merged_into, seen.value.duplicate.id)

  // Whoever had stepped back from the book, under either title, is still kept from it.
  claim if succeeds {
    every judge: Text {
      if has_stepped_back(old db, judge, seen.value.duplicate.id)
          or has_stepped_back(old db, judge, seen.value.kept.id) {
        has_stepped_back(db, judge, seen.value.kept.id)
          and not rules.reads(db.books, judge, seen.value.kept.id)
      }
    }
  }

  // Whoever had declined it, under either title, still has or else reads it. Nobody else has, and
  // no other refusal is made or overwritten.
  claim if succeeds {
    every judge: Text {
      db.has_declined(judge, seen.value.kept.id)
        == ((old db).has_declined(judge, seen.value.kept.id)
          or ((old db).has_declined(judge, seen.value.duplicate.id)
            and not rules.reads(db.books, judge, seen.value.kept.id)))
    }
  }

  claim refusals.only_carries_over(old db, db.offers, seen.value.duplicate.id, seen.value.kept.id)

  // Nobody is given a book that they've declined, or that breaks their limit.
  claim if succeeds { rules.respects_declined_books(old db, db.books) }
  claim if succeeds { rules.breaks_no_limit(old db, db) }

  // ## What only helps to prove `State.rules` and `State.invariants`

  // It edits just four tables, and replaces none that the rules compare row by row.
  claim identical(db, State {
    ..old db,
    books: db.books,
    merged_into: db.merged_into,
    offers: db.offers,
    events: db.events,
  })

  claim db.books.has_same_origin(old db.books)
    and db.offers.has_same_origin(old db.offers)
    and db.merged_into.has_same_origin(old db.merged_into)

  // It can't be mistaken for a declined exchange, and the readers that it moves are seated.
  claim if succeeds {
    rules.overrules_nobody(old db.offers, old db.books, db.books)
  }

  claim if succeeds {
    every judge in seen.value.duplicate.reader_ids { db.seats.row(judge) is not none }
  }

  (duplicate_id, kept_id) = (seen.value.duplicate.id, seen.value.kept.id)
  seen.check_unchanged(
    pair(db, duplicate_id, kept_id),
    "One of these entries has changed since you saw it, so nothing was merged. Have another look.",
  )

  (duplicate, kept) = (db.book(duplicate_id), db.book(kept_id))
  if first_blocker(db, duplicate_id, kept_id) is some(blocker) {
    fail calls.invalid(explain(blocker, db, duplicate, kept))
  }

  if not duplicate.readers.all(judge => db.seats.has(judge)) {
    panic("only judges on the panel hold places")
  }

  whole = kept.with_readers_of(duplicate)
  refusals.carry_over(edit db, duplicate_id, kept_id, whole.readers)
  db.books.put(kept_id, whole)
  db.books.put(duplicate_id, duplicate.withdrawn())
  db.merged_into.put(duplicate_id, kept_id)
  history.record_merge(edit db, edit tx, duplicate.details.title, kept.details.title)

  proof rules.merge_is_no_exchange(duplicate_id, old db.books, db.books)
  proof if (old db).plan() returns was and db.plan() returns now {
    if merged(was, duplicate_id, kept_id) returns afterward {
      same_piles_same_loads(now, afterward)
    }
  }
}

spec fn is_merged(seen: Pair, before: State, after: State) -> Bool {
  before.books.row(seen.duplicate.id) is some(duplicate)
    and before.books.row(seen.kept.id) is some(kept)
    and after.books.row(seen.duplicate.id) is some(gone)
    and after.books.row(seen.kept.id) is some(now)
    and seen.duplicate.describes(duplicate)
    and seen.kept.describes(kept)
    and identical(now, Book { ..kept, readers: now.readers, finished: now.finished })
    and identical(gone.details, duplicate.details)
    and identical(gone.stepped_back, duplicate.stepped_back)
    and gone.is_withdrawn
    and gone.readers.is_empty()
    and every judge: Text {
      now.readers.has(judge) == (kept.readers.has(judge) or duplicate.readers.has(judge))
        and now.finished.has(judge) == (kept.finished.has(judge) or duplicate.finished.has(judge))
    }
}

spec fn Entry.describes(self, saved: Book) -> Bool {
  not saved.is_withdrawn and @details == saved.details and @reader_ids == saved.readers
}

spec fn has_stepped_back(db: State, judge: Text, id: Text) -> Bool {
  db.books.row(id) is some(saved) and saved.stepped_back.has(judge)
}

fn pair(db: State, duplicate_id: Str, kept_id: Str) -> Pair {
  Pair { duplicate: entry_of(db, duplicate_id), kept: entry_of(db, kept_id) }
}

fn entry_of(db: State, id: Str) -> Entry {
  saved = db.book(id)
  Entry { id, details: saved.details, reader_ids: saved.readers }
}

// ## What stops a merge

type Blocker =
  | same_entry
  | reader_stepped_back(judge: Text)  // They read the duplicate, but can't read the kept entry.
  | step_back_lost(judge: Text)       // They've stepped back from just the duplicate.
  | too_many_readers(count: Int)
  | declined(judge: Text)  // They would gain the kept entry, which they've declined.
  | over_limit(judges: List<Text>)

// The chair is told of one at a time, in the order above.
fn first_blocker(db: State, duplicate_id: Text, kept_id: Text) -> Blocker? {
  claim if succeeds and result is none {
    may_merge(db, duplicate_id, kept_id) and keeps_limits(db, duplicate_id, kept_id)
  }

  // Nothing else stops a merge.
  claim if succeeds and may_merge(db, duplicate_id, kept_id) {
    (result is none) == keeps_limits(db, duplicate_id, kept_id)
  }

  if duplicate_id == kept_id { return :same_entry }
  (duplicate, kept) = (db.book(duplicate_id), db.book(kept_id))
  for judge in duplicate.readers {
    if kept.stepped_back.has(judge) { return :reader_stepped_back(judge) }
  }

  // The chair can neither make a step back for a judge, nor get around one by dropping its entry.
  for judge in duplicate.stepped_back {
    if not kept.stepped_back.has(judge) { return :step_back_lost(judge) }
  }

  count = kept.readers.union(duplicate.readers).size
  if count > kept.details.readers_needed { return :too_many_readers(count) }

  declined = db.declined_places()
  for judge in duplicate.readers {
    invariant every other in duplicate.readers {
      _rest.has(other) or kept.readers.has(other) or not db.has_declined(other, kept_id)
    }

    if not kept.readers.has(judge) and declined.has((judge, kept_id)) { return :declined(judge) }
  }

  plan = db.plan()
  afterward = merged(plan, duplicate_id, kept_id)
  if plan.keeps_limits(afterward) { return none }
  :over_limit(plan.limits.keys().filter(judge => plan.breaks_limit(afterward, judge)))
}

fn explain(blocker: Blocker, db: State, duplicate: Book, kept: Book) -> Text {
  (duplicate_title, kept_title) = ("“{duplicate.details.title}”", "“{kept.details.title}”")
  match blocker {
    :same_entry => "A book can't be merged into itself."
    :reader_stepped_back(judge) =>
      "{db.name_of(judge)} reads {duplicate_title}, but has stepped back from {kept_title}."
    :step_back_lost(judge) if kept.readers.has(judge) =>
      "{db.name_of(judge)} has stepped back from {duplicate_title}, but reads {kept_title}."
    :step_back_lost(judge) if not db.seats.has(judge) => "{db.name_of(judge)} has stepped back from {duplicate_title}, but not from {kept_title}, and has no seat. Keep the other entry, or seat them again so that they can step back from this one too."
    :step_back_lost(judge) => "{db.name_of(judge)} has stepped back from {duplicate_title}, but not from {kept_title}. Nobody can do that for them, so ask them to, or keep the other entry."
    :too_many_readers(count) => "They have {count} readers between them, and {kept_title} only needs {kept.details.readers_needed}. Ask for more readers, or take someone off."
    :declined(judge) => "{db.name_of(judge)} has declined a place on {kept_title}."
    :over_limit(judges) => {
      names = judges.map(judge => db.name_of(judge)).join(" and ")
      "{kept_title} is longer, and would leave {names} over their limit."
    }
  }
}

spec fn may_merge(db: State, duplicate_id: Text, kept_id: Text) -> Bool {
  duplicate_id != kept_id
    and db.books.row(duplicate_id) is some(duplicate)
    and db.books.row(kept_id) is some(kept)
    and kept.can_take_readers_of(duplicate)
    and kept.stepped_back.has_all(duplicate.stepped_back)
    and every judge in duplicate.readers {
      kept.readers.has(judge) or not db.has_declined(judge, kept_id)
    }
}

spec fn keeps_limits(db: State, duplicate_id: Text, kept_id: Text) -> Bool {
  db.plan() returns _
    and if db.plan() returns plan {
      merged(plan, duplicate_id, kept_id) returns _
        and if merged(plan, duplicate_id, kept_id) returns afterward {
          plan.is_within_limits(afterward)
        }
    }
}

// The plan as a merge would leave it.
fn merged(take plan: Plan, duplicate_id: Str, kept_id: Str) -> Plan {
  duplicate = plan.books.swap_remove(duplicate_id) else panic("it's in the running")
  kept = copy plan.books[kept_id]
  if not kept.can_take_readers_of(duplicate) { panic("`first_blocker` has found room for them") }
  plan.books[kept_id] = kept.with_readers_of(duplicate)
  plan
}
