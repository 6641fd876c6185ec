// What happens to a title and author that the chair types, given the entries that are saved.
import ./book { Book }
import ./details { Details }
import ./state { State }

// The entry that a duplicate was merged into, and then each that that was merged into in its turn.
pub type Trail = List<Details>

pub type Verdict =
  | new_book
  | returns(id: Text)       // It was withdrawn, and comes back with its step backs.
  | entered_already(Trail)  // The trail is empty, unless another spelling of it was merged.
  | merged_away(Trail)
  | unclear(spellings: List<Details>)  // It could be any of several, which were all withdrawn.

pub fn verdict_on(db: State, typed: Details) -> Verdict {
  // So entering a book never overwrites one that's in the running.
  claim if result is :returns(id) { db.books.row(id)?.is_withdrawn == true }

  alike = entries_like(db, typed)
  if alike.size > 1 { return verdict_among_twins(db, alike, typed) }

  (id, saved) = alike.first() else return :new_book
  if not saved.is_withdrawn { return :entered_already([]) }
  if db.merged_into.has(id) { :merged_away(trail_of(db, id)) } else { :returns(id) }
}

// Whether an edit would give this book the title and author of another, even a withdrawn one.
pub fn is_another_entry(db: State, id: Str, typed: Details) -> Bool {
  named = closest_in_spelling(entries_like(db, typed), typed)
  not named.is_empty() and not named.any(((named_id, _)) => named_id == id)
}

// The entries that count as the same book, with their ids.
pub fn entries_like(db: State, typed: Details) -> List<(Text, Book)> {
  db.books.all_with_key(it => it.entry_key, typed.entry_key()).to_list()
}

fn trail_of(db: State, duplicate_id: Str) -> Trail {
  var trail = List<Details>(), last_id = Text(duplicate_id)
  while db.merged_into.get(last_id) is some(kept_id) {
    trail.push(db.books.get(kept_id)?.details else panic("a book's row is never removed"))
    last_id = kept_id
  }

  trail
}

// ## Twins
//
// An earlier release may have saved several spellings of one book. No change can add another, so
// most prizes have none.

fn verdict_among_twins(db: State, twins: [(Text, Book)], typed: Details) -> Verdict {
  trail = trail_among_twins(db, twins, typed)
  unmerged = twins.filter(((id, _)) => not db.merged_into.has(id))
  if unmerged.any(((_, twin)) => not twin.is_withdrawn) { return :entered_already(trail) }
  if unmerged.is_empty() { return :merged_away(trail) }

  id = twin_to_return(unmerged, typed)
    else return :unclear(unmerged.map(((_, twin)) => copy twin.details))
  if trail.is_empty() { :returns(id) } else { :merged_away(trail) }
}

// A twin that went into a different book takes every spelling with it. One that went into another
// twin takes only its own.
fn trail_among_twins(db: State, twins: [(Text, Book)], typed: Details) -> Trail {
  for (id, twin) in twins {
    trail = trail_of(db, id)
    kept = trail.last() else continue
    is_own_spelling = twin.details.is_spelled_as(typed) and not kept.is_spelled_as(typed)
    if kept.entry_key() != typed.entry_key() or is_own_spelling { return trail }
  }

  []
}

// Twins can't pool their step backs, since nobody can step back for a judge. So this is one that
// has them all, or else the one that was typed exactly.
fn twin_to_return(twins: [(Text, Book)], typed: Details) -> Text? {
  with_all = twins.filter(((_, twin)) => {
    twins.all(((_, other)) => twin.stepped_back.has_all(other.stepped_back))
  })

  choices = if with_all.is_empty() {
    spelled_as(twins, typed)
  } else {
    closest_in_spelling(with_all, typed)
  }

  choices.first().map(((id, _)) => copy id)
}

// A twin's exact spelling names just that twin, and any other spelling names them all.
fn closest_in_spelling(alike: [(Text, Book)], typed: Details) -> List<(Text, Book)> {
  exact = spelled_as(alike, typed)
  if exact.is_empty() { alike.list() } else { exact }
}

fn spelled_as(alike: [(Text, Book)], typed: Details) -> List<(Text, Book)> {
  alike.filter(((_, entry)) => entry.details.is_spelled_as(typed))
}
