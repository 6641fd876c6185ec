// An entry for the prize, with those who read it and those who must not.
//
// The page mustn't import this file. It takes the prover of claims to show that Book's `where`
// holds, and a release can't use that for code that the page may run.
must only panic explicitly

import ./details { Details }

// The sets hold judges' ids. A Book that breaks the `where` can't be made, so it can't be saved.
pub data Book {
  details: Details,
  readers: Set<Text> = Set(),
  finished: Set<Text> = Set(),
  stepped_back: Set<Text> = Set(),
  is_withdrawn: Bool = false,  // The row stays, so that its step backs aren't lost.
}
  where readers.size <= details.readers_needed
    and readers.all(judge => not stepped_back.has(judge))
    and finished.all(judge => readers.has(judge))

// The brief's two rules about a book. This fails to prove if the `where` is ever loosened.
pub proof fn every_book_is_fair(entry: Book, judge: Text) {
  claim entry.readers.size <= entry.details.readers_needed
  claim not (entry.readers.has(judge) and entry.stepped_back.has(judge))
}

pub fn Book.places_left(self) -> Int { @details.readers_needed - @readers.size }

// What can keep a judge from taking a book.
pub type Obstacle = stepped_back | already_reading | no_place_left

pub fn Book.obstacle_for(self, judge: Str) -> Obstacle? {
  claim (result is none)
    == (not @stepped_back.has(judge)
      and not @readers.has(judge)
      and @readers.size < @details.readers_needed)

  if @stepped_back.has(judge) { return :stepped_back }
  if @readers.has(judge) { return :already_reading }
  if @places_left() == 0 { :no_place_left } else { none }
}

pub fn Book.with_reader(self, judge: Str) -> Book {
  proved require @obstacle_for(judge) is none

  Book { ..self, readers: adding(@readers, judge) }
}

pub fn Book.without_reader(self, judge: Str) -> Book {
  Book { ..self, readers: without(@readers, judge), finished: without(@finished, judge) }
}

pub fn Book.with_finished(self, judge: Str, is_finished: Bool) -> Book {
  proved require @readers.has(judge)

  finished = if is_finished { adding(@finished, judge) } else { without(@finished, judge) }
  Book { ..self, finished }
}

pub fn Book.with_step_back(self, judge: Str) -> Book {
  claim result.stepped_back.has(judge) and not result.readers.has(judge)

  Book { ..@without_reader(judge), stepped_back: adding(@stepped_back, judge) }
}

pub fn Book.without_step_back(self, judge: Str) -> Book {
  Book { ..self, stepped_back: without(@stepped_back, judge) }
}

pub fn Book.can_take_readers_of(self, duplicate: Book) -> Bool {
  @readers.union(duplicate.readers).size <= @details.readers_needed
    and not @stepped_back.has_any(duplicate.readers)
}

// Someone who reads both holds one place, which is finished if they had ticked either.
pub fn Book.with_readers_of(self, duplicate: Book) -> Book {
  proved require @can_take_readers_of(duplicate)

  Book {
    ..self,
    readers: @readers.union(duplicate.readers),
    finished: @finished.union(duplicate.finished),
  }
}

pub fn Book.withdrawn(self) -> Book {
  Book { details: @details, stepped_back: @stepped_back, is_withdrawn: true }
}

fn adding(take judges: Set<Text>, judge: Str) -> Set<Text> {
  judges.add(judge)
  judges
}

fn without(take judges: Set<Text>, judge: Str) -> Set<Text> {
  judges.swap_remove(judge)
  judges
}
