// An entry for the prize, with those who read it and those who must not.
must only panic explicitly

import fields
import json { Json }
import unicode

// A form shows the message that follows each `where`.
pub type Title = Text
  where not it.is_blank() and it.char_count() <= 200, "Enter a title of up to 200 characters."

pub type Author = Text
  where not it.is_blank() and it.char_count() <= 200, "Enter an author of up to 200 characters."

pub type Pages = Int where 1 <= it <= 10_000, "Enter a page count from 1 to 10,000."
pub type ReaderCount = Int where 1 <= it <= 99, "Enter a number of readers from 1 to 99."

// What the chair enters.
pub data Details { title: Title, author: Author, pages: Pages, readers_needed: ReaderCount = 2 }

pub Details is fields.Fields

// What a judge agrees to read. It's the same however many others are to read it.
pub data Edition is Json { title: Title, author: Author, pages: Pages }

pub fn Details.edition(self) -> Edition {
  Edition { title: @title, author: @author, pages: @pages }
}

// Two entries that have the same key are the same book, however they were typed.
pub fn Details.entry_key(self) -> (Text, Text) { (plain_words(@title), plain_words(@author)) }

// Leaves out capitals, accents, punctuation, spacing and invisible characters, unless nothing else
// is there.
fn plain_words(name: Str) -> Text {
  visible = unicode.name_key(unicode.split_where(name, unicode.is_default_ignorable).join(""))
  unaccented = without_latin_accents(visible)
  words = unicode.split_where(unaccented, is_between_words).filter(word => not word.is_empty())
  if words.is_empty() { copy visible } else { words.join(" ") }
}

// In other scripts a mark is often part of the spelling, so it stays.
fn without_latin_accents(name: Str) -> Text {
  var plain = "", is_on_latin = false
  for letter in unicode.nfd(name).chars {
    if unicode.mark_category(letter) is none {
      is_on_latin = unicode.script(letter) is :latin
      plain.push_char(plain_letter(letter))
    } else if not is_on_latin {
      plain.push_char(letter)
    }
  }

  plain
}

// Unicode doesn't split these into a letter and a mark, but a list without accents has them plain.
table plain_letter(letter: Char) -> Char {
  'đ'        => 'd'
  'ħ'        => 'h'
  'ı'        => 'i'
  'ł' or 'ŀ' => 'l'
  'ø'        => 'o'
  'ŧ'        => 't'
  else       => letter
}

fn is_between_words(letter: Char) -> Bool {
  // People type these for an apostrophe, though Unicode doesn't call them punctuation.
  if letter is 'ʼ' | '´' | '`' { return true }

  // A label begins with P for punctuation, and with Z for a space.
  category = unicode.category(letter)
  category is :control or category.label.starts_with("P") or category.label.starts_with("Z")
}

// The sets hold judges' ids. A Book that breaks the `where` can't be made, so it can't be saved.
pub data Book {
  details: Details,
  readers: Set<Text> = Set(),
  finished: Set<Text> = Set(),
  stepped_back: Set<Text> = Set(),
  is_withdrawn: Bool = false,  // The row stays, so that its step backs aren't lost.
}
  where readers.size <= details.readers_needed
    and readers.all(judge => not stepped_back.has(judge))
    and finished.all(judge => readers.has(judge))

// The brief's two rules about a book. This fails to prove if the `where` is ever loosened.
pub proof fn every_book_is_fair(entry: Book, judge: Text) {
  claim entry.readers.size <= entry.details.readers_needed
  claim not (entry.readers.has(judge) and entry.stepped_back.has(judge))
}

pub fn Book.places_left(self) -> Int { @details.readers_needed - @readers.size }

// What can keep a judge from taking a book.
pub type Obstacle = stepped_back | already_reading | no_place_left

pub fn Book.obstacle_for(self, judge: Str) -> Obstacle? {
  claim (result is none)
    == (not @stepped_back.has(judge)
      and not @readers.has(judge)
      and @readers.size < @details.readers_needed)

  if @stepped_back.has(judge) { return :stepped_back }
  if @readers.has(judge) { return :already_reading }
  if @places_left() == 0 { :no_place_left } else { none }
}

pub fn Book.with_reader(self, judge: Str) -> Book {
  proved require @obstacle_for(judge) is none

  Book { ..self, readers: adding(@readers, judge) }
}

pub fn Book.without_reader(self, judge: Str) -> Book {
  Book { ..self, readers: without(@readers, judge), finished: without(@finished, judge) }
}

pub fn Book.with_finished(self, judge: Str, is_finished: Bool) -> Book {
  proved require @readers.has(judge)

  finished = if is_finished { adding(@finished, judge) } else { without(@finished, judge) }
  Book { ..self, finished }
}

pub fn Book.with_step_back(self, judge: Str) -> Book {
  claim result.stepped_back.has(judge) and not result.readers.has(judge)

  Book { ..@without_reader(judge), stepped_back: adding(@stepped_back, judge) }
}

pub fn Book.without_step_back(self, judge: Str) -> Book {
  Book { ..self, stepped_back: without(@stepped_back, judge) }
}

pub fn Book.can_take_readers_of(self, duplicate: Book) -> Bool {
  @readers.union(duplicate.readers).size <= @details.readers_needed
    and not @stepped_back.has_any(duplicate.readers)
}

// Someone who reads both holds one place, which is finished if they had ticked either.
pub fn Book.with_readers_of(self, duplicate: Book) -> Book {
  proved require @can_take_readers_of(duplicate)

  Book {
    ..self,
    readers: @readers.union(duplicate.readers),
    finished: @finished.union(duplicate.finished),
  }
}

pub fn Book.withdrawn(self) -> Book {
  Book { details: @details, stepped_back: @stepped_back, is_withdrawn: true }
}

fn adding(take judges: Set<Text>, judge: Str) -> Set<Text> {
  judges.add(judge)
  judges
}

fn without(take judges: Set<Text>, judge: Str) -> Set<Text> {
  judges.swap_remove(judge)
  judges
}
