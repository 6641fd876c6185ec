// What the chair says of a book, and when two entries are the same book.
must only panic explicitly

import fields
import json { Json }
import unicode

// A form shows the message that follows each `where`.
pub type Title = Text
  where not it.is_blank() and it.char_count() <= 200, "Enter a title of up to 200 characters."

pub type Author = Text
  where not it.is_blank() and it.char_count() <= 200, "Enter an author of up to 200 characters."

pub type Pages = Int where 1 <= it <= 10_000, "Enter a page count from 1 to 10,000."
pub type ReaderCount = Int where 1 <= it <= 99, "Enter a number of readers from 1 to 99."

// What the chair enters.
pub data Details { title: Title, author: Author, pages: Pages, readers_needed: ReaderCount = 2 }

pub Details is fields.Fields

// What a judge agrees to read. It's the same however many others are to read it.
pub data Edition is Json { title: Title, author: Author, pages: Pages }

pub fn Details.edition(self) -> Edition {
  Edition { title: @title, author: @author, pages: @pages }
}

pub fn Details.title_and_author(self) -> Text { "“{@title}” by {@author}" }

// Two entries that have the same key are the same book, however they were typed.
pub fn Details.entry_key(self) -> (Text, Text) { (plain_spelling(@title), plain_spelling(@author)) }

pub fn Details.is_spelled_as(self, other: Details) -> Bool {
  @title == other.title and @author == other.author
}

// Leaves out capitals, accents, punctuation, spacing and invisible characters, unless nothing else
// is there.
fn plain_spelling(name: Str) -> Text {
  visible = unicode.name_key(unicode.split_where(name, unicode.is_default_ignorable).join(""))
  letters = unicode.split_where(without_latin_accents(visible), is_space_or_punctuation).join("")
  if letters.is_empty() { copy visible } else { letters }
}

// In other scripts a mark is often part of the spelling, so it stays.
fn without_latin_accents(name: Str) -> Text {
  var plain = "", is_on_latin = false
  for letter in unicode.nfd(name).chars {
    if unicode.mark_category(letter) is none {
      is_on_latin = unicode.script(letter) is :latin
      plain.push_char(plain_letter(letter))
    } else if not is_on_latin {
      plain.push_char(letter)
    }
  }

  plain
}

// Unicode doesn't split these into a letter and a mark, but a list without accents has them plain.
table plain_letter(letter: Char) -> Char {
  'đ'        => 'd'
  'ħ'        => 'h'
  'ı'        => 'i'
  'ł' or 'ŀ' => 'l'
  'ø'        => 'o'
  'ŧ'        => 't'
  else       => letter
}

fn is_space_or_punctuation(letter: Char) -> Bool {
  // People type these for an apostrophe, though Unicode doesn't call them punctuation.
  if letter is 'ʼ' | '´' | '`' { return true }

  // A label begins with P for punctuation, and with Z for a space.
  category = unicode.category(letter)
  category is :control or category.label.starts_with("P") or category.label.starts_with("Z")
}
