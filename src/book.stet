// An entry for the prize.
import unicode

// A form shows the message that follows each `where`.
pub type Title = Text
  where not it.is_blank() and it.char_count() <= 200, "Enter a title of up to 200 characters."

pub type Author = Text
  where not it.is_blank() and it.char_count() <= 200, "Enter an author of up to 200 characters."

pub type Pages = Int where 1 <= it <= 10_000, "Enter a page count from 1 to 10,000."
pub type ReaderCount = Int where 1 <= it <= 99, "Enter a number of readers from 1 to 99."

// What the chair enters.
pub data Details { title: Title, author: Author, pages: Pages, readers_needed: ReaderCount = 2 }

// Two entries that have the same key are the same book, however they were typed.
pub fn Details.entry_key(self) -> (Text, Text) {
  (unicode.name_key(@title), unicode.name_key(@author))
}

pub data Book { id: Text, details: Details }
