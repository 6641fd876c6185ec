// The reading plan, as a plain value.
import ./book { Book }

// `judges` has the ids of those on the panel, in the order that they were seated. `books` is
// by id.
pub data Plan { judges: List<Text>, books: Map<Text, Book> }
