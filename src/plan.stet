// The reading plan, as a plain value.
import ./book { Book }

// `judges` has the ids of those on the panel, in the order that they were seated. `books` is
// by id.
pub data Plan { judges: List<Text>, books: Map<Text, Book> }

// The pages on a judge's pile.
pub fn Plan.load(self, judge: Str) -> Int {
  @books
    .map((_, entry) => if entry.readers.has(judge) { Int(entry.details.pages) } else { 0 })
    .sum()
}
