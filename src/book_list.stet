// Reads a list of books that's pasted from a spreadsheet, or typed with commas.
import calls
import csv
import unicode
import ./details { Author, Details, Pages, ReaderCount, Title }

// Each line has a title, an author, a page count, and optionally its own number of readers.
pub fn read(text: Str, usual_readers: ReaderCount) -> List<Details> {
  var books = List<Details>(), is_first = true
  for index, line in text.replace("\r\n", "\n").replace("\r", "\n").lines() {
    row = cells(line)
    if row.is_empty() { continue }
    is_heading = is_first and names_columns(row)
    is_first = false
    {
      if is_heading { check_headings(row) } else { books.push(read_row(line, row, usual_readers)) }
    } catch problem {
      fail calls.invalid("Line {index + 1} {problem.words}.", field: "list")
    }
  }

  if books.is_empty() {
    fail calls.invalid("Enter at least one book.", field: "list")
  }

  books
}

// A book may be called Title too, but then it has a page count.
fn names_columns(row: [Text]) -> Bool {
  unicode.name_key(row[0]) == "title" and not (row.get(2) else "").bytes.any(it => it.is_digit())
}

fn check_headings(row: [Text]) {
  for at, word in ["author", "page", "reader"] {
    if row.get(at + 1) is some(heading) and not unicode.name_key(heading).contains(word) {
      fail Problem.headings
    }
  }
}

// A spreadsheet puts tabs between its cells, and leaves a title's quotes and commas as they are.
// Empty cells at the end are left out, so a blank line has none.
fn cells(line: Str) -> List<Text> {
  untrimmed = if line.has('\t') { split(line, '\t') } else { comma_cells(line) }
  var row = untrimmed.map(cell => Text(unicode.trim(cell)))
  while row.last() == "" { _ = row.pop() }
  row
}

fn comma_cells(line: Str) -> List<Text> {
  as_people_type = csv.Leniency { quotes: :allow_stray, trim_around_quotes: true }
  rows = csv.rows(csv.repair(line, ',', as_people_type), ',') catch _ { return split(line, ',') }
  copy (rows.first() else return [""])
}

fn split(line: Str, separator: Ascii) -> List<Text> {
  line.split(separator).list().map(cell => Text(cell))
}

table Problem | words: Str {
  headings    | "needs the headings Title, Author, Pages and Readers, in that order. Readers can be left out"
  shape       | "needs a title, an author and a page count. If a title has a comma, put it in quotes"
  title       | "needs a title of up to 200 characters"
  author      | "needs an author of up to 200 characters"
  pages       | "needs a page count from 1 to 10,000, after the title and the author"
  split_pages | "needs a page count with no comma, and then up to 99 readers or nothing"
  readers     | "needs a number of readers from 1 to 99, or none"
}

fn read_row(line: Str, row: [Text], usual_readers: ReaderCount) -> Details {
  if row.size < 3 or row.size > 4 { fail Problem.shape }
  details = Details {
    title: Title.of(row[0]) else fail Problem.title,
    author: Author.of(row[1]) else fail Problem.author,
    pages: Pages.of(whole_number(row[2]) else fail Problem.pages) else fail Problem.pages,
    readers_needed: usual_readers,
  }

  // Between commas, 1,024 would be one page for 24 readers.
  readers = row.get(3) else return details
  if readers.size == 3 and readers.parse_digits(10) is not none {
    fail if line.contains("{row[2]},{readers}") { Problem.split_pages } else { Problem.readers }
  }

  count = readers.to_int() else fail Problem.readers
  Details { ..details, readers_needed: ReaderCount.of(count) else fail Problem.readers }
}

// A spreadsheet may write a long book's pages as 1,024. Any other comma could be a decimal one.
fn whole_number(cell: Str) -> Int? {
  number = try cell.replace(",", "").to_int()
  if cell.has(',') and cell != number.with_commas() { none } else { number }
}
