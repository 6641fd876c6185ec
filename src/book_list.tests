fn summary(text: Str) -> List<Text> {
  read(text, 2).map(it => "{it.title}|{it.author}|{it.pages}|{it.readers_needed}")
}

test "rows from a spreadsheet are read, without their heading or blank lines" {
  pasted = "Title\tAuthor\tPages\r\n\"Salt\", Again\t Ida Marsh \t1,024\t\r\n\r\nFen\tRosa Quill\t90\t3\r\n"
  expect summary(pasted) == ["\"Salt\", Again|Ida Marsh|1024|2", "Fen|Rosa Quill|90|3"]
}

test "lines with commas are read, and a book may be called Title" {
  expect summary("Title, Ida Marsh, 12\n\"Girl, Fen\",Rosa Quill,90")
    == ["Title|Ida Marsh|12|2", "Girl, Fen|Rosa Quill|90|2"]
}

test "a mistake is reported with its line" {
  expect read("Salt,Ida,10\n\nGirl, Fen, Rosa, 90", 2) fails e
    and e.message.starts_with("Line 3 needs a page count")
  expect read("Salt,Ida", 2) fails e and e.message.starts_with("Line 1 needs a title, an author")
  expect read(" ,Ida,10", 2) fails e and e.message.starts_with("Line 1 needs a title of")
  expect read("Salt,Ida,10,0", 2) fails e
    and e.message.starts_with("Line 1 needs a number of readers")
  expect read(" \n", 2) fails e and e.message == "Enter at least one book."
}

test "a comma in a page count doesn't turn it into another number" {
  expect summary(each("Salt, Ida Marsh, 1,024", "Salt\tIda Marsh\t320,0")) fails e
    and e.message.starts_with("Line 1 needs")
}

test "the quotes around a cell aren't part of it, even after a space" {
  expect summary(`Salt, "Ida Marsh", 412`) == ["Salt|Ida Marsh|412|2"]
  expect summary(`Salt, "Marsh, Ida", 412`) == ["Salt|Marsh, Ida|412|2"]
}

test "a first line that has a page count isn't dropped as a heading" {
  expect summary("Title\tIda\t1,024\nFen\tRosa\t90") == ["Title|Ida|1024|2", "Fen|Rosa|90|2"]
}

const columns_wanted = "Line 1 needs the headings Title, Author, Pages and Readers, in that order. Readers can be left out."

test "headings have to name the columns that are read" {
  expect read("Title, Author, Year, Price\nYew, Iris Vane, 2026, 18", 2) fails e
    and e.message == columns_wanted
  expect summary("TITLE, Author(s), Page count, Readers needed\nYew, Iris Vane, 250, 3")
    == ["Yew|Iris Vane|250|3"]
}

test "a lone carriage return ends a line" {
  expect summary("Salt, Iris Vane, 300\rTide, Iris Vane, 200\rMoss, Iris Vane, 100")
    == ["Salt|Iris Vane|300|2", "Tide|Iris Vane|200|2", "Moss|Iris Vane|100|2"]
}

test "empty cells at the end of a line are ignored" {
  expect summary("Elm\tIris Vane\t300\t\t") == ["Elm|Iris Vane|300|2"]
}

test "a row that has a publisher is told where its page count goes" {
  expect read(each("Fen\tIris Vane\tFaber\t300", "Fen, Iris Vane, Faber, 300"), 2) fails e
    and e.message == "Line 1 needs a page count from 1 to 10,000, after the title and the author."
}

test "any text is either read or refused" (text: Text) {
  _ = read(text, 2) catch _ { return }
}

// ## Generated lists

table Name | spelling: Str {
  plain    | "Ida Marsh"
  heading  | "Title"
  comma    | "Marsh, Ida"
  year     | "Paris, 1919"
  quoted   | "The \"Real\" Thing"
}

table Style | separator: Str {
  sheet     | "\t"
  tight     | ","
  spaced    | ", "
  roomy     | " , "
}

table Ending | spelling: Str {
  unix       | "\n"
  windows    | "\r\n"
  old_mac    | "\r"
}

type EmptyCells = Int where 0 <= it <= 3

data DrawnLine {
  title: Name,
  author: Name,
  pages: Pages,
  readers: ReaderCount?,
  style: Style,
  always_quotes: Bool,
  groups_digits: Bool,
  empty_cells: EmptyCells,
  ending: Ending,
}

fn DrawnLine.cell(self, name: Name) -> Text {
  if @style is :sheet or not (@always_quotes or name.spelling.has(',')) { return name.spelling }
  doubled = name.spelling.replace("\"", "\"\"")
  "\"{doubled}\""
}

fn DrawnLine.written(self) -> Text {
  pages: Text = if @groups_digits { @pages.with_commas() } else { "{@pages}" }
  var row: List<Text> = [@cell(@title), @cell(@author), pages]
  if @readers is some(count) { row.push("{count}") }
  @joined(row)
}

fn DrawnLine.joined(self, row: [Text]) -> Text {
  row.join(@style.separator) + @style.separator.repeat(@empty_cells) + @ending.spelling
}

test "a list is read as it was meant, unless a comma splits a page count" (
  first: DrawnLine,
  rest: List<DrawnLine>,
) {
  var lines: List<DrawnLine> = [first]
  lines.extend(rest.first_items(2))
  pasted = lines.map(line => line.written()).join("")
  if lines.find_where(it => it.groups_digits and it.pages > 999 and it.style != :sheet)
      is some(at) {
    expect summary(pasted) fails e and e.message.starts_with("Line {at + 1} needs")
  } else {
    expect summary(pasted)
      == lines.map(it => "{it.title.spelling}|{it.author.spelling}|{it.pages}|{it.readers else 2}")
  }
}

test "a line of empty cells is a blank line, even above the headings" (line: DrawnLine) {
  empty = line.joined(["", ""])
  expect summary("{empty}Title,Author,Pages\n{empty}Yew,Ida,250") == ["Yew|Ida|250|2"]
  expect read("{empty}{empty}Yew", 2) fails e and e.message.starts_with("Line 3 ")
}

// `column` is where each belongs, or 0 if it's of no use.
table Heading | spelling: Str    | column: Int {
  author      | "Author"         | 2
  authors     | "BOOK'S AUTHORS" | 2
  pages       | "No. of pages"   | 3
  page_count  | "PAGE COUNT"     | 3
  readers     | "readers"        | 4
  needed      | "Readers needed" | 4
  year        | "Year"           | 0
  price       | "Price"          | 0
}

test "no column is read as anything but what its heading says" (
  line: DrawnLine,
  drawn: List<Heading>,
) {
  // Random headings are seldom right, so the first few may be given.
  var headings: List<Heading> = [:author, :pages, :readers]
  headings.truncate(each(0..=2))
  headings.extend(drawn.first_items(3 - headings.size))
  pasted = line.joined([Text("Title")] + headings.map(it => Text(it.spelling))) + "Yew,Ida,250,3"
  if headings.map(it => it.column) == [2, 3, 4][..headings.size] {
    expect summary(pasted) == ["Yew|Ida|250|3"]
  } else {
    expect read(pasted, 2) fails e and e.message == columns_wanted
  }
}

test "a refusal only blames a comma in a page count if there is one" (style: Style) {
  (third, fourth) = (each("Faber", "", "0", "1", "300", "2026"), each("024", "100", "300"))
  row: List<Text> = ["Fen", "Ida", third, fourth]
  expect read(row.join(style.separator), 2) fails e
    and e.message.contains("no comma") == (style is :tight and third is "1" | "300" | "2026")
}

test "a comma in a page count is only accepted before its last three digits, and in one cell" {
  for pages in 10..=10_000 {
    digits: Text = "{pages}"
    for at in 1..digits.size {
      cell: Text = "{digits[..at]},{digits[at..]}"
      if digits.size - at == 3 {
        expect summary("Salt\tIda\t{cell}") == ["Salt|Ida|{pages}|2"]
        expect summary("Salt, Ida, {cell}") fails _
      } else {
        expect summary("Salt\tIda\t{cell}") fails _
      }
    }
  }
}
