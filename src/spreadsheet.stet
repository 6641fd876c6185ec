// The plan as a spreadsheet, for whoever posts the books out.
import csv
import server/backend { User }
import ./access
import ./book { Book }
import ./state { State }

// There's a row for each book, and a column for each judge.
export query as_csv(user: User, db: State) -> Text {
  plan = access.plan_for(db, user)
  var sheet = csv.Writer.for_people(',', [:words, :words])
  headings: List<Text> = ["Title", "Author", "Pages", "Readers needed"]
  sheet.write_row(headings + plan.judges.map(judge => db.name_of(judge)))
  for _, entry in plan.books {
    details = entry.details
    cells: List<Text> = [
      details.title,
      details.author,
      "{details.pages}",
      "{details.readers_needed}",
    ]
    sheet.write_row(cells + plan.judges.map(judge => mark(entry, judge)))
  }

  "\u{feff}{sheet.take_text()}"  // Excel needs this mark to read accents.
}

fn mark(entry: Book, judge: Str) -> Text {
  if entry.finished.has(judge) { return "Finished" }
  if entry.readers.has(judge) { return "Reading" }
  if entry.stepped_back.has(judge) { "Stepped back" } else { "" }
}
