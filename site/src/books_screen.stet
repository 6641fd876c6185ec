// Every entry, in a table where a judge picks their books.
import icons { Icon }
import extra/data_table { Column, FilterOption, Query }
import ../../src/account { Me }
import ../../src/books { ListedBook, Standing }
import ../../src/spreadsheet
import ./book_forms { BookListDialog, NewBookDialog }
import ./book_parts { BookLink, PileButtons, Places }
import ./layout { Shell }

// The table's search, filter and order are kept in the address, so Back returns to the same rows.
view BooksScreen(
  edit search: Text = "",
  edit filter: Text = "",
  edit sort: Text = "",
  edit page: Int = 1,
  edit page_size: Int = 50,
) at "/books" in Shell {
  live entries = await Server.books.list()
  live me = await Server.account.me()
  var is_adding = false
  var is_pasting = false
  live columns = book_columns(@me)
  live query = Query {
    search: @search,
    filter: @filter,
    sort: @sort,
    page: @page,
    page_size: @page_size,
  }

  live table = data_table.table(
    @entries,
    book => book.id,
    @columns,
    @query,
    default_sort: "details.title",
    on.query: (@search, @filter, @sort, @page, @page_size) = value.parts(),
  )

  <title>"Books"</title>
  <header>
    <hgroup><h1>"Books"</h1><p>{summary(@entries)}</p></hgroup>
    if not @entries.is_empty() {
      <button class="ghost wide-only" on.click={await download()}>
        <Icon name={icons.download}/>"Download"
      </button>
    }
    if @me.is_chair {
      <button on.click={@is_pasting = true}>
        <Icon name={icons.clipboard_paste}/>"Paste a list"
      </button>
      <button class="primary" on.click={@is_adding = true}>
        <Icon name={icons.plus}/>"Add a book"
      </button>
    }
  </header>
  <data_table.DataTable table={@table} label="Books" empty="No books have been entered yet.">
    view cell(book, field) {
      match field {
        "details.title" => <BookLink book={book}/>
        "places_left" => <Places book={book}/>
        "standing" => <span class="status {tone(book.standing)}">{label(book.standing)}</span>
        "actions" => <PileButtons book={book} my_id={@me.id}/>
        else => "{@table.cell_text(book, field)}"
      }
    }
  </data_table.DataTable>
  if @is_pasting { <BookListDialog on.close={@is_pasting = false}/> }
  if @is_adding { <NewBookDialog on.close={@is_adding = false}/> }
}

fn download() {
  sheet = await Server.spreadsheet.as_csv()
  Files.download(Files.from_bytes("reading-plan.csv", "text/csv", sheet))
}

fn summary(entries: [ListedBook]) -> Text {
  pages = entries.sum(book => Int(book.details.pages))
  places = entries.sum(book => book.places_left)
  "{entries.size.with_noun("entry", "entries")}, {pages.with_noun("page", "pages")}, {places.with_noun("reading place", "reading places")} left"
}

fn book_columns(me: Me) -> List<Column> {
  standings =
    Standing.all.map(standing => FilterOption { value: standing.name, label: label(standing) })
  var columns: List<Column> = [
    data_table.column("details.title", "Book", cell_class: "wrap", also_shows: ["details.author"]),
    data_table.column("details.pages", "Pages", cell_class: "pages"),
    data_table.column("places_left", "Readers", searchable: false),
    data_table.column("standing", "Status", options: standings, searchable: false),
  ]

  if me.is_judge { columns.push(data_table.actions_column("Your choices", 210)) }
  columns
}

table label(standing: Standing) -> Str {
  :on_pile       => "On your pile"
  :needs_readers => "Needs readers"
  :covered       => "Has its readers"
  :stepped_back  => "You stepped back"
}

table tone(standing: Standing) -> Literal {
  :on_pile       => "primary"
  :needs_readers => "warning"
  :covered       => "success"
  :stepped_back  => "muted"
}
