// Every entry, in a table to search and sort.
import icons { Icon }
import extra/data_table
import ../../src/account
import ../../src/books
import ./book_forms { NewBookDialog }
import ./layout { Shell }

view BooksScreen() at "/" in Shell {
  live entries = await Server.books.list()
  live me = await Server.account.me()
  var is_adding = false

  live columns = [
    data_table.column("details.title", "Book", cell_class: "wrap", also_shows: ["details.author"]),
    data_table.column("details.pages", "Pages", cell_class: "pages"),
  ]
  live table =
    data_table.table(@entries, entry => entry.id, @columns, default_sort: "details.title")

  <title>"Books"</title>
  <header>
    <hgroup>
      <h1>"Books"</h1>
      <p>{@entries.size.with_noun("entry", "entries")}</p>
    </hgroup>
    if @me.is_chair {
      <button class="primary" on.click={@is_adding = true}>
        <Icon name={icons.plus}/>"Add a book"
      </button>
    }
  </header>
  <data_table.DataTable table={@table} label="Books" empty="No books have been entered yet.">
    view cell(entry, field) {
      match field {
        "details.title" => <div>
          <span class="book-title">{entry.details.title}</span><small>{entry.details.author}</small>
        </div>
        else => "{@table.cell_text(entry, field)}"
      }
    }
  </data_table.DataTable>
  if @is_adding { <NewBookDialog on.close={@is_adding = false}/> }
}
