// The chair's draft for filling the open places, to accept whole or leave.
import calls
import router
import extra/data_table { Column }
import widgets/toasts
import ../../src/drafts { DraftPile, ShortBook, ShownDraft }
import ./circle_map { CircleMap }
import ./layout { Shell }
import ./loads { LimitNote, tint }

// With more new places than this, each judge's books are folded away, so the loads stay in view.
const most_unfolded_places = 12

view DraftScreen() at "/draft" in Shell {
  live found = await Server.drafts.show()
  live shown = @found.shown
  live decision = calls.deciding_on(@found.fingerprint)
  live filled = @shown.piles.sum(pile => Int(pile.new_books.size))

  <title>"Fill the rest"</title>
  <header>
    <hgroup>
      <h1>"Fill the rest"</h1>
      <p>"Only the chair sees this draft, and no pile changes unless you accept it."</p>
    </hgroup>
    <a class="button" href="/">"Leave it"</a>
    <button
      class="primary"
      disabled={@filled == 0}
      on.click={
        await Server.drafts.accept(@decision.seen)
        toasts.show("The judges have their new books.", kind: :success)
        router.replace("/")
      }
    >
      "Accept the draft"
    </button>
  </header>
  <Totals shown={@shown} filled={@filled}/>
  if @filled == 0 {
    <p class="alert">"This draft fills no place, so there's nothing to accept."</p>
  }
  if not @shown.piles.is_empty() {
    <div class="draft-columns">
      <div class="card stack">
        <h2>"Each judge's new books"</h2>
        <ul class="draft-piles">
          for pile in @shown.piles key pile.after.id {
            <NewBooks pile={pile} is_unfolded={@filled <= most_unfolded_places}/>
          }
        </ul>
      </div>
      <div class="card stack">
        <h2>"Who would read with whom"</h2>
        <CircleMap judges={@shown.piles.map(pile => copy pile.after)} links={@shown.links}/>
      </div>
    </div>
  }
  if not @shown.short_books.is_empty() { <ShortBooks books={@shown.short_books}/> }
}

view Totals(shown: ShownDraft, filled: Int) {
  live left_open = shown.short_books.sum(book => book.places_left)

  <dl class="stats">
    <div><dt>"Places filled"</dt><dd>{filled.with_commas()}</dd></div>
    <div>
      <dt>"Still open"</dt>
      <dd>{@left_open.with_commas()}</dd>
      if @left_open > 0 {
        <dd class="warning">
          "On {shown.short_books.size.with_noun("book", "books")}, listed below"
        </dd>
      }
    </div>
    <div>
      <dt>"Circles"</dt>
      <dd>"{shown.circle_count}"</dd>
      if shown.circle_count > 1 { <dd class="warning">"They would still read apart"</dd> }
    </div>
  </dl>
}

view NewBooks(pile: DraftPile, is_unfolded: Bool) {
  <li class="tint-{tint(pile.after.circle)}">
    <span class="name">{pile.after.name}</span>
    <span class="load-change">
      "{pile.pages_now.with_commas()} → {pile.after.pages.with_commas()} pages"
    </span>
    <LimitNote limit={pile.limit} pages={pile.after.pages}/>
    if pile.new_books.is_empty() {
      <p class="muted">"No new books"</p>
    } else {
      <details open={is_unfolded}>
        <summary>{pile.new_books.size.with_noun("new book", "new books")}</summary>
        <ul class="new-books">
          for book in pile.new_books.sorted_by(it => it.edition.title) {
            <li>
              <a class="book-title" href="/books/{book.id}">{book.edition.title}</a>
              <small>
                "{book.edition.author} · {book.edition.pages.with_noun("page", "pages")}"
              </small>
            </li>
          }
        </ul>
      </details>
    }
  </li>
}

view ShortBooks(books: List<ShortBook>) {
  live columns: List<Column> = [
    data_table.column("edition.title", "Book", cell_class: "wrap", also_shows: ["edition.author"]),
    data_table.column("edition.pages", "Pages"),
    data_table.column("places_left", "Still open"),
    data_table.column("kept", "Kept from it", cell_class: "kept", has_data: false),
  ]

  live table = data_table.table(books, book => book.id, @columns, default_sort: "edition.title")

  <section class="short-books">
    <h2>"Books that would still lack readers"</h2>
    <data_table.Table table={@table} label="Books that would still lack readers">
      view cell(book, field) {
        match field {
          "edition.title" => {
            <a class="book-title" href="/books/{book.id}">{book.edition.title}</a>
            <small>{book.edition.author}</small>
          }
          "kept" => <KeptFrom book={book}/>
          else => "{@table.cell_text(book, field)}"
        }
      }
    </data_table.Table>
    <data_table.Footer table={@table}/>
  </section>
}

view KeptFrom(book: ShortBook) {
  live causes: List<(Text, List<Text>)> = [
    ("Stepped back", book.stepped_back),
    ("Declined", book.declined),
    ("No room in their limit", book.lack_room),
  ]

  <div>
    for (cause, names) in @causes if not names.is_empty() key cause {
      <p><span class="muted">"{cause}: "</span>{names.join(", ")}</p>
    }
    if @causes.all(((_, names)) => names.is_empty()) {
      <p class="muted">"Nobody, but it needs more readers than there are judges."</p>
    }
  </div>
}
