// A judge's pile. The judge also gets its buttons, and some books to add.
import avatar { Avatar }
import ../../src/books { ListedBook }
import ../../src/judges { Pile, PileBook }
import ../../src/piles
import ./book_parts { BookLink, PileButtons, Places, cloth }
import ./layout { Shell }
import ./limit_form { LimitDialog }

view PileScreen(id: Text) at "/judges/{id}" in Shell {
  live pile = await Server.judges.pile(id)
  live heading = if @pile.is_mine { "Your pile" } else { "{@pile.judge.name}'s pile" }
  var is_setting_limit = false

  <title>{@heading}</title>
  <header>
    <h1>{@heading}</h1>
    if @pile.is_mine {
      <button on.click={@is_setting_limit = true}>
        if @pile.limit is none { "Set a limit" } else { "Change your limit" }
      </button>
    }
  </header>
  if @is_setting_limit {
    <LimitDialog limit={@pile.limit} on.close={@is_setting_limit = false}/>
  }
  <dl class="stats">
    <div><dt>"Books"</dt><dd>{@pile.books.size.with_commas()}</dd></div>
    <div><dt>"Pages"</dt><dd>{@pile.pages.with_commas()}</dd><dd>{against_share(@pile)}</dd></div>
    <div>
      <dt>"Pages left to read"</dt><dd>{(@pile.pages - @pile.pages_finished).with_commas()}</dd>
    </div>
    if @pile.limit is some(limit) {
      <div class="pile-limit">
        <dt>"Limit"</dt>
        <dd>{limit.with_commas()}</dd>
        if @pile.pages > limit {
          <dd class="danger">"{(@pile.pages - limit).with_noun("page", "pages")} over"</dd>
        } else {
          <dd>"Room for {(limit - @pile.pages).with_noun("page", "pages")}"</dd>
        }
      </div>
    }
  </dl>
  <div class="pile-columns">
    <div class="stack">
      if @pile.books.is_empty() { <p class="empty">"There's nothing on this pile yet."</p> }
      <ul class="list on-pile">
        for item in @pile.books key item.book.id { <PileRow item={item} pile={@pile}/> }
      </ul>
      if not @pile.could_take.is_empty() {
        <div class="row">
          <h2>"These need readers"</h2>
          <a class="end" href="/books?filter=standing:needs_readers">"See all"</a>
        </div>
        <ul class="list could-take">
          for open in @pile.could_take key open.book.id {
            <BookRow book={open.book} pile={@pile}>
              if open.joins_circles { <span class="badge success">"Joins two circles"</span> }
            </BookRow>
          }
        </ul>
      }
      if not @pile.stepped_back.is_empty() {
        <h2>"Stepped back from"</h2>
        <ul class="list stepped-back">
          for book in @pile.stepped_back { <BookRow book={book} pile={@pile}></BookRow> }
        </ul>
      }
    </div>
    <div class="stack">
      if not @pile.books.is_empty() { <Spines books={@pile.books}/> }
      <Partners pile={@pile}/>
    </div>
  </div>
}

fn against_share(pile: Pile) -> Text {
  extra = pile.pages - pile.even_share
  if extra == 0 { return "Just an even share" }
  "{extra.abs().with_commas()} {if extra > 0 { "over" } else { "under" }} an even share"
}

view PileRow(item: PileBook, pile: Pile) {
  live id = item.book.id

  // The box shows what's being saved until the server replies. If it refuses, the box goes back.
  live is_finished = Server.piles.set_finished.pending_for(@id)?.is_finished else item.is_finished

  <BookRow book={item.book} pile={pile}>
    if pile.is_mine {
      <label class="finished">
        <input
          type="checkbox"
          aria-label="Finished {item.book.details.title}"
          checked={@is_finished}
          on.change={Server.piles.set_finished(@id, checked)}
        />
        "Finished"
      </label>
    } else if item.is_finished {
      <span class="badge success">"Finished"</span>
    }
  </BookRow>
}

view BookRow(book: ListedBook, pile: Pile, children: view()) {
  <li class="book-row" tabindex="-1">
    <BookLink book={book} shows_pages={true}/>
    children()
    <Places book={book}/>
    if pile.is_mine { <PileButtons book={book} my_id={pile.judge.id}/> }
  </li>
}

// The books as they'd lie on a table, each as thick as it's long.
view Spines(books: List<PileBook>) {
  live pages_per_pixel = max(16, 2 * books.size)  // A tall pile gets thinner books.

  <div class="spines" aria-hidden="true">
    for item in books.sorted_by(it => it.book.details.pages) key item.book.id {
      details = item.book.details
      <div
        class="spine cloth-{cloth(details.title)}"
        class.is-finished={item.is_finished}
        style.height="{18 + min(details.pages, 1_200) / @pages_per_pixel}px"
        style.width="{78 + details.title.size * 7 % 17}%"
        style.translate="{details.author.size * 5 % 13 - 6}px"
      >
        <span>{details.title}</span>
      </div>
    }
  </div>
}

view Partners(pile: Pile) {
  <div class="card stack">
    <h2>"Shares books with"</h2>
    if pile.partners.is_empty() {
      <p class="muted">"Nobody yet, so these opinions can't be compared with anyone's."</p>
    }
    <ul class="list partners">
      for partner in pile.partners key partner.judge.id {
        <li>
          <Avatar name={partner.judge.name}/>
          <div>
            <a href="/judges/{partner.judge.id}">{partner.judge.name}</a>
            <small>{partner.titles.join(", ")}</small>
          </div>
        </li>
      }
    </ul>
  </div>
}
