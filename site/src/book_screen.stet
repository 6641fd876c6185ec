// One book, and where each judge stands with it.
import avatar { Avatar }
import calls
import icons { Icon }
import router
import widgets/dialog
import ../../src/account
import ../../src/books { ListedBook, PanelRow }
import ../../src/entries
import ../../src/piles
import ./book_forms { EditBookDialog }
import ./book_parts { PileButtons, Places, cloth }
import ./layout { Shell }
import ./loads { LimitNote }
import ./merge_dialog { MergeDialog }

view BookScreen(id: Text) at "/books/{id}" in Shell {
  live found = await Server.books.one(id)
  live me = await Server.account.me()
  live book = @found.book
  live details = @book.details

  <title>{@details.title}</title>
  <div class="book-page">
    <div class="jacket cloth-{cloth(@details.title)}" aria-hidden="true">
      <strong>{@details.title}</strong>
      <span>{@details.author}</span>
    </div>
    <div class="stack">
      <hgroup>
        <h1>{@details.title}</h1>
        <p>"{@details.author} · {@details.pages.with_noun("page", "pages")}"</p>
      </hgroup>
      <div class="row">
        <Places book={@book}/>
        if @me.is_judge { <PileButtons book={@book} my_id={@me.id}/> }
        if @me.is_chair { <ChairButtons book={@book}/> }
      </div>
      <h2>"The panel"</h2>
      if @found.panel.is_empty() { <p class="empty">"There are no judges yet."</p> }
      <ul class="list panel">
        for row in @found.panel key row.judge.id {
          <JudgeRow row={row} book_id={id} may_assign={@me.is_chair and not @book.is_settled}/>
        }
      </ul>
    </div>
  </div>
}

view ChairButtons(book: ListedBook) {
  live decision = calls.deciding_on(book)
  var is_editing = false
  var is_merging = false

  <div class="row end">
    <button class="small" on.click={@is_editing = true}><Icon name={icons.pencil}/>"Edit"</button>
    <button class="small ghost" on.click={@is_merging = true}>"Merge into…"</button>
    <button
      class="small ghost"
      on.click={
        detail = "It will leave every pile. If you enter it again, its step backs return with it."
        if await dialog.confirm(
          "Withdraw “{book.details.title}”?",
          detail,
          accept: "Withdraw it",
          is_destructive: true,
        ) {
          await Server.entries.withdraw(@decision.seen)
          router.replace("/books")
        }
      }
    >
      "Withdraw"
    </button>
  </div>
  if @is_editing {
    <EditBookDialog book={book} on.close={@is_editing = false}/>
  }
  if @is_merging {
    <MergeDialog duplicate={book} on.close={@is_merging = false}/>
  }
}

// Only what can be pressed has a box, so the labels aren't badges.
view JudgeRow(row: PanelRow, book_id: Str, may_assign: Bool) {
  live judge = row.judge

  <li tabindex="-1">
    <Avatar name={@judge.name}/>
    <div>
      <span class="name">{@judge.name}</span>
      <small>"{row.load.with_noun("page", "pages")} on their pile"</small>
      <LimitNote limit={row.limit} pages={row.load}/>
      if row.reason is some(reason) and not reason.is_blank() { <q class="reason">{reason}</q> }
    </div>
    if row.has_declined { <span class="status">"Declined"</span> }
    match row.standing {
      :on_pile => {
        <span class="status success">"Reading"</span>
        if may_assign {
          <button
            class="small"
            aria-label="Take {@judge.name} off"
            on.click={await Server.piles.remove(book_id, @judge.id)}
          >
            "Take off"
          </button>
        }
      }
      :needs_readers if row.has_declined => {}
      :needs_readers if not row.has_room => <span class="status">"No room"</span>
      :needs_readers => if may_assign {
        <button
          class="small"
          aria-label="Assign to {@judge.name}"
          on.click={await Server.piles.add(book_id, @judge.id)}
        >
          <Icon name={icons.plus}/>"Assign"
        </button>
      }
      :stepped_back => <span class="status">"Stepped back"</span>
      :covered => {}
    }
  </li>
}
