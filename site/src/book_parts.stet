// The pieces that show a book, and what a judge can do with it, on any screen.
import avatar { Avatar }
import icons { Icon }
import widgets/dialog
import ../../src/books { ListedBook }
import ../../src/piles
import ../../src/step_backs

// A book's cloth keeps its color from screen to screen.
pub fn cloth(title: Str) -> Int { title.bytes.sum(byte => Int(byte)) % 8 }

pub view BookLink(book: ListedBook, shows_pages: Bool = false) {
  <div class="book-link">
    <span class="cover cloth-{cloth(book.details.title)}"></span>
    <div>
      <a class="book-title" href="/books/{book.id}">{book.details.title}</a>
      <small>
        {book.details.author} if shows_pages {
          " · {book.details.pages.with_noun("page", "pages")}"
        }
      </small>
    </div>
  </div>
}

// A face for each reader, and an empty ring for each place that's left.
pub view Places(book: ListedBook) {
  <div class="places">
    <span class="faces">
      for reader in book.readers { <Avatar name={reader.name} data-tip={reader.name}/> }
      for _ in 0..min(book.places_left, 6) { <span class="free-place"></span> }
    </span>
    <span class="count">"{book.readers.size} of {book.details.readers_needed}"</span>
    <span class="sr-only">{book.readers.map(reader => copy reader.name).join(", ")}</span>
  </div>
}

// What's free may be out of date by the time a button is pressed. The server decides, and its
// refusal is shown.
pub view PileButtons(book: ListedBook, my_id: Str) {
  live title = book.details.title
  var is_stepping_back = false

  <div class="pile-buttons">
    match book.standing {
      :needs_readers => <button
        class="small"
        aria-label="Take {@title}"
        on.click={await Server.piles.add(book.id, my_id)}
      >
        <Icon name={icons.plus}/>"Take"
      </button>
      :on_pile if not book.is_settled => <button
        class="small"
        aria-label="Drop {@title}"
        on.click={await Server.piles.remove(book.id, my_id)}
      >
        <Icon name={icons.minus}/>"Drop"
      </button>
      else => {}
    }
    if book.standing is :stepped_back {
      <button
        class="small ghost"
        aria-label="Undo step back from {@title}"
        on.click={await undo_step_back(book)}
      >
        "Undo step back"
      </button>
    } else {
      <button
        class="small ghost"
        aria-label="Step back from {@title}"
        on.click={@is_stepping_back = true}
      >
        "Step back"
      </button>
    }
  </div>
  if @is_stepping_back {
    <StepBackDialog book={book} on.close={@is_stepping_back = false}/>
  }
}

fn undo_step_back(book: ListedBook) {
  question = "Are you free to judge “{book.details.title}”?"
  if await dialog.confirm(
    question,
    "It could then be assigned or offered to you.",
    accept: "Yes, I am",
  ) {
    await Server.step_backs.undo(book.id)
  }
}

view StepBackDialog(book: ListedBook, on.close) {
  <dialog.Dialog aria-label="Step back from a book" on.close={on.close()}>
    <h2>"Step back from “{book.details.title}”?"</h2>
    <form
      data-never-store=""
      on.submit={
        await Server.step_backs.declare(book.id, form)
        on.close()
      }
    >
      <p>
        if book.standing is :on_pile { "It will leave your pile. " }
        "It will never be assigned or offered to you. The panel will see that you've stepped back, but only the chair can read why."
      </p>
      <label>"Reason (optional)" <textarea name="reason" autofocus></textarea></label>
      <footer>
        <button type="button" on.click={on.close()}>"Cancel"</button>
        <button class="primary">"Step back"</button>
      </footer>
    </form>
  </dialog.Dialog>
}
