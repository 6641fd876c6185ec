// The pieces that show a book, and what a judge can do with it, on any screen.
import avatar { Avatar }
import icons { Icon }
import ../../src/books { ListedBook }
import ../../src/piles
import ./step_back

// A book's cloth keeps its color from screen to screen.
pub fn cloth(title: Str) -> Int { title.bytes.sum(byte => Int(byte)) % 8 }

pub view BookLink(book: ListedBook, shows_pages: Bool = false) {
  <div class="book-link">
    <span class="cover cloth-{cloth(book.details.title)}"></span>
    <div>
      <a class="book-title" href="/books/{book.id}">{book.details.title}</a>
      <small>
        {book.details.author} if shows_pages {
          " · {book.details.pages.with_noun("page", "pages")}"
        }
      </small>
    </div>
  </div>
}

// A face for each reader, and an empty ring for each place that's left.
pub view Places(book: ListedBook) {
  <div class="places">
    <span class="faces">
      for reader in book.readers { <Avatar name={reader.name} data-tip={reader.name}/> }
      for _ in 0..min(book.places_left, 6) { <span class="free-place"></span> }
    </span>
    <span class="count">"{book.readers.size} of {book.details.readers_needed}"</span>
    <span class="sr-only">{book.readers.map(reader => copy reader.name).join(", ")}</span>
  </div>
}

// What's free may be out of date by the time a button is pressed. The server decides, and its
// answer is shown.
pub view PileButtons(book: ListedBook, my_id: Str) {
  live title = book.details.title

  <div class="pile-buttons">
    match book.standing {
      :needs_readers => <button
        class="small"
        aria-label="Take {@title}"
        on.click={await Server.piles.add(book.id, my_id)}
      >
        <Icon name={icons.plus}/>"Take"
      </button>
      :on_pile if not book.is_settled => <button
        class="small"
        aria-label="Drop {@title}"
        on.click={await Server.piles.remove(book.id, my_id)}
      >
        <Icon name={icons.minus}/>"Drop"
      </button>
      else => {}
    }
    if book.standing is :stepped_back {
      <button
        class="small ghost"
        aria-label="Undo step back from {@title}"
        on.click={await step_back.undo(book)}
      >
        "Undo step back"
      </button>
    } else {
      <button
        class="small ghost"
        aria-label="Step back from {@title}"
        on.click={step_back.ask(book)}
      >
        "Step back"
      </button>
    }
  </div>
}
