// The chair's forms for a book's details.
import calls { CallError }
import editing { Draft }
import widgets/dialog
import widgets/toasts
import ../../src/books { ListedBook }
import ../../src/details { Details }
import ../../src/entries
import ./layout { Field }

// This stays open after each book and keeps its number of readers, since books come in batches.
pub view NewBookDialog(on.close) {
  var draft = Draft<Details>.blank()

  fn add(details: Details) {
    _ = await Server.entries.add(details) catch failure {
      if failure.code != "merged_away" or not await is_different_book(failure) { fail failure }
      await Server.entries.add_different(details)
    }

    toasts.show("Added “{details.title}”.", kind: :success)
    @draft = Draft<Details>.blank()
    @draft.readers_needed.set(details.readers_needed)
    Window.focus("book-title")
  }

  <dialog.Dialog aria-label="New book" on.close={on.close()}>
    <h2>"New book"</h2>
    <form edits={edit @draft} key={1} on.submit={await add(form)}>
      <DetailsFields details={edit @draft}/>
      <footer>
        <button type="button" on.click={on.close()}>"Done"</button>
        <button class="primary">"Add to the list"</button>
      </footer>
    </form>
  </dialog.Dialog>
}

fn is_different_book(failure: CallError) -> Bool {
  await dialog.confirm(
    "Is this a different book?",
    "{failure.message} If you enter it anyway, a step back from that entry won't cover it.",
    accept: "It's a different book",
    is_destructive: true,
  )
}

pub view BookListDialog(on.close) {
  <dialog.Dialog aria-label="A list of books" class="roomy" on.close={on.close()}>
    <h2>"A list of books"</h2>
    <form
      on.submit={
        count = await Server.entries.add_list(form) catch failure {
          if failure.code != "merged_away" { fail failure }
          fail CallError {
            ..failure,
            message: "{failure.message} If it's a different book, add it by itself.",
          }
        }

        toasts.show("Added {count.with_noun("book", "books")}.", kind: :success)
        on.close()
      }
    >
      <p class="muted">
        "Paste rows from a spreadsheet, or type one book to a line: its title, its author and its page count. A fourth column can give it its own number of readers."
      </p>
      <div>
        <label>
          "Your list"
          <textarea
            name="list"
            placeholder="The Salt Ledger, Ida Marsh, 412"
            required
            autofocus
          ></textarea>
        </label>
      </div>
      <Field label="Readers for each" name="readers" value="2" inputmode="numeric" required/>
      <footer>
        <button type="button" on.click={on.close()}>"Cancel"</button>
        <button class="primary">"Add them all"</button>
      </footer>
    </form>
  </dialog.Dialog>
}

pub view EditBookDialog(book: ListedBook, on.close) {
  var draft = Draft.of(book.details)

  <dialog.Dialog aria-label="Edit book" on.close={on.close()}>
    <h2>"Edit book"</h2>
    <form
      edits={edit @draft}
      key={book.id}
      on.submit={
        await Server.entries.update(book.id, form)
        on.close()
      }
    >
      <DetailsFields details={edit @draft}/>
      <footer>
        <button type="button" on.click={on.close()}>"Cancel"</button>
        <button class="primary">"Save"</button>
      </footer>
    </form>
  </dialog.Dialog>
}

view DetailsFields(edit details: Draft<Details>) {
  <Field label="Title" id="book-title" value={edit @details.title} required autofocus/>
  <Field label="Author" value={edit @details.author} required/>
  <div class="side-by-side">
    <Field label="Pages" inputmode="numeric" value={edit @details.pages} required/>
    <Field
      label="Readers needed"
      inputmode="numeric"
      value={edit @details.readers_needed}
      required
    />
  </div>
}
