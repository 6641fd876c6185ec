// The chair's forms for a book's details.
import editing { Draft }
import widgets/dialog
import widgets/toasts
import ../../src/book { Details }
import ../../src/books { ListedBook }
import ../../src/entries
import ./layout { Field }

// This stays open after each book and keeps its number of readers, since books come in batches.
pub view NewBookDialog(on.close) {
  var draft = Draft<Details>.blank()

  fn add(details: Details) {
    _ = await Server.entries.add(details)
    toasts.show("Added “{details.title}”.", kind: :success)
    @draft = Draft<Details>.blank()
    @draft.readers_needed.set(details.readers_needed)
    Window.focus("book-title")
  }

  <dialog.Dialog aria-label="New book" on.close={on.close()}>
    <h2>"New book"</h2>
    <form edits={edit @draft} key={1} on.submit={await add(form)}>
      <DetailsFields details={edit @draft}/>
      <footer>
        <button type="button" on.click={on.close()}>"Done"</button>
        <button class="primary">"Add to the list"</button>
      </footer>
    </form>
  </dialog.Dialog>
}

pub view EditBookDialog(book: ListedBook, on.close) {
  var draft = Draft.of(book.details)

  <dialog.Dialog aria-label="Edit book" on.close={on.close()}>
    <h2>"Edit book"</h2>
    <form
      edits={edit @draft}
      key={book.id}
      on.submit={
        await Server.entries.update(book.id, form)
        on.close()
      }
    >
      <DetailsFields details={edit @draft}/>
      <footer>
        <button type="button" on.click={on.close()}>"Cancel"</button>
        <button class="primary">"Save"</button>
      </footer>
    </form>
  </dialog.Dialog>
}

view DetailsFields(edit details: Draft<Details>) {
  <Field label="Title" id="book-title" value={edit @details.title} required autofocus/>
  <Field label="Author" value={edit @details.author} required/>
  <div class="side-by-side">
    <Field label="Pages" inputmode="numeric" value={edit @details.pages} required/>
    <Field
      label="Readers needed"
      inputmode="numeric"
      value={edit @details.readers_needed}
      required
    />
  </div>
}
