// Asking a judge about a step back. The dialog belongs to the layout and not to the book's row,
// which may leave its list at any moment if another judge takes the last place.
import widgets/dialog
import ../../src/books { ListedBook }
import ../../src/step_backs

var asked_about: ListedBook? = none

pub fn ask(book: ListedBook) { @asked_about = book }

pub view StepBackDialog() {
  if @asked_about is some(book) {
    <ReasonDialog key={book.id} book={book} on.close={@asked_about = none}/>
  }
}

pub fn undo(book: ListedBook) {
  question = "Are you free to judge “{book.details.title}”?"
  if await dialog.confirm(
    question,
    "It could then be assigned or offered to you.",
    accept: "Yes, I am",
  ) {
    await Server.step_backs.undo(book.id)
  }
}

view ReasonDialog(book: ListedBook, on.close) {
  <dialog.Dialog aria-label="Step back from a book" on.close={on.close()}>
    <h2>"Step back from “{book.details.title}”?"</h2>
    <form
      data-never-store=""
      on.submit={
        await Server.step_backs.declare(book.id, form)
        on.close()
      }
    >
      <p>
        if book.standing is :on_pile { "It will leave your pile. " }
        "It will never be assigned or offered to you. The panel will see that you've stepped back, but only the chair can read why."
      </p>
      <label>"Reason (optional)" <textarea name="reason" autofocus></textarea></label>
      <footer>
        <button type="button" on.click={on.close()}>"Cancel"</button>
        <button class="primary">"Step back"</button>
      </footer>
    </form>
  </dialog.Dialog>
}
