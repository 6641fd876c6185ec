// The chair picks the entry to keep, and sees what a merge would do before confirming it.
import avatar { Avatar }
import calls
import router
import text_search
import widgets/combobox
import widgets/dialog
import widgets/toasts
import ../../src/books
import ../../src/books { ListedBook }
import ../../src/details { Details }
import ../../src/merges
import ../../src/merges { Entry, Preview, Reader }

// A combobox draws every option, and a prize may have a thousand books.
const most_choices = 100

pub view MergeDialog(duplicate: ListedBook, on.close) {
  var kept_id: Text? = none

  <dialog.Dialog aria-label="Merge a book" class="roomy merge" on.close={on.close()}>
    <h2>"Merge “{duplicate.details.title}” into…"</h2>
    if @kept_id is some(id) {
      <Chosen
        duplicate_id={duplicate.id}
        kept_id={id}
        on.back={@kept_id = none}
        on.close={on.close()}
      />
    } else {
      <Picker duplicate_id={duplicate.id} on.pick={@kept_id = value}/>
      <footer><button type="button" on.click={on.close()}>"Cancel"</button></footer>
    }
  </dialog.Dialog>
}

view Picker(duplicate_id: Str, on.pick: Text) {
  var search = ""
  live listed = Server.books.list()
  live others = (@listed else []).filter(book => book.id != duplicate_id)
  live matches = @others
    .filter(
      book => text_search.contains("{book.details.title} {book.details.author}", @search.trim())
    )
    .sorted_by(book => text_search.fold(book.details.title))

  <div class="stack">
    <combobox.Combobox
      aria-label="The entry to keep"
      placeholder="Find the entry to keep, by its title or author"
      autofocus
      mode={:always_open}
      text={@search}
      options={@matches.first_items(most_choices)}
      on.input={@search = value}
      on.pick={on.pick(value.id)}
    >
      view row(book) { <Described details={book.details}/> }
    </combobox.Combobox>
    if @listed.failure is some(failure) {
      <p class="alert danger" role="alert">{failure.message}</p>
    } else if @listed is not none and @others.is_empty() {
      <p class="empty">"No other book is in the running."</p>
    } else if @matches.size > most_choices {
      <p class="muted">"These are the first {most_choices}. Type to find any other."</p>
    }
  </div>
}

view Chosen(duplicate_id: Str, kept_id: Str, on.back, on.close) {
  live found = Server.merges.preview(duplicate_id, kept_id)

  if @found.failure is some(failure) {
    <p class="alert danger" role="alert">{failure.message}</p>
    <footer><button type="button" on.click={on.back()}>"Pick another"</button></footer>
  } else if @found is some(preview) {
    <Confirmation preview={preview} on.back={on.back()} on.close={on.close()}/>
  }
}

view Confirmation(preview: Preview, on.back, on.close) {
  live decision = calls.deciding_on(preview.pair)
  live kept = preview.pair.kept

  <form
    on.submit={
      (id, title) = (copy @kept.id, copy @kept.details.title)
      await Server.merges.merge(@decision.seen)
      toasts.show("Merged into “{title}”.", kind: :success)
      router.replace("/books/{id}")
    }
  >
    <div class="merge-entries" tabindex="-1" autofocus>
      <EntryCard label="Leaves the plan" entry={preview.pair.duplicate} readers={preview.readers}/>
      <EntryCard label="Is kept" entry={@kept} readers={preview.readers}/>
    </div>
    <h3>"Who would read “{@kept.details.title}”"</h3>
    if preview.readers.is_empty() { <p class="muted">"Nobody yet."</p> }
    <ul class="list merge-readers">
      for reader in preview.readers key reader.judge.id {
        <li>
          <Avatar name={reader.judge.name}/>
          <div class="name">{reader.judge.name}</div>
          if reader.is_finished { <span class="status success">"Finished"</span> }
        </li>
      }
    </ul>
    if preview.refusal is some(why) {
      <p class="alert danger" role="alert">"These can't be merged. {why}"</p>
    } else {
      <p class="muted">
        "Anyone who has declined the entry that leaves will have declined the one that's kept, unless they read it. Any other offer or refusal of the one that leaves will end."
      </p>
    }
    <footer>
      <button type="button" class="ghost" on.click={on.close()}>"Cancel"</button>
      <button type="button" on.click={on.back()}>"Pick another"</button>
      <button class="primary" disabled={preview.refusal is not none}>"Merge them"</button>
    </footer>
  </form>
}

view EntryCard(label: Str, entry: Entry, readers: List<Reader>) {
  live names = readers.filter(it => entry.reader_ids.has(it.judge.id)).map(it => copy it.judge.name)

  <div class="card stack">
    <small class="muted">{label}</small>
    <Described details={entry.details}/>
    <p>
      "Needs {entry.details.readers_needed.with_noun("reader", "readers")}. "
      if @names.is_empty() { "Nobody reads it." } else { "Read by {@names.join(", ")}." }
    </p>
  </div>
}

view Described(details: Details) {
  <div>
    <span class="book-title">{details.title}</span>
    <small>"{details.author} · {details.pages.with_noun("page", "pages")}"</small>
  </div>
}
