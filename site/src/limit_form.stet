// The form in which a judge sets, changes or clears their limit.
import calls { Edit }
import editing { Draft }
import widgets/dialog
import ../../src/limits
import ../../src/plan { Limit }
import ./layout { Field }

pub view LimitDialog(limit: Limit?, on.close) {
  var draft = Draft.of(limit)

  <dialog.Dialog aria-label="Your limit" on.close={on.close()}>
    <h2>"Your limit"</h2>
    <form
      edits={edit @draft}
      key={1}
      on.submit={
        await Server.limits.set(form)
        on.close()
      }
    >
      <p>
        "No assignment or exchange will take you over it. You keep the books that you have, and can still take any open book yourself. The panel will see it."
      </p>
      <Field label="Most pages" inputmode="numeric" value={edit @draft} autofocus/>
      <footer>
        if limit is not none {
          <button
            type="button"
            class="ghost"
            on.click={
              _ = await Server.limits.set(Edit.of(limit, none))
              on.close()
            }
          >
            "Clear it"
          </button>
        }
        <button type="button" on.click={on.close()}>"Cancel"</button>
        <button class="primary">"Save"</button>
      </footer>
    </form>
  </dialog.Dialog>
}
