// The frames that go around the screens.
import avatar { Avatar }
import icons { Icon }
import router
import widgets/dialog
import widgets/toasts
import widgets/tooltips
import ../../src/account
import ../../src/exchanges
import ./sign_in { SignInAgain }
import ./step_back { StepBackDialog }

// Goes around every screen.
pub view Layout(children: view()) {
  <title>"Reading Piles"</title>
  if Server.session_ended { <SignInAgain/> }

  // An invisible screen keeps its typing and its scroll position.
  <div class.signed-out={Server.session_ended}>children()</div>
  <dialog.ConfirmDialog/>
  <toasts.ToastList/>
  <tooltips.Tooltips/>

  // The last title wins, and the screen's may be private.
  if Server.session_ended { <title>"Sign in again"</title> }
}

// Goes around the forms for someone who isn't signed in.
pub view Doorway(children: view()) {
  <main class="flow narrow doorway">
    <hgroup>
      <p class="wordmark"><Icon name={icons.library_big}/>"Reading Piles"</p>
      <p>"A reading plan for a book prize, in which no circle of judges reads apart."</p>
    </hgroup>
    children()
  </main>
}

// Goes around the screens that need an account.
pub view Shell(children: view()) in Layout {
  live me = await Server.account.me()

  // Shows what the rest of the panel has done meanwhile.
  task live { await Server.follow_changes() }

  <div class="shell">
    <header>
      <a class="brand" href="/">
        <Icon name={icons.library_big}/><span>{@me.prize_name else "Reading Piles"}</span>
      </a>
      if @me.is_chair or @me.is_judge { <Sections me={@me}/> }
      <div class="row">
        <a class="me" href="/account" aria-label="Your account"><Avatar name={@me.name}/></a>
        // This waits for unfinished saves itself, and holds even if the tab is closed meanwhile.
        <button class="ghost small" on.click={Server.sign_out("/")}>"Sign out"</button>
      </div>
    </header>
    <main class="flow">children()</main>
    <StepBackDialog/>
  </div>
}

view Sections(me: account.Me) {
  live awaiting_me = Server.exchanges.awaiting_me()

  <nav>
    <a href="/" aria-current={current([])}><Icon name={icons.waypoints}/>"Plan"</a>
    if me.is_judge {
      <a href="/judges/{me.id}" aria-current={current(["judges", me.id])}>
        <Icon name={icons.layers}/>"My pile"
      </a>
    }
    <a href="/books" aria-current={current(["books"])}><Icon name={icons.book_open}/>"Books"</a>
    <a href="/exchanges" aria-current={current(["exchanges"])}>
      <Icon name={icons.arrow_left_right}/>"Exchanges"
      if @awaiting_me is some(count) and count > 0 {
        <span class="badge primary" title="Waiting for your answer">"{count}"</span>
      }
    </a>
    if me.is_chair {
      <a href="/people" aria-current={current(["people"])}><Icon name={icons.users}/>"People"</a>
    }
  </nav>
}

// Every path begins with the plan's, so that one has to match exactly.
fn current(section: List<Text>) -> Literal? {
  path = router.segments()
  is_open = if section.is_empty() { path.is_empty() } else { path.starts_with(section) }
  if is_open { "page" } else { none }
}

// An input and its label. If what's typed is refused, Stet puts the reason after the label, inside
// the div.
pub view Field(label: Str, ...input) {<div><label>{label} <input .../></label></div>}
