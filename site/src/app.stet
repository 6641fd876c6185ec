// The page. Each screen is a view with an address, in one of the files that's imported here.
import calls { CallError }
import icons { Icon }
import site
import ./layout { Doorway, Layout }
import ./account_screen
import ./book_screen
import ./books_screen
import ./draft_screen
import ./exchanges_screen
import ./history_screen
import ./people_screen
import ./pile_screen
import ./plan_screen
import ./reset_screens
import ./sign_in { SignInForm }

const config = site.Config {}

// This takes a screen's place if there's no such address, or if a query that the screen awaits is
// refused.
view ErrorPage(error: CallError) at else in Layout {
  // If a session has just ended, the layout is already offering a sign-in.
  if error.kind is :signed_out and not Server.session_ended {
    <Doorway><SignInForm/></Doorway>
  } else if error.code == "no_seat" {
    <div class="dead-end stack">
      <Icon name={icons.armchair}/>
      <h1>"You don't have a seat on the panel yet."</h1>
      <p class="muted">
        "The chair can see your account. Once they give you a seat, the plan will appear here."
      </p>
    </div>
  } else {
    <div class="dead-end stack">
      <Icon name={icons.book_dashed}/>
      <h1>{error.message}</h1>
      <a class="button" href="/">"Go to the plan"</a>
    </div>
  }
}
