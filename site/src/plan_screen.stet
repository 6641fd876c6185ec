// The first screen: whether the plan is complete, and what stands in its way.
import calls
import icons { Icon }
import ../../src/account
import ../../src/history
import ../../src/overview { Overview }
import ../../src/settling
import ./circle_map { CircleMap }
import ./history_screen { Events }
import ./layout { Shell }
import ./loads { Loads }

view PlanScreen() at "/" in Shell {
  live plan = await Server.overview.show()
  live recent = await Server.history.recent()
  live me = await Server.account.me()

  <title>"The plan"</title>
  if @plan.book_count == 0 or @plan.judges.is_empty() {
    <GettingStarted plan={@plan} is_chair={@me.is_chair}/>
  } else {
    <Verdict plan={@plan} is_chair={@me.is_chair}/>
    <Conditions plan={@plan}/>
    <Unfillable plan={@plan}/>
    <div class="plan-columns">
      <div class="card stack">
        <hgroup>
          <h2>"Who reads with whom"</h2>
          <p>"A line joins two judges who share a book. Point at it to see which."</p>
        </hgroup>
        <CircleMap judges={@plan.judges} links={@plan.links}/>
      </div>
      <Loads
        judges={@plan.judges}
        limits={@plan.limits}
        even_share={@plan.even_share}
        my_id={@me.id}
      />
    </div>
    <div class="card stack">
      <div class="row">
        <h2>"Latest changes"</h2><a class="end" href="/history">"Whole history"</a>
      </div>
      <Events events={@recent.events}/>
    </div>
  }
}

view GettingStarted(plan: Overview, is_chair: Bool) {
  <hgroup>
    <h1>"A new reading plan"</h1>
    <p>
      "Each judge reads only some of the entries. Their piles have to overlap, so that their opinions can be compared."
    </p>
  </hgroup>
  if is_chair {
    <ul class="conditions">
      <Condition is_met={plan.book_count > 0} title="Enter the books">
        "Give each its page count and its number of readers. "
        <a href="/books">"Go to the books"</a>
      </Condition>
      <Condition is_met={not plan.judges.is_empty()} title="Seat the judges">
        "They'll build their own piles. " <a href="/people">"Invite them"</a>
      </Condition>
    </ul>
  } else {
    <p class="empty">"The chair hasn't entered any books yet. They'll appear here."</p>
  }
}

view Verdict(plan: Overview, is_chair: Bool) {
  live decision = calls.deciding_on(plan.judges)

  <header>
    <hgroup>
      if plan.is_settled {
        <h1>"The plan is settled"</h1>
        <p>
          "No book can be dropped now. A judge can still step back from one, which reopens the plan."
        </p>
      } else if plan.is_complete {
        <h1>"The plan is complete"</h1>
        <p>"The piles can still change until the chair settles it."</p>
      } else {
        <h1>"The plan isn't complete yet"</h1>
        <p>
          "It will be when every book has its readers, and shared books connect all the judges."
        </p>
      }
    </hgroup>
    if is_chair and plan.is_settled {
      <button on.click={await Server.settling.reopen()}>
        <Icon name={icons.lock_open}/>"Reopen"
      </button>
    } else if is_chair and plan.is_complete {
      <button class="primary" on.click={await Server.settling.settle(@decision.seen)}>
        <Icon name={icons.lock}/>"Settle the plan"
      </button>
    } else if is_chair and plan.places_left > 0 {
      <a class="button primary" href="/draft"><Icon name={icons.list_plus}/>"Fill the rest"</a>
    }
  </header>
}

view Conditions(plan: Overview) {
  <ul class="conditions">
    if plan.places_left == 0 {
      <Condition is_met={true} title="Every book has its readers">
        "{plan.book_count.with_noun("book", "books")}, with no places left."
      </Condition>
    } else {
      <Condition
        is_met={false}
        title="{plan.books_lacking_readers.with_noun("book needs", "books need")} readers"
      >
        "{plan.places_left.with_noun("place is", "places are")} still open. "
        <a href="/books?filter=standing:needs_readers">"Fill one"</a>
      </Condition>
    }
    if plan.circle_count == 1 {
      <Condition is_met={true} title="Shared books connect all the judges">
        "No circle reads apart from the rest."
      </Condition>
    } else {
      <Condition is_met={false} title="The judges are in {plan.circle_count} separate circles">
        "No book is shared between them. " <a href="/exchanges">"See what would join them"</a>
      </Condition>
    }
  </ul>
}

view Condition(is_met: Bool, title: Str, children: view()) {
  <li class="card" class.met={is_met}>
    <Icon name={if is_met { icons.circle_check } else { icons.circle_dashed }}/>
    <div><h2>{title}</h2><p>children()</p></div>
  </li>
}

view Unfillable(plan: Overview) {
  if not plan.unfillable.is_empty() {
    <p class="alert warning unfillable">
      <span>
        "Too few judges are free to read "
        for i, book in plan.unfillable.first_items(5) {
          if i > 0 { ", " }
          <a href="/books/{book.id}">{book.details.title}</a>
        }
        if plan.unfillable.size > 5 { " and {plan.unfillable.size - 5} more" }
        ". The chair can ask for fewer readers, or seat another judge."
      </span>
    </p>
  }
}
