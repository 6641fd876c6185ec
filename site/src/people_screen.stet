// Where the chair seats the panel. For anyone else the query is refused.
import avatar { Avatar }
import editing { Draft }
import icons { Icon }
import widgets/dialog
import widgets/menus
import widgets/toasts
import ../../src/account
import ../../src/panel
import ../../src/people { Person }
import ../../src/state { PrizeName }
import ./layout { Field, Shell }

view PeopleScreen() at "/people" in Shell {
  live everyone = await Server.people.list()
  live me = await Server.account.me()
  live judges = @everyone.filter(person => person.is_judge)
  live others = @everyone.filter(person => not person.is_judge)

  <title>"People"</title>
  <hgroup>
    <h1>"People"</h1>
    <p>"Anyone can create an account, but only you and the judges can see the plan."</p>
  </hgroup>
  <div class="columns">
    <div class="wide stack">
      <h2>"On the panel"</h2>
      if @judges.is_empty() {
        <p class="empty">"Invite the judges. If you read too, give yourself a seat."</p>
      }
      <ul class="list judges">
        for person in @judges { <PersonRow person={person}/> }
      </ul>
      if not @others.is_empty() {
        <h2>"Without a seat"</h2>
        <ul class="list others">
          for person in @others { <PersonRow person={person}/> }
        </ul>
      }
    </div>
    <div class="stack">
      <InviteForm/>
      if @me.prize_name is some(name) { <PrizeForm name={name}/> }
    </div>
  </div>
}

view PersonRow(person: Person) {
  fn unseat() {
    detail = "Their books will need new readers. Their step backs are kept, in case they return."
    if await dialog.confirm(
      "Take {person.name} off the panel?",
      detail,
      accept: "Take off",
      is_destructive: true,
    ) {
      await Server.panel.unseat(person.id)
    }
  }

  <li tabindex="-1">
    <Avatar name={person.name}/>
    <div><span class="name">{person.name}</span><small>{person.email}</small></div>
    if person.role is :chair { <span class="badge primary">"Chair"</span> }
    if person.is_invited { <span class="badge">"Invited"</span> }
    if person.is_disabled {
      <span class="badge danger">"Disabled"</span>
    } else if person.is_judge {
      <button
        class="ghost small"
        aria-label="Take {person.email} off the panel"
        on.click={await unseat()}
      >
        "Take off"
      </button>
    } else {
      <button
        class="small"
        aria-label="Give {person.email} a seat"
        on.click={await Server.panel.seat(person.id)}
      >
        "Give a seat"
      </button>
    }
    if person.may_change { <AccountMenu person={person}/> }
  </li>
}

view AccountMenu(person: Person) {
  action disable() {
    skip if running

    detail = "They'll be signed out and taken off the panel, and their books will need new readers."
    if await dialog.confirm(
      "Disable {person.name}'s account?",
      detail,
      accept: "Disable",
      is_destructive: true,
    ) {
      await Server.people.set_disabled(person.id, true)
    }
  }

  <menus.Menu class="ghost icon small" aria-label="More for {person.email}">
    view label() { <Icon name={icons.ellipsis}/> }
    if person.role is :chair {
      <menus.MenuItem on.click={Server.people.set_role(person.id, :member)}>
        "Remove as chair"
      </menus.MenuItem>
    } else {
      <menus.MenuItem on.click={Server.people.set_role(person.id, :chair)}>
        "Make chair"
      </menus.MenuItem>
    }
    if person.is_disabled {
      <menus.MenuItem on.click={Server.people.set_disabled(person.id, false)}>
        "Enable account"
      </menus.MenuItem>
    } else {
      <menus.MenuItem on.click={disable()}>"Disable account"</menus.MenuItem>
    }
    if person.is_invited {
      <menus.MenuItem on.click={Server.people.withdraw(person.id)}>
        "Withdraw invitation"
      </menus.MenuItem>
    }
  </menus.Menu>
}

view InviteForm() {
  <form
    class="card"
    on.submit={
      await Server.people.invite(form)
      form.reset()
      toasts.show("The invitation is on its way.", kind: :success)
    }
  >
    <h2>"Invite a judge"</h2>
    <Field label="Their name" name="name" required autocomplete="off"/>
    <Field label="Their email" name="email" type="email" required autocomplete="off"/>
    <button class="primary">"Invite"</button>
  </form>
}

view PrizeForm(name: PrizeName) {
  var draft = Draft.of(name)

  <form class="card" edits={edit @draft} key={1} on.submit={await Server.panel.rename_prize(form)}>
    <Field label="Name of the prize" value={edit @draft} required/>
    <button>"Rename"</button>
  </form>
}
