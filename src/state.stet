// What the server saves, and the rules that it follows. Rows are held in memory, and each change is
// synced to a log on disk before the reply is sent.
import server/members
import server/saved_state
import server/store
import ./book { Book }
import ./plan { Plan }
import ./roles { Role }

// A form shows the message that follows each `where`.
pub type UserName = Text
  where not it.is_blank() and it.char_count() <= 100, "Enter a name of up to 100 characters."

pub type PrizeName = Text
  where not it.is_blank() and it.char_count() <= 80, "Enter a name of up to 80 characters."

// Someone is a judge for as long as they have one of these.
pub data Seat { since: Moment }

// Everyone on the panel may see all of these rows.
pub type State {
  pub prize_name: PrizeName = "The book prize",

  // By user id. Show these to others, and not email addresses.
  pub names: store.Table<Text, UserName> = store.Table(),
  pub seats: store.Table<Text, Seat> = store.Table(),  // by user id
  pub books: store.Table<Text, Book> = store.Table(),  // by id
}

pub State is store.Tables

pub fn State.name_of(self, user_id: Str) -> Text { @names.get(user_id) else "" }

pub fn State.plan(self) -> Plan {
  seated = @seats.all().to_list().sorted_by(((_, seat)) => seat.since)
  Plan { judges: seated.map(((id, _)) => copy id), books: @books.all().values() }
}

pub const database = saved_state.Database<State>.new()

// Users sign in with an email address that they've shown is theirs. Their session is in a cookie.
pub const store_options: saved_state.Options = saved_state.Options {
  members: members.Options {
    token_transport: :cookie,
    names: :confirmed_emails,
    // This lets a chair hand over to another, who can then demote or disable the first.
    top_role: Role.chair.rank(),
  },
}

pub State is saved_state.Stored {
  keeps_members = true
  keeps_jobs = true
  staff_role = Role.chair.rank()  // The lowest rank for an export that takes `Staff`.

  // This runs after every change, whichever mutation, job or sign-up made it. If a rule is broken,
  // nothing is saved.
  fn rules(before: State, after: State, edit tx: saved_state.Tx) {
    State { prize_name, names, seats, books } = after
    is_chair = tx.role >= Role.chair.rank()

    only_own_name = names.all_changes(before.names, (member_id, _, _) => member_id == tx.user_id)
    tx.guard_rule("only the chair can set someone else's name", only_own_name or is_chair)

    same_panel =
      prize_name == before.prize_name and seats.all_changes(before.seats, (_, _, _) => false)
    tx.guard_rule("only the chair can name the prize or change the panel", same_panel or is_chair)

    same_entries = books.all_changes(before.books, (_, old_book, new_book) => {
      old_book?.details == new_book?.details
    })

    tx.guard_rule("only the chair can enter or edit a book", same_entries or is_chair)
  }
}
