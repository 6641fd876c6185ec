// Proves that no query gives away the plan to an outsider, or a judge's reason to anyone else.
// Nothing calls this code.
import server/backend { User }
import server/private_rows { Private }
import ./books
import ./books { BookPage, ListedBook }
import ./drafts
import ./drafts { Drafted }
import ./exchanges
import ./exchanges { Exchanges }
import ./history
import ./history { HistoryPage }
import ./judges
import ./judges { Pile }
import ./merges
import ./merges { Preview }
import ./overview
import ./overview { Overview }
import ./roles { Role }
import ./spreadsheet
import ./step_backs
import ./state { Reason, State }

// Every query about the plan, with its arguments. Add a case for each new one.
pub type Query =
  | book_list
  | book(id: Text)
  | draft
  | exchanges
  | awaiting_me
  | recent_history
  | history(before: Text?)
  | merge(duplicate_id: Text, kept_id: Text)
  | pile(id: Text)
  | overview
  | spreadsheet

type Reply =
  | book_list(List<ListedBook>)
  | book(BookPage)
  | draft(Drafted)
  | exchanges(Exchanges)
  | count(Int)
  | history(HistoryPage)
  | merge(Preview)
  | pile(Pile)
  | overview(Overview)
  | spreadsheet(Text)

fn reply_to(user: User, db: State, asked: Query) -> Reply {
  match asked {
    :book_list => :book_list(books.list(user, db))
    :book(id) => :book(books.one(user, db, id))
    :draft => :draft(drafts.show(user, db))
    :exchanges => :exchanges(exchanges.list(user, db))
    :awaiting_me => :count(exchanges.awaiting_me(user, db))
    :recent_history => :history(history.recent(user, db))
    :history(before) => :history(history.list(user, db, before))
    :merge(duplicate_id, kept_id) => :merge(merges.preview(user, db, duplicate_id, kept_id))
    :pile(id) => :pile(judges.pile(user, db, id))
    :overview => :overview(overview.show(user, db))
    :spreadsheet => :spreadsheet(spreadsheet.as_csv(user, db))
  }
}

type Outcome<T, E> = replied(T) | refused(E)

fn outcome<T, E>(ask: fn() -> T fails E) -> Outcome<T, E> {
  :replied(ask() catch failure { return :refused(failure) })
}

// Someone who has no seat, and isn't the chair, is turned away alike whatever the plan holds.
pub fn outsider_learns_nothing(
  user: User,
  db: State,
  other_db: State,
  asked: Query,
) -> ProofOnly<Bool> fails nothing {
  claim result

  if user.role >= Role.chair.rank() or db.seats.has(user.id) or other_db.seats.has(user.id) {
    return proof_only(true)
  }

  one = outcome(() => reply_to(user, db, asked))
  other = outcome(() => reply_to(user, other_db, asked))
  proof_only(one is :refused(_) and identical(one, other))
}

// Changing a judge's reason makes no difference to any reply or error, unless it's for that judge
// or the chair.
pub fn reason_changes_no_reply(
  user: User,
  edit db: State,
  asked: Query,
  book_id: Text,
  judge_id: Text,
  other_reason: Reason,
) -> ProofOnly<Bool> fails nothing {
  claim result

  saved = db.reasons.get((book_id, judge_id)) else return proof_only(true)
  if saved.owner == user.id or user.role >= Role.chair.rank() { return proof_only(true) }

  before = outcome(() => reply_to(user, db, asked))
  db.reasons.put((book_id, judge_id), Private(saved.owner, other_reason))
  after = outcome(() => reply_to(user, db, asked))
  prove identical(before, after) by { cases asked }
  proof_only(identical(before, after))
}

// Stepping back copies the reason nowhere else, so the proof above leaves out no other table.
pub fn reason_is_saved_once(
  user: User,
  db: State,
  book_id: Text,
  one: Reason,
  other: Reason,
) -> ProofOnly<Bool> fails nothing {
  claim result

  var with_one = copy db, with_other = copy db

  // allow(lost-edit): the copies are only compared.
  first = outcome(() => step_backs.declare(user, edit with_one, book_id, one))

  // allow(lost-edit): as above.
  second = outcome(() => step_backs.declare(user, edit with_other, book_id, other))
  proof_only(
    identical(first, second)
      and identical(with_one, State { ..with_other, reasons: with_one.reasons })
  )
}
