// What the server saves. Rows are held in memory, and each change is synced to a log on disk before
// the reply is sent.
import calls
import server/members
import server/private_rows { Private }
import server/saved_state
import server/store
import ./book { Book }
import ./exchange { Exchange, Place }
import ./history
import ./plan { Limit, Plan }
import ./roles { Role }
import ./rules
import ./settling
import ./upkeep

// A form shows the message that follows each `where`.
pub type UserName = Text
  where not it.is_blank() and it.char_count() <= 100, "Enter a name of up to 100 characters."

pub type PrizeName = Text
  where not it.is_blank() and it.char_count() <= 80, "Enter a name of up to 80 characters."

pub type Reason = Text where it.char_count() <= 500, "Keep the reason to 500 characters."

// Someone is a judge for as long as they have one of these.
pub data Seat { since: Moment }

// An exchange that has been put to its judges, or that one of them has turned down.
pub data Offer {
  exchange: Exchange,
  proposer_id: Text,
  agreed: Set<Text> = Set(),
  declined_by: Text? = none,
}

// A judge who declines a free place, or a book that would be handed to them, has declined that
// book, whoever it would come from. Any other refusal covers just its exchange.
pub fn Offer.declined_place(self) -> Place? {
  claim every place: Place {
    (result == some(place))
      == (@declined_by == place.0
        and @exchange is not :swap(_, _, _, _)
        and @exchange.adds(place.0, place.1))
  }

  match @exchange {
    :free_place(book_id, taker) | :hand_over(book_id, _, taker) if @declined_by == taker =>
      (taker, book_id)
    else => none
  }
}

// Every change rechecks every offer, so one person mustn't be able to pile them up.
pub const max_offers_each = 100

pub data Event { at: Moment, text: Text }

pub type Offers = store.Table<Text, Offer>
pub type Books = store.Table<Text, Book, store.InMemory, BookIndexes>
pub data BookIndexes { entry_key: store.Index<(Text, Text)> }

// `State.rules` refuses a second entry for a book. A unique index would also keep the server from
// starting, if an earlier release had saved two spellings of one.
pub BookIndexes is store.Indexes<Text, Book> {
  fn add_keys(edit self, _id: Text, entry: Book) { @entry_key.add(entry.details.entry_key()) }
}

pub type State {
  pub prize_name: PrizeName = "The book prize",
  pub is_settled: Bool = false,

  // By user id. Show these to others, and not email addresses.
  pub names: store.Table<Text, UserName> = store.Table(),
  pub seats: store.Table<Text, Seat> = store.Table(),    // by user id
  pub books: Books = store.Table(),                      // by id
  pub offers: Offers = store.Table(),                    // by the exchange's key
  pub events: store.Table<Text, Event> = store.Table(),  // by id, so the oldest come first

  // Why a judge stepped back, by the book's id and then the judge's.
  pub reasons: store.Table<(Text, Text), Private<Reason>> = store.Table(),

  // By user id. This is apart from the seats, since a limit outlasts one.
  pub limits: store.Table<Text, Limit> = store.Table(),

  // The id of the entry that was kept, by the id of each duplicate that's still merged away.
  pub merged_into: store.Table<Text, Text> = store.Table(),
}

pub State is store.Tables

pub fn State.name_of(self, user_id: Str) -> Text { @names.get(user_id) else "" }

pub fn State.book(self, id: Str) -> Book {
  if @books.get(id) is some(entry) and not entry.is_withdrawn { return entry }
  fail calls.not_found("That book isn't in the running.")
}

pub fn State.is_in_running(self, book_id: Str) -> Bool {
  @books.get(book_id)?.is_withdrawn == false
}

// Whether a book is in the running, and has a place that this judge is free to take.
pub spec fn State.is_open_to(self, judge: Str, book_id: Str) -> Bool {
  @books.row(book_id) is some(entry)
    and not entry.is_withdrawn
    and not entry.stepped_back.has(judge)
    and not entry.readers.has(judge)
    and entry.readers.size < entry.details.readers_needed
}

pub spec fn State.is_declined(self, exchange: Exchange) -> Bool {
  any key: Text {
    @offers.row(key) is some(offer)
      and offer.declined_by is not none
      and offer.exchange.is_same_as(exchange)
  }
}

// The judge who has declined this exchange, if one has.
pub fn State.decliner_of(self, exchange: Exchange) -> Text? {
  claim (result is not none) == @is_declined(exchange)

  for offer in @offers.all().values() {
    if offer.declined_by is some(judge) and offer.exchange.is_same_as(exchange) { return judge }
  }

  none
}

pub spec fn State.has_declined(self, judge: Text, book_id: Text) -> Bool {
  any key: Text {
    @offers.row(key) is some(offer) and offer.declined_place() == some((judge, book_id))
  }
}

pub fn State.declined_places(self) -> Set<Place> {
  claim every place: Place { result.has(place) == @has_declined(place.0, place.1) }

  Set.of(@offers.all().values().filter_map(offer => offer.declined_place()))
}

// A refusal counts against its judge and not the proposer, since only they can take it back.
pub fn State.may_add_offer(self, user_id: Str) -> Bool {
  standing = @offers.all().values().count(it => (it.declined_by else it.proposer_id) == user_id)
  standing < max_offers_each
}

// In the order that they were seated.
fn State.judge_ids(self) -> List<Text> {
  claim every id: Text { result.has(id) == (@seats.row(id) is not none) }

  seated = @seats.all().to_list().sorted_by(((_, seat)) => seat.since)
  seated.map(((id, _)) => copy id)
}

pub fn State.plan(self) -> Plan {
  // It has each seated judge once, and nobody else.
  claim every id: Text { result.judges.has(id) == (@seats.row(id) is not none) }
  claim every i in 0..result.judges.size {
    every j in 0..i { result.judges[i] != result.judges[j] }
  }

  claim every id: Text {
    identical(
      result.books.get(id),
      if @books.row(id)?.is_withdrawn == false { @books.row(id) } else { none },
    )
  }

  claim every id: Text {
    result.limits.get(id) == if @seats.row(id) is none { none } else { @limits.row(id) }
  }

  Plan {
    judges: @judge_ids(),
    books: @books.all().to_map().filter((_, entry) => not entry.is_withdrawn),
    limits: @limits.all().to_map().filter((id, _) => @seats.has(id)),
  }
}

pub const database = saved_state.Database<State>.new()

// Users sign in with an email address that they've shown is theirs. Their session is in a cookie.
pub const store_options: saved_state.Options = saved_state.Options {
  members: members.Options {
    token_transport: :cookie,
    names: :confirmed_emails,
    // This lets a chair hand over to another, who can then demote or disable the first.
    top_role: Role.chair.rank(),
  },
}

pub State is saved_state.Stored {
  keeps_members = true
  keeps_jobs = true
  staff_role = Role.chair.rank()  // The lowest rank for an export that takes `Staff`.

  fn add_to_change(before: State, edit after: State, edit tx: saved_state.Tx) {
    upkeep.clear_outdated_agreements(edit after.offers, before.books, after.books)
    upkeep.drop_lapsed(edit after)
    settling.reopen_if_incomplete(edit after)
    history.record(before, edit after, edit tx)
  }

  // These run after every change, whichever mutation, job or sign-up made it. If a rule is broken,
  // nothing is saved. Each `proved require` has `stet prove` show that no mutation breaks its rule.
  fn rules(before: State, after: State, edit tx: saved_state.Tx) {
    // A new table won't compile until it's listed here.
    State {
      prize_name: _,
      is_settled: _,
      names: _,
      seats: _,
      books: _,
      offers: _,
      events: _,
      reasons: _,
      limits: _,
      merged_into: _,
    } = after

    change = rules.Change { before, after, by: tx.user_id }
    is_chair = tx.role >= Role.chair.rank()

    kept_names = tx.keeps_rule(
      "only the chair can set someone else's name",
      is_chair or change.sets_only_own_name(),
    )
    proved require kept_names

    kept_panel = tx.keeps_rule(
      "only the chair can name the prize or change the panel",
      is_chair or change.keeps_panel(),
    )
    proved require kept_panel

    kept_entries = tx.keeps_rule(
      "only the chair can enter, edit or withdraw a book",
      is_chair or change.keeps_entries(),
    )
    proved require kept_entries

    tx.guard_rule("no book is entered twice", change.enters_no_book_twice())
    tx.guard_rule("a book that was merged away stays withdrawn", change.keeps_merges_withdrawn())

    kept_settling = tx.keeps_rule(
      "only the chair can settle the plan",
      is_chair or before.is_settled or not after.is_settled,
    )
    proved require kept_settling

    kept_settled =
      tx.keeps_rule("no book is dropped from a settled plan", change.keeps_settled_piles())
    proved require kept_settled

    kept_piles = tx.keeps_rule(
      "a pile is changed only by its judge, the chair, or a whole exchange that they agreed to",
      is_chair or change.changes_piles_by_consent(),
    )
    proved require kept_piles

    kept_joining = tx.keeps_rule(
      "a book only passes from one judge to another if that leaves fewer circles",
      change.passes_books_only_to_join(),
    )
    proved require kept_joining

    kept_answers = tx.keeps_rule(
      "nobody can agree to an exchange for another judge",
      change.adds_only_own_agreement(),
    )
    proved require kept_answers

    kept_current = tx.keeps_rule(
      "no agreement outlasts a change to its book's title, author or pages",
      rules.keeps_no_outdated_agreement(after.offers, before.books, after.books),
    )
    proved require kept_current

    kept_refusals = tx.keeps_rule(
      "nobody can decline for a judge, or take their refusal back",
      change.changes_only_own_refusals(),
    )
    proved require kept_refusals

    kept_through_merge = tx.keeps_rule(
      "a merge loses no judge's refusal of a book that they don't read",
      change.merges_lose_no_refusal(),
    )
    proved require kept_through_merge

    kept_declined = tx.keeps_rule(
      "not even the chair can make a declined exchange",
      change.makes_nothing_declined(),
    )
    proved require kept_declined

    kept_off_pile = tx.keeps_rule(
      "nobody else can put a book on the pile of a judge who has declined it",
      change.gives_no_declined_book(),
    )
    proved require kept_off_pile

    // This isn't an invariant, since an earlier release may have saved such an offer.
    kept_unoffered = tx.keeps_rule(
      "nobody is offered a book that they've declined",
      rules.offers_no_declined_book(after),
    )
    proved require kept_unoffered

    kept_few_offers = tx.keeps_rule("nobody can pile up offers", change.keeps_offers_few())
    proved require kept_few_offers

    kept_step_backs = tx.keeps_rule(
      "nobody can step back for a judge, or undo it for them",
      change.changes_only_own_step_backs(),
    )
    proved require kept_step_backs

    kept_away = tx.keeps_rule(
      "nobody gets a book that they had stepped back from",
      change.respects_earlier_step_backs(),
    )
    proved require kept_away

    kept_ticks = tx.keeps_rule(
      "only a judge can say whether they've finished a book",
      change.changes_only_own_ticks(),
    )
    proved require kept_ticks

    kept_reasons = tx.keeps_rule(
      "only a judge can give or change their reason",
      change.changes_only_own_reasons(),
    )
    proved require kept_reasons

    kept_own_limit =
      tx.keeps_rule("only a judge can change their limit", change.changes_only_own_limit())
    proved require kept_own_limit

    kept_limits = tx.keeps_rule(
      "nobody else can give a judge books that break their limit",
      change.gives_within_limits(),
    )
    proved require kept_limits
  }

  fn invariants(before: State, after: State, edit checks: saved_state.Checks) {
    kept_places = checks.keeps_rule(
      "only judges on the panel hold places",
      rules.readers_are_seated(before, after),
    )
    proved require kept_places

    kept_offers = checks.keeps_rule(
      "nobody is offered a book that they've stepped back from",
      rules.offers_respect_step_backs(after.offers, after.books),
    )
    proved require kept_offers

    kept_complete = checks.keeps_rule(
      "a plan that isn't complete is never settled",
      not after.is_settled or after.plan().is_complete(),
    )
    proved require kept_complete
  }
}
