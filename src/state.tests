// These tests break each rule on purpose. The mutations never do, so nothing else would notice if a
// rule were weakened or removed.
import ./details { Title }
import ./helpers { entry }
import ./panel
import ./refusals

const seat = Seat { since: Moment.epoch() }

fn salt() -> Book {
  Book { details: entry("Salt"), readers: Set.of(["ann"]), stepped_back: Set.of(["cat"]) }
}

fn example() -> State {
  var example = State {}
  for id in ["ann", "ben", "cat"] { example.seats.insert(id, seat) }
  example.books.insert("salt", salt())
  example
}

fn is_allowed(user_id: Str, make_edit: fn(edit State)) -> Bool {
  broken_rule(example(), user_id, make_edit) == ""
}

// Names the rule that keeps `user_id` from making this edit, or returns "". The user "chair" has
// the chair's role.
fn broken_rule(before: State, user_id: Str, make_edit: fn(edit State)) -> Text {
  role: Role = if user_id == "chair" { :chair } else { :member }
  var after = copy before, tx = saved_state.fake_tx(user_id, Moment.epoch(), role.rank())
  make_edit(edit after)
  saved_state.run_rules(before, after, edit tx)
  tx.broken_rule.map(rule => "{rule.text()}") else ""
}

test "only the chair can set someone else's name" {
  expect is_allowed(each("ann", "chair"), db => db.names.put("ann", "Ann"))
  expect not is_allowed("ben", db => db.names.put("ann", "Ann"))
}

test "only the chair can enter, edit or withdraw a book" {
  edited = Book { ..salt(), details: entry("Salt", pages: 200) }
  user: Text = each("chair", "ann")
  expect is_allowed(user, db => db.books.put("salt", edited)) == (user == "chair")
  expect is_allowed(user, db => db.books.put("salt", Book { ..salt(), is_withdrawn: true }))
    == (user == "chair")
  expect is_allowed(user, db => db.books.put("new", Book { details: entry("New") }))
    == (user == "chair")
}

test "no book is entered twice, as a new entry or by an edit" {
  var db = example()
  db.books.insert("tide", Book { details: entry("Tide") })
  twin = Book { details: entry("“SALT”") }
  expect broken_rule(db, "chair", it => it.books.put(each("new", "tide"), twin))
    == "no book is entered twice"
}

test "twins that are already saved can be edited, but a withdrawn one can't return beside another" {
  var db = example()
  twin = Book { details: entry("Sált"), is_withdrawn: each(true, false) }
  db.books.insert("twin", twin)
  expect broken_rule(db, "chair", it => it.books.put("twin", Book {
    details: entry("Sált", pages: 7),
  })) == if twin.is_withdrawn { "no book is entered twice" } else { "" }
}

test "a book that was merged away only returns if the chair has that merge forgotten" {
  rule = "a book that was merged away stays withdrawn"
  var db = example()
  db.books.insert("tide", Book { details: entry("Tide"), is_withdrawn: true })
  expect broken_rule(db, "chair", it => it.merged_into.put("tide", "salt")) == ""
  expect broken_rule(db, "chair", it => it.merged_into.put(each("salt", "tide"), "tide")) == rule

  db.merged_into.put("tide", "salt")
  expect broken_rule(db, "ann", it => it.merged_into.remove("tide")).starts_with("only the chair")
  expect broken_rule(db, "chair", it => it.books.put("tide", Book { details: entry("Tide") }))
    == rule
  expect broken_rule(db, "chair", it => {
    it.merged_into.remove("tide")
    it.books.put("tide", Book { details: entry("Tide") })
  }) == ""
}

test "only the chair can name the prize or change the panel" {
  user: Text = each("chair", "ann")
  expect is_allowed(user, db => db.prize_name = "The Ann Prize") == (user == "chair")
  expect is_allowed(user, db => db.seats.put("eve", seat)) == (user == "chair")
  expect is_allowed(user, db => db.seats.remove("cat")) == (user == "chair")
}

test "a pile is changed only by its judge or the chair" {
  user: Text = each("chair", "ann", "ben", "cat")
  (taken, put_back) =
    (Book { ..salt(), readers: Set.of(["ann", "ben"]) }, Book { ..salt(), readers: Set() })
  expect is_allowed(user, db => db.books.put("salt", taken)) == (user is "ben" | "chair")
  expect is_allowed(user, db => db.books.put("salt", put_back)) == (user is "ann" | "chair")
}

test "nobody can step back for a judge, or undo it for them" {
  user: Text = each("chair", "ben", "cat")
  expect is_allowed(user, db => db.books.put("salt", salt().with_step_back("ben")))
    == (user == "ben")
  expect is_allowed(user, db => db.books.put("salt", salt().without_step_back("cat")))
    == (user == "cat")
  expect is_allowed(user, db => db.reasons.put(("salt", "cat"), Private("cat", "")))
    == (user == "cat")
  expect not is_allowed("chair", db => db.books.remove("salt"))
}

test "a judge has to undo their step back before they get the book" {
  taken = salt().without_step_back("cat").with_reader("cat")
  expect broken_rule(example(), "cat", db => db.books.put("salt", taken))
    == "nobody gets a book that they had stepped back from"
}

test "only a judge can say whether they've finished a book" {
  user: Text = each("chair", "ann", "ben")
  ticked = salt().with_finished("ann", true)
  expect is_allowed(user, it => it.books.put("salt", ticked)) == (user == "ann")

  var db = example()
  db.books.put("salt", ticked)
  expect (broken_rule(db, user, it => it.books.put("salt", salt())) == "") == (user == "ann")
  expect broken_rule(db, "chair", it => it.books.put("salt", ticked.without_reader("ann"))) == ""
}

test "a tick only moves to another book in a merge, and only if its judge had made it" {
  var db = example()
  tide = Book { details: entry("Tide"), readers: Set.of(["ann", "ben"]), finished: Set.of(["ben"]) }
  db.books.put("tide", tide)
  db.books.put("salt", salt().without_reader("ann"))
  (rule, merged) =
    ("only a judge can say whether they've finished a book", salt().with_readers_of(tide))
  expect broken_rule(db, "chair", it => it.books.put("salt", merged)) == rule

  kept = each(merged, merged.with_finished("ann", true), merged.without_reader("ann"))
  expect broken_rule(db, "chair", it => {
    it.books.put("salt", kept)
    it.books.put("tide", tide.withdrawn())
  }) == if kept == merged { "" } else { rule }

  // Nor can a merge clear one.
  db.books.put("salt", merged)
  expect broken_rule(db, "chair", it => {
    it.books.put("salt", merged.with_finished("ben", false))
    it.books.put("tide", tide.withdrawn())
  }) == rule
}

test "only a judge can set, change or clear their limit" {
  user: Text = each("chair", "ann", "ben")
  expect is_allowed(user, it => it.limits.put("ann", 300)) == (user == "ann")

  var db = example()
  db.limits.put("ann", 300)
  expect (broken_rule(db, user, it => it.limits.put("ann", 301)) == "") == (user == "ann")
  expect (broken_rule(db, user, it => it.limits.remove("ann")) == "") == (user == "ann")
}

test "only judges on the panel hold places" {
  expect not is_allowed("chair", db => db.books.put("salt", Book {
    ..salt(),
    readers: Set.of(["eve"]),
  }))

  expect not is_allowed("chair", db => db.seats.remove("ann"))
}

test "an exchange can only move the books that its judges agreed to" {
  handed_over = Book { ..salt(), readers: Set.of(["ben"]) }
  expect not is_allowed("ben", db => db.books.put("salt", handed_over))

  var before = example()
  before.offers.put("1", Offer {
    exchange: :hand_over("salt", "ann", "ben"),
    proposer_id: "ann",
    agreed: Set.of(["ann"]),
  })

  before.books.put("tide", Book { ..salt(), details: entry("Tide") })
  var after = copy before
  id: Text = each("salt", "tide")
  after.books.put(id, handed_over)
  expect rules.Change { before, after, by: "ben" }.changes_piles_by_consent() == (id == "salt")
}

test "nobody can agree to an exchange for another judge" {
  user: Text = each("chair", "ann", "ben")
  offer = Offer {
    exchange: :free_place("salt", "ben"),
    proposer_id: "ben",
    agreed: Set.of(["ben"]),
  }

  expect is_allowed(user, db => db.offers.put("1", offer)) == (user == "ben")
}

test "a judge's agreement can't be carried over to another exchange" {
  offer = Offer { exchange: salt_for_moss, proposer_id: "ann", agreed: Set.of(["ann"]) }
  other = Offer { ..offer, exchange: :hand_over("salt", "ann", "cat") }
  expect broken_rule(
    with_offer(offer),
    each("chair", "cat"),
    it => it.offers.put(salt_for_moss.key(), other),
  ) == "nobody can agree to an exchange for another judge"
}

test "no agreement outlasts a change to its book's title, author or pages" {
  before =
    with_offer(Offer { exchange: salt_for_moss, proposer_id: "ann", agreed: Set.of(["ann"]) })
  (id, field): (Text, Text) =
    (each("salt", "moss", "tide"), each("title", "author", "pages", "readers"))
  was = before.book(id)
  var details = copy was.details, after = copy before
  match field {
    "title" => details.title = "Another"
    "author" => details.author = "Another"
    "pages" => details.pages = 900
    else => details.readers_needed = 4
  }

  after.books.put(id, Book { ..was, details })
  expect rules.keeps_no_outdated_agreement(after.offers, before.books, after.books)
    == (id == "tide" or field == "readers")
}

test "nobody is offered a book that they've stepped back from" {
  var db = example()
  taker: Text = each("ben", "cat")
  db.offers.put("1", Offer { exchange: :hand_over("salt", "ann", taker), proposer_id: "chair" })
  expect rules.offers_respect_step_backs(db.offers, db.books) == (taker == "ben")
}

test "only the chair can settle a complete plan" {
  var before = State {}
  before.seats.insert("ann", seat)
  before.books.insert("tide", Book { details: entry("Tide", readers: 1), readers: Set.of(["ann"]) })
  role: Role = each(:chair, :member)

  var after = State { ..copy before, is_settled: true }
  var tx = saved_state.fake_tx("ann", Moment.epoch(), role.rank())
  saved_state.run_rules(before, after, edit tx)
  expect (tx.broken_rule is none) == (role is :chair)
}

// ## Exchanges

// The piles of `split_prize` as plain rows, since no server would save what these tests try. Each
// id is a name, and each book has a place left.
fn split_state() -> State {
  var db = State {}
  for id in ["ann", "ben", "cat", "dev"] { db.seats.insert(id, seat) }
  for id in ["salt", "tide", "moss", "fern"] {
    db.books.insert(id, Book { details: entry(Title.of(id) else panic("a title"), readers: 3) })
    db.set_readers(id, if id is "salt" | "tide" { "ann ben" } else { "cat dev" })
  }

  db
}

fn State.set_readers(edit self, id: Str, names: Str) {
  was = @books.get(id) else panic("no such book")
  @books.put(id, Book { ..was, readers: Set.of(names.words().list().map(name => Text(name))) })
}

fn State.swap_salt_for_moss(edit self) {
  @set_readers("salt", "cat ben")
  @set_readers("moss", "ann dev")
}

const salt_for_moss = Exchange.swap("salt", "ann", "cat", "moss")

fn with_offer(offer: Offer) -> State {
  var db = split_state()
  db.offers.put(offer.exchange.key(), offer)
  db
}

test "a judge's agreement allows the whole swap, and neither half of it nor any more" {
  db = with_offer(Offer { exchange: salt_for_moss, proposer_id: "ann", agreed: Set.of(["ann"]) })
  expect broken_rule(db, "cat", it => it.swap_salt_for_moss()) == ""

  rule = "a whole exchange that they agreed to"
  expect broken_rule(db, "ben", it => it.swap_salt_for_moss()).ends_with(rule)
  expect broken_rule(split_state(), "cat", it => it.swap_salt_for_moss()).ends_with(rule)
  expect broken_rule(db, "cat", it => it.set_readers("salt", "cat ben")).ends_with(rule)
  expect broken_rule(db, "cat", it => it.set_readers("moss", "ann dev")).ends_with(rule)
  expect broken_rule(db, "cat", it => it.set_readers("salt", "ben")).ends_with(rule)
  expect broken_rule(db, "cat", it => {
    it.swap_salt_for_moss()
    it.set_readers("tide", each("ben", "ann ben dev"))
  }).ends_with(rule)
}

test "not even the chair can pass a book between judges unless that leaves fewer circles" {
  var db = split_state()
  expect broken_rule(db, "chair", it => it.swap_salt_for_moss()) == ""

  // With no other books, the swap only makes two other circles.
  for id in ["tide", "fern"] { db.set_readers(id, "") }
  expect broken_rule(db, "chair", it => it.swap_salt_for_moss()).ends_with("leaves fewer circles")
}

fn declined(exchange: Exchange, judge: Str) -> Offer {
  Offer { exchange, proposer_id: judge, declined_by: judge }
}

test "not even the chair can make a declined exchange" {
  rule = "not even the chair can make a declined exchange"
  no_place = with_offer(declined(:free_place("salt", "cat"), "cat"))
  expect broken_rule(no_place, "chair", it => it.set_readers("salt", "ann ben cat")) == rule
  expect broken_rule(no_place, "cat", it => it.set_readers("salt", "ann ben cat")) == ""
  expect broken_rule(no_place, "chair", it => it.set_readers("salt", "ann ben dev")) == ""

  no_swap = with_offer(declined(each(salt_for_moss, :swap("moss", "cat", "ann", "salt")), "cat"))
  expect broken_rule(no_swap, "chair", it => it.swap_salt_for_moss()) == rule
  expect broken_rule(no_swap, "chair", it => it.set_readers("salt", "cat ben")) == ""
}

test "nobody else can put a book on the pile of a judge who has declined it" {
  rule = "nobody else can put a book on the pile of a judge who has declined it"
  from_ann = Exchange.hand_over("salt", "ann", "cat")
  db = with_offer(declined(from_ann, "cat"))
  expect broken_rule(db, "chair", it => it.set_readers("salt", each("ann ben cat", "ann cat")))
    == rule
  expect broken_rule(db, "chair", it => it.swap_salt_for_moss()) == rule
  expect broken_rule(db, "cat", it => it.set_readers("salt", "ann ben cat")) == ""
  expect broken_rule(db, "chair", it => it.set_readers("tide", "ann ben cat")) == ""

  for narrow in [declined(from_ann, "ann"), declined(salt_for_moss, "cat")] {
    expect broken_rule(with_offer(narrow), "chair", it => it.set_readers("salt", "ann ben cat"))
      == ""
  }
}

test "nobody else can give a judge books that break their limit" {
  rule = "nobody else can give a judge books that break their limit"
  var db =
    with_offer(Offer { exchange: salt_for_moss, proposer_id: "ann", agreed: Set.of(["ann"]) })
  db.limits.put("cat", each(1, 299, 300))
  expect broken_rule(db, "chair", it => it.set_readers("salt", each("ann ben cat", "ben cat")))
    == if db.limits.get("cat") == 300 { "" } else { rule }
  expect broken_rule(db, "cat", it => it.set_readers("salt", "ann ben cat")) == ""
  expect broken_rule(db, "cat", it => it.swap_salt_for_moss()) == ""

  // Not even a judge's own agreement lets an exchange break it.
  db.books.put("salt", Book { ..db.book("salt"), details: entry("salt", pages: 201, readers: 3) })
  expect broken_rule(db, "cat", it => it.swap_salt_for_moss()) == rule
}

test "nobody is offered a book that they've declined" {
  var db = with_offer(declined(:free_place("salt", "cat"), "cat"))
  taker: Text = each("cat", "dev")
  exchange: Exchange = each(
    :hand_over("salt", "ben", taker),
    :swap("salt", "ben", taker, "moss"),
    :swap("moss", taker, "ben", "salt"),
  )

  db.offers.put(exchange.key(), Offer { exchange, proposer_id: "chair" })
  expect rules.offers_no_declined_book(db) == (taker == "dev")
}

test "an earlier release's offer of a declined book lapses, and the refusal stays" {
  from_ann = Exchange.hand_over("salt", "ann", "cat")
  var db = with_offer(declined(from_ann, "cat"))
  db.offers.put("from ben", Offer {
    exchange: :hand_over("salt", "ben", "cat"),
    proposer_id: "ben",
  })

  expect broken_rule(db, "", it => upkeep.drop_lapsed(edit it)) == ""
  upkeep.drop_lapsed(edit db)
  expect db.offers.all().keys() == [from_ann.key()]
}

test "nobody can decline for a judge, or take their refusal back" {
  (key, refusal) = (salt_for_moss.key(), declined(salt_for_moss, "cat"))
  user: Text = each("chair", "ann", "cat")
  rule = if user == "cat" {
    ""
  } else {
    "nobody can decline for a judge, or take their refusal back"
  }

  expect broken_rule(split_state(), user, it => it.offers.put(key, refusal)) == rule

  db = with_offer(refusal)
  expect broken_rule(db, user, it => it.offers.remove(key)) == rule
  expect broken_rule(db, user, it => it.offers.put(key, Offer { ..refusal, declined_by: none }))
    == rule
  expect broken_rule(
    db,
    user,
    it => it.offers.put(key, declined(:free_place("tide", "cat"), "cat")),
  ) == rule
}

test "a refusal goes with its judge's seat or a book in it, and not when the exchange is blocked" {
  (key, db) = (salt_for_moss.key(), with_offer(declined(salt_for_moss, "cat")))
  rule = "nobody can decline for a judge, or take their refusal back"
  expect broken_rule(db, "ann", it => {
    it.books.put("salt", (it.books.get("salt") else panic("a book")).with_step_back("ann"))
    it.offers.remove(key)
  }) == rule

  leaver: Text = each("ann", "cat")
  expect broken_rule(db, "chair", it => {
    panel.remove_judge(edit it, leaver)
    it.offers.remove(key)
  }) == if leaver == "cat" { "" } else { rule }

  id: Text = each("salt", "moss", "tide")
  expect broken_rule(db, "chair", it => {
    it.books.put(id, Book { details: entry("Gone"), is_withdrawn: true })
    it.offers.remove(key)
  }) == if id == "tide" { rule } else { "" }
}

test "a merge loses no judge's refusal of a book that they don't read" {
  db = with_offer(
    declined(each(:free_place("salt", "cat"), :hand_over("salt", "ann", "cat")), "cat")
  )
  expect broken_rule(db, "chair", it => it.merge_salt_into("tide"))
    == "a merge loses no judge's refusal of a book that they don't read"
  expect broken_rule(db, "chair", it => it.merge_salt_into("moss")) == ""
}

test "a merge only makes a refusal of the kept entry, for a judge who had declined the duplicate" {
  exchange: Exchange = each(:hand_over("salt", "ann", "cat"), salt_for_moss)
  (decliner, judge, id): (Text, Text, Text) =
    (each("ann", "cat"), each("ann", "cat", "dev"), each("moss", "fern"))
  (db, refusal) = (with_offer(declined(exchange, decliner)), refusals.refusal_of(id, judge))
  is_theirs = exchange != salt_for_moss and decliner == "cat" and judge == "cat" and id == "moss"
  rule = "nobody can decline for a judge, or take their refusal back"
  expect broken_rule(db, "chair", it => {
    it.offers.put("new", refusal)
    it.merge_salt_into("moss")
  }) == if is_theirs { "" } else { rule }

  expect broken_rule(db, "chair", it => it.offers.put("new", refusal)) == rule
}

// This moves no readers, and carries no refusal over.
fn State.merge_salt_into(edit self, kept_id: Str) {
  @books.put("salt", (@books.get("salt") else panic("a book")).withdrawn())
  @merged_into.put("salt", kept_id)
  upkeep.drop_lapsed(edit self)
}

test "nobody can add an offer once they have 100, or in someone else's name" {
  var db = split_state()
  offer = Offer { exchange: salt_for_moss, proposer_id: "ann" }
  for i in 0..99 { db.offers.put("{i}", offer) }
  expect broken_rule(db, "ann", it => it.offers.put("new", offer)) == ""
  expect broken_rule(db, "chair", it => it.offers.put("new", offer)) == "nobody can pile up offers"

  db.offers.put("99", Offer { ..offer, proposer_id: "cat", declined_by: "ann" })
  expect broken_rule(db, "ann", it => it.offers.put("new", offer)) == "nobody can pile up offers"
}

test "a reader only leaves a settled plan by stepping back, or when their seat or the book goes" {
  db = State { ..example(), is_settled: true }
  unread = Book { ..salt(), readers: Set() }
  expect broken_rule(db, each("chair", "ann"), it => it.books.put("salt", unread))
    == "no book is dropped from a settled plan"

  expect broken_rule(db, "ann", it => it.books.put("salt", salt().with_step_back("ann"))) == ""
  expect broken_rule(db, "chair", it => it.books.put("salt", Book { ..unread, is_withdrawn: true }))
    == ""
  expect broken_rule(db, "chair", it => {
    it.books.put("salt", unread)
    it.seats.remove("ann")
  }) == ""
}
