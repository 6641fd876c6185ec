// These tests break each rule on purpose. The mutations never do, so nothing else would notice if a
// rule were weakened or removed.
import ./helpers { entry }

const seat = Seat { since: Moment.epoch() }

fn salt() -> Book {
  Book { details: entry("Salt"), readers: Set.of(["ann"]), stepped_back: Set.of(["cy"]) }
}

fn example() -> State {
  var example = State {}
  for id in ["ann", "bo", "cy"] { example.seats.insert(id, seat) }
  example.books.insert("salt", salt())
  example
}

// Returns whether the rules let `user_id` make this edit. The user "chair" has the chair's role.
fn is_allowed(user_id: Str, make_edit: fn(edit State)) -> Bool {
  role: Role = if user_id == "chair" { :chair } else { :member }
  before = example()
  var after = copy before, tx = saved_state.fake_tx(user_id, Moment.epoch(), role.rank())
  make_edit(edit after)
  saved_state.run_rules(before, after, edit tx)
  tx.broken_rule is none
}

test "only the chair can set someone else's name" {
  expect is_allowed(each("ann", "chair"), db => db.names.put("ann", "Ann"))
  expect not is_allowed("bo", db => db.names.put("ann", "Ann"))
}

test "only the chair can enter, edit or withdraw a book" {
  edited = Book { ..salt(), details: entry("Salt", pages: 200) }
  user: Text = each("chair", "ann")
  expect is_allowed(user, db => db.books.put("salt", edited)) == (user == "chair")
  expect is_allowed(user, db => db.books.put("salt", Book { ..salt(), is_withdrawn: true }))
    == (user == "chair")
  expect is_allowed(user, db => db.books.put("new", Book { details: entry("New") }))
    == (user == "chair")
}

test "only the chair can name the prize or change the panel" {
  user: Text = each("chair", "ann")
  expect is_allowed(user, db => db.prize_name = "The Ann Prize") == (user == "chair")
  expect is_allowed(user, db => db.seats.put("eve", seat)) == (user == "chair")
  expect is_allowed(user, db => db.seats.remove("cy")) == (user == "chair")
}

test "a pile is changed only by its judge or the chair" {
  user: Text = each("chair", "ann", "bo", "cy")
  (taken, put_back) =
    (Book { ..salt(), readers: Set.of(["ann", "bo"]) }, Book { ..salt(), readers: Set() })
  expect is_allowed(user, db => db.books.put("salt", taken)) == (user is "bo" | "chair")
  expect is_allowed(user, db => db.books.put("salt", put_back)) == (user is "ann" | "chair")
}

test "nobody can step back for a judge, or undo it for them" {
  user: Text = each("chair", "bo", "cy")
  expect is_allowed(user, db => db.books.put("salt", salt().with_step_back("bo"))) == (user == "bo")
  expect is_allowed(user, db => db.books.put("salt", salt().without_step_back("cy")))
    == (user == "cy")
  expect is_allowed(user, db => db.reasons.put(("salt", "cy"), Private("cy", ""))) == (user == "cy")
  expect not is_allowed("chair", db => db.books.remove("salt"))
}

test "only judges on the panel hold places" {
  expect not is_allowed("chair", db => db.books.put("salt", Book {
    ..salt(),
    readers: Set.of(["eve"]),
  }))

  expect not is_allowed("chair", db => db.seats.remove("ann"))
}

test "an exchange can only move the books that its judges agreed to" {
  handed_over = Book { ..salt(), readers: Set.of(["bo"]) }
  expect not is_allowed("bo", db => db.books.put("salt", handed_over))

  var before = example()
  before.offers.put("1", Offer {
    exchange: :hand_over("salt", "ann", "bo"),
    proposer_id: "ann",
    agreed: Set.of(["ann"]),
  })

  before.books.put("fen", Book { ..salt(), details: entry("Fen") })
  var after = copy before
  id: Text = each("salt", "fen")
  after.books.put(id, handed_over)
  expect rules.Change { before, after, by: "bo" }.changes_piles_by_consent() == (id == "salt")
}

test "nobody can agree to an exchange for another judge" {
  user: Text = each("chair", "ann", "bo")
  offer = Offer { exchange: :free_place("salt", "bo"), proposer_id: "bo", agreed: Set.of(["bo"]) }
  expect is_allowed(user, db => db.offers.put("1", offer)) == (user == "bo")
}

test "nobody is offered a book that they've stepped back from" {
  var db = example()
  taker: Text = each("bo", "cy")
  db.offers.put("1", Offer { exchange: :hand_over("salt", "ann", taker), proposer_id: "chair" })
  expect rules.offers_respect_step_backs(db.offers, db.books) == (taker == "bo")
}

test "only the chair can settle a complete plan" {
  var before = State {}
  before.seats.insert("ann", seat)
  before.books.insert("fen", Book { details: entry("Fen", readers: 1), readers: Set.of(["ann"]) })
  role: Role = each(:chair, :member)

  var after = State { ..copy before, is_settled: true }
  var tx = saved_state.fake_tx("ann", Moment.epoch(), role.rank())
  saved_state.run_rules(before, after, edit tx)
  expect (tx.broken_rule is none) == (role is :chair)
}
