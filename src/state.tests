// These tests break each rule on purpose. The mutations never do, so nothing else would notice if a
// rule were weakened or removed.
import ./books { entry }

const seat = Seat { since: Moment.epoch() }

fn salt() -> Book { Book { id: "salt", details: entry("Salt") } }

fn example() -> State {
  var example = State {}
  for id in ["ann", "bo", "cy"] { example.seats.insert(id, seat) }
  example.books.insert("salt", salt())
  example
}

// Returns whether the rules let `user_id` make this edit. The user "chair" has the chair's role.
fn is_allowed(user_id: Str, make_edit: fn(edit State)) -> Bool {
  role: Role = if user_id == "chair" { :chair } else { :member }
  before = example()
  var after = copy before, tx = saved_state.fake_tx(user_id, Moment.epoch(), role.rank())
  make_edit(edit after)
  saved_state.run_rules(before, after, edit tx)
  tx.broken_rule is none
}

test "only the chair can set someone else's name" {
  expect is_allowed(each("ann", "chair"), db => db.names.put("ann", "Ann"))
  expect not is_allowed("bo", db => db.names.put("ann", "Ann"))
}

test "only the chair can enter or edit a book" {
  id: Text = each("salt", "new")
  edited = Book { ..salt(), id, details: entry("Salt", pages: 200) }
  expect is_allowed("chair", db => db.books.put(id, edited))
  expect not is_allowed("ann", db => db.books.put(id, edited))
}

test "only the chair can name the prize or change the panel" {
  user: Text = each("chair", "ann")
  expect is_allowed(user, db => db.prize_name = "The Ann Prize") == (user == "chair")
  expect is_allowed(user, db => db.seats.put("eve", seat)) == (user == "chair")
  expect is_allowed(user, db => db.seats.remove("cy")) == (user == "chair")
}
