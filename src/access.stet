// Who may see and do what. Queries and mutations ask these functions, and don't test the user
// themselves. An export that's only for the chair takes `Staff`.
import calls
import server/backend { User }
import server/private_rows
import ./book { Book }
import ./exchange { Exchange }
import ./plan { Plan }
import ./roles
import ./state { Offer, Reason, State }

pub fn is_chair(user: User) -> Bool { roles.with_rank(user.role) is :chair }
pub fn is_judge(db: State, user: User) -> Bool { db.seats.has(user.id) }
pub fn may_see_plan(db: State, user: User) -> Bool { is_chair(user) or is_judge(db, user) }

// The chair and the judges see the whole plan, and nobody else sees any of it.
pub fn check_may_see_plan(db: State, user: User) {
  claim succeeds == (user.role >= roles.Role.chair.rank() or db.seats.row(user.id) is not none)

  if not may_see_plan(db, user) {
    fail calls.forbidden("You don't have a seat on the panel yet. The chair can give you one.")
      .with_code("no_seat")
  }
}

pub fn check_is_chair(user: User) {
  claim succeeds == (user.role >= roles.Role.chair.rank())

  if not is_chair(user) { fail calls.forbidden("Only the chair can see that.") }
}

pub fn plan_for(db: State, user: User) -> Plan {
  check_may_see_plan(db, user)
  db.plan()
}

pub fn owns_pile(user: User, judge_id: Str) -> Bool { judge_id == user.id }

// A judge may change their own pile, and the chair may change any judge's.
pub fn book_for_pile(db: State, user: User, book_id: Str, judge_id: Str) -> Book {
  check_may_see_plan(db, user)
  if not owns_pile(user, judge_id) and not is_chair(user) {
    fail calls.forbidden("Only the chair can change another judge's pile.")
  }

  if not db.seats.has(judge_id) { fail calls.invalid("Only a judge on the panel has a pile.") }
  db.book(book_id)
}

pub fn check_is_judge(db: State, user: User) {
  if not is_judge(db, user) {
    fail calls.forbidden("Only a judge on the panel can do that.")
  }
}

// For what only a judge can say of a book, and only for themselves.
pub fn book_to_judge(db: State, user: User, book_id: Str) -> Book {
  check_is_judge(db, user)
  db.book(book_id)
}

// A judge may read their own reasons for stepping back, and the chair may read everyone's.
pub fn reason_for(db: State, user: User, book_id: Str, judge_id: Str) -> Reason? {
  claim if result is not none {
    db.reasons.row((book_id, judge_id))?.owner == user.id or user.role >= roles.Role.chair.rank()
  }

  stored = try db.reasons.get((book_id, judge_id))
  copy stored.read(private_rows.read_as(if is_chair(user) { stored.owner } else { user.id }))
}

pub fn is_party(user: User, exchange: Exchange) -> Bool { exchange.parties().has(user.id) }

pub fn check_is_party(db: State, user: User, exchange: Exchange) {
  check_may_see_plan(db, user)
  if not is_party(user, exchange) {
    fail calls.forbidden("Only the judges in an exchange can answer it.")
  }
}

// Only the judge who declined can take that back. An offer is its proposer's or the chair's.
pub fn may_take_back(user: User, offer: Offer) -> Bool {
  if offer.declined_by is some(judge) { return judge == user.id }
  offer.proposer_id == user.id or is_chair(user)
}
