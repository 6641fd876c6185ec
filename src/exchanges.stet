// The exchanges as the panel sees them: those on offer, those suggested and those declined.
import server/backend { User }
import ./access
import ./books
import ./books { Judge, ListedBook }
import ./details { Edition }
import ./exchange { Exchange, Move, Place }
import ./overview
import ./plan { Limit, Plan }
import ./state { Offer, State }
import ./suggestions

// `partners` would share the book with its taker.
pub data ShownMove { book: ListedBook, giver: Judge?, taker: Judge, partners: List<Judge> }

pub data Party {
  judge: Judge,
  circle: Int,
  pages_now: Int,
  pages_after: Int,
  limit: Limit?,
  has_agreed: Bool,
}

// A refusal that `covers_book` holds whoever the book would come from.
pub type Stage = suggested | offered(by: Text) | declined(by: Text, covers_book: Bool)

// What the viewer may do about an exchange. An `agree` that `is_last` would make it.
pub type Choice = agree(is_last: Bool) | decline | propose | make_now | take_back

// A refusal `is_blocked` while its exchange couldn't be made anyway. It then has no `parties`, and
// its moves have no `partners`.
pub data Proposal {
  key id: Text,
  exchange: Exchange,
  stage: Stage,
  moves: List<ShownMove>,
  editions: List<Edition>,  // What a judge who agrees has seen.
  parties: List<Party>,
  choices: List<Choice>,
  is_blocked: Bool = false,
}

// What would help when no exchange can.
pub type Advice = share_unread(ListedBook) | add_a_place(ListedBook)

pub data Exchanges {
  offered: List<Proposal>,
  suggested: List<Proposal>,
  declined: List<Proposal>,
  advice: Advice?,
  is_all_declined: Bool,    // Some exchanges would help, but refusals rule out every one.
  is_held_by_limits: Bool,  // Some would be suggested, but each of those would break a limit.
}

const suggestions_shown = 6

export query list(user: User, db: State) -> Exchanges {
  // No card gives a judge a book that they've stepped back from, unless it's a blocked refusal.
  claim if succeeds {
    every card in result.offered { card.respects_step_backs(db) }
  }

  claim if succeeds {
    every card in result.suggested { card.respects_step_backs(db) }
  }

  claim if succeeds {
    every card in result.declined {
      if card.is_blocked { card.promises_nothing() } else { card.respects_step_backs(db) }
    }
  }

  // No suggestion gives a judge a book that they've declined.
  claim if succeeds {
    every card in result.suggested {
      every move in card.moves { not db.has_declined(move.taker.id, move.book.id) }
    }
  }

  // No suggestion breaks a limit.
  claim if succeeds and db.plan() returns saved {
    every card in result.suggested { card.exchange.keeps_limits(saved) }
  }

  // Nobody is advised to share a book that they couldn't take, or have declined.
  claim if succeeds and result.advice is some(:share_unread(shown)) {
    db.is_open_to(user.id, shown.id) and not db.has_declined(user.id, shown.id)
  }

  // What's on offer, or has been declined, isn't suggested again.
  claim if succeeds {
    every card in result.suggested { db.offers.row(card.id) is none }
  }

  plan = access.plan_for(db, user)
  circles = plan.circles()
  (offers, declined) = (db.offers.all().to_map(), db.declined_places())
  open = offers.values().filter(it => it.declined_by is none)
  refusals = offers.values().filter(it => it.declined_by is not none)
  offered = open.map(offer => proposal(db, user, plan, circles, offer.exchange, offer))
  prove every card in offered { card.respects_step_backs(db) }
  known = Set.of(offers.keys())
  found = suggestions.suggest(plan, known, declined, user.id, suggestions_shown)
  prove every exchange in found { not offers.has(exchange.key()) }
  is_stuck = found.is_empty() and offered.is_empty()
  is_held_by_limits =
    is_stuck and not plan.limits.is_empty() and suggestions.would_any_help(plan, known, declined)
  Exchanges {
    advice: if is_stuck { advice(db, user, plan, declined) } else { none },
    is_all_declined: is_stuck
      and not is_held_by_limits
      and not refusals.is_empty()
      and suggestions.would_any_help(plan, Set(), Set()),
    is_held_by_limits,
    offered: offered.sorted_by(it => not it.choices.any(choice => choice is :agree(_))),
    suggested: found.map(exchange => proposal(db, user, plan, circles, exchange, none)),
    declined: refusals.map(refusal => refusal_card(db, user, plan, circles, declined, refusal)),
  }
}

spec fn Proposal.respects_step_backs(self, db: State) -> Bool {
  every move in @moves {
    db.books.row(move.book.id) is some(entry) and not entry.stepped_back.has(move.taker.id)
  }
}

spec fn Proposal.promises_nothing(self) -> Bool {
  @parties.is_empty() and every move in @moves { move.partners.is_empty() }
}

// How many offers are waiting for this user's answer.
export query awaiting_me(user: User, db: State) -> Int {
  access.check_may_see_plan(db, user)
  db.offers.all().values().count(offer => {
    access.is_party(user, offer.exchange)
      and offer.declined_by is none
      and not offer.agreed.has(user.id)
  })
}

fn proposal(
  db: State,
  user: User,
  plan: Plan,
  circles: [Set<Text>],
  exchange: Exchange,
  offer: Offer?,
) -> Proposal {
  proved require every id, entry in plan.books { identical(db.books.row(id), some(entry)) }

  claim result.id == exchange.key() and result.respects_step_backs(db) and not result.is_blocked
  claim every move in result.moves { exchange.adds(move.taker.id, move.book.id) }

  afterward = exchange.made_on(plan) else panic("an exchange that can't be made has lapsed")
  Proposal {
    id: exchange.key(),
    exchange,
    stage: stage(db, offer),
    moves: exchange.moves().map(move => shown_move(db, user, plan, move)),
    editions: exchange.editions(plan),
    parties: exchange.parties().map(id => Party {
      judge: books.judge(db, id),
      circle: overview.circle_number(circles, id),
      pages_now: plan.load(id),
      pages_after: afterward.load(id),
      limit: db.limits.get(id),
      has_agreed: offer?.agreed.has(id) == true,
    }),
    choices: choices(user, exchange, offer),
  }
}

fn refusal_card(
  db: State,
  user: User,
  plan: Plan,
  circles: [Set<Text>],
  declined: Set<Place>,
  refusal: Offer,
) -> Proposal {
  proved require every id, entry in plan.books { identical(db.books.row(id), some(entry)) }
  proved require circles.size == plan.circle_count()

  claim if result.is_blocked { result.promises_nothing() } else { result.respects_step_backs(db) }
  claim if refusal.exchange.joins_circles(plan) returns helps { helps or result.is_blocked }

  exchange = refusal.exchange
  is_ruled_out_anyway =
    refusal.declined_place() is none and exchange.fills_one_of(declined) is not none
  would_help = exchange.made_on(plan) is some(afterward) and afterward.circles().size < circles.size
  if would_help and not is_ruled_out_anyway and exchange.overloads(plan) is none {
    return proposal(db, user, plan, circles, exchange, refusal)
  }

  Proposal {
    id: exchange.key(),
    exchange,
    stage: stage(db, refusal),
    moves: exchange.moves()
      .map(move => ShownMove { ..shown_move(db, user, plan, move), partners: [] }),
    editions: exchange.editions(plan),
    parties: [],
    choices: choices(user, exchange, refusal),
    is_blocked: true,
  }
}

fn stage(db: State, offer: Offer?) -> Stage {
  saved = offer else return :suggested
  if saved.declined_by is some(judge) {
    return :declined(db.name_of(judge), saved.declined_place() is not none)
  }

  :offered(db.name_of(saved.proposer_id))
}

fn shown_move(db: State, user: User, plan: Plan, move: Move) -> ShownMove {
  entry = plan.books[move.book_id]
  ShownMove {
    book: books.listed(db, user.id, move.book_id, entry),
    giver: move.giver.map(id => books.judge(db, id)),
    taker: books.judge(db, move.taker),
    partners: entry.readers.filter(id => move.giver != id).map(id => books.judge(db, id)),
  }
}

fn choices(user: User, exchange: Exchange, offer: Offer?) -> List<Choice> {
  may_take_back = offer is some(saved) and access.may_take_back(user, saved)
  if offer?.declined_by is not none {
    return if may_take_back { [:take_back] } else { [] }
  }

  var choices = List<Choice>()
  yet_to_agree = exchange.parties().filter(id => offer?.agreed.has(id) != true)
  if yet_to_agree.has(user.id) { choices.push(:agree(yet_to_agree.size == 1)) }
  if access.is_party(user, exchange) {
    if yet_to_agree.has(user.id) or not may_take_back { choices.push(:decline) }
  } else if access.is_chair(user) and offer is none {
    choices.push(:propose)
  }

  if access.is_chair(user) and yet_to_agree != [user.id] { choices.push(:make_now) }
  if may_take_back { choices.push(:take_back) }
  choices
}

fn advice(db: State, user: User, plan: Plan, declined: Set<Place>) -> Advice? {
  id = try suggestions.book_to_bridge(plan, declined, user.id)
  listed = books.listed(db, user.id, id, plan.books[id])
  if listed.readers.is_empty() { :share_unread(listed) } else { :add_a_place(listed) }
}
