// One judge's pile, and whom it links them with.
import calls
import server/backend { User }
import ./access
import ./books
import ./books { Judge, ListedBook }
import ./overview
import ./plan { Limit, Plan }
import ./state { State }

pub data PileBook { book: ListedBook, is_finished: Bool }
pub data Partner { judge: Judge, titles: List<Text> }

// A book that the judge could take. It `joins_circles` if it has a reader from another one.
pub data OpenBook { book: ListedBook, joins_circles: Bool }

// `could_take` is empty for anyone but the judge.
pub data Pile {
  judge: Judge,
  is_mine: Bool,
  books: List<PileBook>,
  pages: Int,
  pages_finished: Int,
  even_share: Int,
  limit: Limit?,
  partners: List<Partner>,
  stepped_back: List<ListedBook>,
  could_take: List<OpenBook>,
}

const open_books_shown = 5

export query pile(user: User, db: State, id: Text) -> Pile {
  // Nobody is offered a book that they've stepped back from, or one that they couldn't take.
  claim if succeeds {
    every open in result.could_take { id == user.id and db.is_open_to(user.id, open.book.id) }
  }

  claim if succeeds and id == user.id and result.could_take.is_empty() {
    every book_id: Text { not db.is_open_to(user.id, book_id) }
  }

  plan = access.plan_for(db, user)
  if not plan.judges.has(id) { fail calls.not_found("That judge isn't on the panel.") }

  is_mine = access.owns_pile(user, id)
  on_pile = plan.pile(id).map((book_id, entry) => PileBook {
    book: books.listed(db, user.id, book_id, entry),
    is_finished: entry.finished.has(id),
  })

  stepped_back = plan.books.filter((_, entry) => entry.stepped_back.has(id))
  Pile {
    judge: books.judge(db, id),
    is_mine,
    pages: plan.load(id),
    pages_finished: on_pile.filter(it => it.is_finished).sum(it => Int(it.book.details.pages)),
    books: on_pile,
    even_share: overview.even_share(plan),
    limit: db.limits.get(id),
    partners: partners(db, plan, id),
    stepped_back: stepped_back.map((book_id, entry) => books.listed(db, user.id, book_id, entry)),
    could_take: if is_mine { open_books(db, plan, id) } else { [] },
  }
}

fn partners(db: State, plan: Plan, id: Str) -> List<Partner> {
  own_pile = plan.pile(id)
  everyone_else = plan.judges.filter(other => other != id).map(other => Partner {
    judge: books.judge(db, other),
    titles: overview.titles_read_by(own_pile, other),
  })

  everyone_else.filter(it => not it.titles.is_empty()).sorted_by(it => -it.titles.size)
}

// Those that would join two circles come first, and then those that lack the most readers.
fn open_books(db: State, plan: Plan, id: Str) -> List<OpenBook> {
  claim every shown in result { is_open(plan, id, shown.book.id) }
  claim if result.is_empty() {
    every book_id: Text { not is_open(plan, id, book_id) }
  }

  circle = plan.circle_of(id)
  open = plan.books.filter((_, entry) => entry.obstacle_for(id) is none)
  choices = open.map((book_id, entry) => OpenBook {
    book: books.listed(db, id, book_id, entry),
    joins_circles: not circle.has_all(entry.readers),
  })

  prove every shown in choices { is_open(plan, id, shown.book.id) }
  best_first = choices.sorted_by(it => (not it.joins_circles, -it.book.places_left))
  prove every shown in best_first { is_open(plan, id, shown.book.id) }
  best_first.first_items(open_books_shown).list()
}

spec fn is_open(plan: Plan, judge: Str, book_id: Str) -> Bool {
  plan.books.get(book_id) is some(entry) and entry.obstacle_for(judge) is none
}
