// The plan at a glance: what it lacks, everyone's load, and the links between judges.
import json { Json }
import server/backend { User }
import ./access
import ./book { Book }
import ./books
import ./books { Judge, ListedBook }
import ./plan { Limit, Plan }
import ./state { State }

// Circles are numbered from 1, in the order of their first judges.
pub data JudgeLoad is Json { key id: Text, name: Text, circle: Int, book_count: Int, pages: Int }

// Two judges, how many books they share, and the titles of the first few.
pub data Link is Json { one: Judge, other: Judge, circle: Int, book_count: Int, titles: List<Text> }

const titles_per_link = 4

pub data Overview {
  is_complete: Bool,
  is_settled: Bool,
  book_count: Int,
  books_lacking_readers: Int,
  places_left: Int,
  circle_count: Int,
  judges: List<JudgeLoad>,
  limits: Map<Text, Limit>,  // By judge. Settling compares `judges`, and doesn't depend on these.
  links: List<Link>,
  even_share: Int,  // Each judge's pages, if every place were filled and the loads were equal.
  unfillable: List<ListedBook>,  // Too few judges are free to read these.
}

export query show(user: User, db: State) -> Overview {
  // The page's verdict and its count of circles are the proved ones.
  claim if succeeds {
    result.is_complete == db.plan().is_complete()
      and result.circle_count == db.plan().circle_count()
  }

  plan = access.plan_for(db, user)
  circles = plan.circles()
  unfillable = plan.books.filter((_, entry) => lacks_judges(plan, entry))
  Overview {
    is_complete: plan.is_complete(),
    is_settled: db.is_settled,
    book_count: plan.books.size,
    books_lacking_readers: plan.books.count((_, entry) => entry.places_left() > 0),
    places_left: plan.books.map((_, entry) => entry.places_left()).sum(),
    circle_count: circles.size,
    judges: loads(db, plan),
    limits: plan.limits,
    links: links(db, plan, circles),
    even_share: even_share(plan),
    unfillable: unfillable.map((id, entry) => books.listed(db, user.id, id, entry)),
  }
}

pub fn circle_number(circles: [Set<Text>], judge: Str) -> Int {
  position = circles.find_where(circle => circle.has(judge)) else panic("each judge is in a circle")
  position + 1
}

pub fn loads(db: State, plan: Plan) -> List<JudgeLoad> {
  circles = plan.circles()
  plan.judges.map(id => JudgeLoad {
    id,
    name: db.name_of(id),
    circle: circle_number(circles, id),
    book_count: plan.pile(id).size,
    pages: plan.load(id),
  })
}

pub fn links(db: State, plan: Plan, circles: [Set<Text>]) -> List<Link> {
  var links = List<Link>()
  for i, one in plan.judges {
    (pile, circle) = (plan.pile(one), circle_number(circles, one))
    for other in plan.judges[i + 1..] {
      titles = titles_read_by(pile, other)
      if titles.is_empty() { continue }
      links.push(Link {
        one: books.judge(db, one),
        other: books.judge(db, other),
        circle,
        book_count: titles.size,
        titles: titles.first_items(titles_per_link).list(),
      })
    }
  }

  links
}

pub fn titles_read_by(pile: Map<Text, Book>, judge: Str) -> List<Text> {
  pile.filter_map((_, entry) => if entry.readers.has(judge) {
    Text(entry.details.title)
  } else {
    none
  })
}

pub fn even_share(plan: Plan) -> Int {
  if plan.judges.is_empty() { return 0 }
  pages = plan.books.map((_, entry) => Int(entry.details.pages) * entry.details.readers_needed)
  pages.sum().ceil_div(plan.judges.size)
}

fn lacks_judges(plan: Plan, entry: Book) -> Bool {
  plan.judges.count(judge => entry.obstacle_for(judge) is none) < entry.places_left()
}
