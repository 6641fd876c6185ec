// Four judges and the chair act at random on four books. Each request goes to the server and to the
// plain model, which have to agree on whether it's accepted, and on all that the panel then sees.
import calls { Edit, Seen }
import server/scenarios { TestClient, kill, start }
import ./books
import ./books { ListedBook }
import ./details { Author, Details, Pages, ReaderCount, Title }
import ./drafts
import ./entries
import ./exchange { Exchange }
import ./exchanges { Proposal }
import ./helpers { TestJudge, as_shown, even_pages, split_prize }
import ./judges
import ./limits
import ./main { play }
import ./merges
import ./merges { Entry, Pair }
import ./model
import ./model { Model, ModelBook, Pass }
import ./offers
import ./overview
import ./panel
import ./piles
import ./plan { Limit }
import ./settling
import ./step_backs

with scenarios

type Which = Int where 0 <= it <= 3

type Act =
  | take_book
  | drop_book
  | assign
  | take_off
  | step_back
  | undo
  | finish
  | unfinish
  | set_limit
  | accept_draft
  | agree
  | decline
  | take_back
  | propose
  | make_now
  | assign_by_hand  // The chair assigns the book that an exchange would.
  | chair_takes_back
  | unseat
  | seat
  | set_needed
  | set_title
  | set_author
  | set_pages
  | withdraw
  | merge  // `judge` chooses the entry to keep.
  | enter_again
  | paste_again
  | enter_as_different
  | settle
  | reopen
  | restart

// A step about an exchange uses `book` to choose one from the screen.
data Step { act: Act, judge: Which, book: Which }

test "whatever the panel does, the server agrees with a plain model" (
  has_free_place: Bool,
  steps: List<Step>,
) {
  set_time_limit(2m)
  play(() => {
    var session = Session()
    if has_free_place {
      session.take_step(Step { act: :set_needed, judge: 2, book: 0 })
    }

    for step in steps.first_items(25) { session.take_step(step) }
  })
}

// Random steps seldom follow up on one offer, so this tries each act on one that's been answered.
test "whatever follows an agreement or a refusal, the server agrees with a plain model" {
  set_time_limit(2m)
  play(() => {
    var session = Session()
    if each(true, false) {
      session.take_step(Step { act: :set_needed, judge: 2, book: 0 })
    }

    session.take_step(Step { act: each(:agree, :decline), judge: 0, book: 0 })
    session.take_step(Step { act: each(Act.all), judge: 1, book: 0 })
  })
}

// The first suggestion is a swap or a free place, so this starts from a hand-over of Salt to Cat.
test "whatever follows a declined hand-over, the server agrees with a plain model" {
  set_time_limit(2m)
  play(() => {
    var session = Session()
    (ann, cat) = (copy session.judges[0], copy session.judges[2])
    exchange = Exchange.hand_over(session.books[0].id, ann.id, cat.id)
    decliner = if each(true, false) { copy cat } else { ann }
    decliner.decline(exchange)
    expect session.model.decline(decliner.id, passes_of(exchange))

    session.take_step(Step { act: :take_off, judge: 1, book: 0 })
    session.take_step(Step { act: each(Act.all), judge: 2, book: 0 })
  })
}

// Random steps seldom meet a limit, so this tries each act on a judge who has no room left.
test "whatever follows a limit, the server agrees with a plain model" {
  set_time_limit(2m)
  play(() => {
    var session = Session()
    session.take_step(Step { act: :set_needed, judge: 3, book: 0 })
    session.take_step(Step { act: :set_limit, judge: 2, book: 0 })
    session.take_step(Step { act: each(Act.all), judge: 2, book: 0 })
    session.take_step(Step { act: :accept_draft, judge: 0, book: 0 })
  })
}

// Random steps seldom leave room for a merge, so this makes room on Salt or Moss for the other's
// readers, and tries each act first on one of those readers and either book.
test "whatever comes before a merge, the server agrees with a plain model" {
  set_time_limit(2m)
  play(() => {
    var session = Session()
    (duplicate, kept): (Which, Which) = if each(true, false) { (0, 2) } else { (2, 0) }
    session.take_step(Step { act: :set_needed, judge: 3, book: kept })
    session.take_step(Step { act: each(Act.all), judge: duplicate, book: each(duplicate, kept) })
    session.take_step(Step { act: :merge, judge: kept, book: duplicate })
  })
}

// Cat declines each kind of exchange for Salt, or Ann declines to give it up. Each act is then
// tried on Cat and Tide, before Salt is merged into Tide.
test "whatever comes between a refusal and a merge, the server agrees with a plain model" {
  set_time_limit(5m)
  play(() => {
    var session = Session()
    for book in [Which(0), 1] { session.take_step(Step { act: :set_needed, judge: 2, book }) }
    (ann, cat, salt) = (copy session.judges[0], copy session.judges[2], copy session.books[0].id)
    (decliner, exchange): (TestJudge, Exchange) = match each(0..4) {
      0 => (cat, :free_place(salt, cat.id))
      1 => (cat, :hand_over(salt, ann.id, cat.id))
      2 => (ann, :hand_over(salt, ann.id, cat.id))
      else => (cat, :swap(salt, ann.id, cat.id, session.books[2].id))
    }

    decliner.decline(exchange)
    expect session.model.decline(decliner.id, passes_of(exchange))
    session.take_step(Step { act: each(Act.all), judge: 2, book: 1 })
    session.take_step(Step { act: :merge, judge: 1, book: 0 })
  })
}

// Salt is merged into Moss, and then each act is tried on either, before Salt is entered again.
test "whatever follows a merge, the server agrees with a plain model" {
  set_time_limit(2m)
  play(() => {
    var session = Session()
    session.take_step(Step { act: :set_needed, judge: 3, book: 2 })
    session.take_step(Step { act: :merge, judge: 2, book: 0 })
    session.take_step(Step { act: each(Act.all), judge: 1, book: each(0, 2) })
    session.take_step(Step { act: :enter_again, judge: 0, book: 0 })
  })
}

// `books` has each book as it was last seen in the running.
data Session { chair: TestClient, judges: List<TestJudge>, books: List<ListedBook>, model: Model }

fn Session.new() -> Session {
  it = split_prize(pages: even_pages)
  chair = it.chair
  judges: List<TestJudge> = [copy it.ann, copy it.ben, copy it.cat, copy it.dev]
  var model = Model { judges: Set.of(judges.map(judge => copy judge.id)), books: Map() }
  for i, id in [it.salt, it.tide, it.moss, it.fern] {
    readers = Set.of(judges[i / 2 * 2..][..2].map(judge => copy judge.id))
    pages = chair.send(Server.books.one(id)).book.details.pages
    model.books[id] = ModelBook { needed: 2, pages, readers }
  }

  Session { books: chair.send(Server.books.list()), chair, judges, model }
}

fn Session.take_step(edit self, step: Step) {
  (status, is_accepted) = @act(step)
  is_withdrawn = @model.books[@books[step.book].id].is_withdrawn
    or (step.act is :merge and @model.books[@books[step.judge].id].is_withdrawn)
  expect if is_accepted {
    status == 200
  } else {
    status is 400 | 403 or (status == 404 and is_withdrawn)
  }

  @model.tidy()
  @check_plan()
  @check_exchanges()
  for judge in @judges { @check_pile(judge) }
}

// Returns the reply's status, and whether the model accepts the request.
fn Session.act(edit self, step: Step) -> (Int, Bool) {
  (judge, book) = (copy @judges[step.judge], copy @books[step.book])
  (client, chair, id) = (judge.client, copy @chair, book.id)
  (reply, is_accepted) = match step.act {
    :take_book =>
      (client.post_call(Server.piles.add(id, judge.id)), @model.add(judge.id, judge.id, id))
    :assign => (chair.post_call(Server.piles.add(id, judge.id)), @model.add("chair", judge.id, id))
    :drop_book => (client.post_call(Server.piles.remove(id, judge.id)), @model.remove(judge.id, id))
    :take_off => (chair.post_call(Server.piles.remove(id, judge.id)), @model.remove(judge.id, id))
    :step_back =>
      (client.post_call(Server.step_backs.declare(id, "")), @model.step_back(judge.id, id))
    :undo => (client.post_call(Server.step_backs.undo(id)), @model.undo(judge.id, id))
    :finish | :unfinish => {
      is_finished = step.act is :finish
      (
        client.post_call(Server.piles.set_finished(id, is_finished)),
        @model.set_finished(judge.id, id, is_finished),
      )
    }
    :set_limit => {
      // `book` chooses a limit that's just met, well over or under the load, or else none.
      was = @model.limits.get(judge.id).map(pages => Limit(pages))
      now = [0, 400, -100].get(step.book).map(room => Limit(max(1, @model.load(judge.id) + room)))
      (client.post_call(Server.limits.set(Edit.of(was, now))), @model.set_limit(judge.id, now))
    }
    :accept_draft => return @accept_draft()
    :unseat => (chair.post_call(Server.panel.unseat(judge.id)), @model.set_seated(judge.id, false))
    :seat => (chair.post_call(Server.panel.seat(judge.id)), @model.set_seated(judge.id, true))
    :set_needed => {
      readers_needed = ReaderCount.of(step.judge + 1) else panic("from 1 to 4")
      change = Edit.of(book.details, Details { ..book.details, readers_needed })
      (chair.post_call(Server.entries.update(id, change)), @model.set_needed(id, readers_needed))
    }
    :set_title | :set_author | :set_pages => {
      details = altered(book.details, step.act)
      change = Edit.of(book.details, details)
      (chair.post_call(Server.entries.update(id, change)), @model.alter(id, details.pages))
    }
    :withdraw =>
      (chair.post_call(Server.entries.withdraw(Seen.of(book))), @model.set_withdrawn(id, true))
    :merge => {
      kept = copy @books[step.judge]
      seen = Seen.of(Pair { duplicate: as_entry(book), kept: as_entry(kept) })
      (chair.post_call(Server.merges.merge(seen)), @model.merge(id, kept.id))
    }
    :enter_again =>
      (chair.post_call(Server.entries.add(book.details)), @model.set_withdrawn(id, false))
    :paste_again => {
      Details { title, author, pages, readers_needed } = book.details
      (
        chair.post_call(Server.entries.add_list("{title}\t{author}\t{pages}", readers_needed)),
        @model.set_withdrawn(id, false),
      )
    }
    :enter_as_different =>
      (chair.post_call(Server.entries.add_different(book.details)), @model.enter_as_different(id))
    :settle => {
      loads = chair.send(Server.overview.show()).judges
      (chair.post_call(Server.settling.settle(Seen.of(loads))), @model.set_settled(true))
    }
    :reopen => (chair.post_call(Server.settling.reopen()), @model.set_settled(false))
    :restart => {
      kill()
      start([])
      return (200, true)
    }
    else => return @act_on_exchange(step)
  }

  (reply.status(), is_accepted)
}

fn as_entry(book: ListedBook) -> Entry {
  Entry {
    id: book.id,
    details: book.details,
    reader_ids: Set.of(book.readers.map(it => copy it.id)),
  }
}

// Ties are the server's to settle, so the model follows its draft, and checks each place in it.
fn Session.accept_draft(edit self) -> (Int, Bool) {
  draft = @chair.send(Server.drafts.show())
  for pile in draft.shown.piles {
    expect pile.pages_now == @model.load(pile.after.id)
    for book in pile.new_books {
      expect @model.may_be_given(pile.after.id, book.id)
      expect @model.add("chair", pile.after.id, book.id)
    }

    expect pile.after.pages == @model.load(pile.after.id)
  }

  expect draft.shown.circle_count == @model.circle_count()
  expect @model.books.all((id, _) => not @model.judges.any(judge => @model.may_be_given(judge, id)))
  expect draft.shown.short_books.map(it => copy it.id)
    == @model.books.filter((_, it) => not it.is_withdrawn and it.readers.size < it.needed).keys()

  reply = @chair.post_call(Server.drafts.accept(Seen.of(draft.fingerprint)))
  (reply.status(), draft.shown.piles.any(pile => not pile.new_books.is_empty()))
}

fn altered(take details: Details, act: Act) -> Details {
  match act {
    :set_title => details.title = Title.of("{details.title} 2") else panic("a short title")
    :set_author => details.author = Author.of("{details.author} 2") else panic("a short name")
    else => details.pages = Pages.of(details.pages + 1) else panic("a short book")
  }

  details
}

fn Session.act_on_exchange(edit self, step: Step) -> (Int, Bool) {
  found = @chair.send(Server.exchanges.list())
  shown = found.offered + found.declined + found.suggested
  exchange = shown.get(step.book)?.exchange
    else Exchange.free_place(@books[step.book].id, @judges[step.judge].id)
  passes = passes_of(exchange)

  // The exchange's own judges come first, since the others are only refused.
  judge = copy @judges.sorted_by(it => not model.parties(passes).has(it.id))[step.judge]
  (client, chair) = (judge.client, copy @chair)
  (reply, is_accepted) = match step.act {
    :agree => (
      client.post_call(Server.offers.agree(exchange, as_shown(@books, exchange))),
      @model.agree(judge.id, passes),
    )
    :decline =>
      (client.post_call(Server.offers.decline(exchange)), @model.decline(judge.id, passes))
    :take_back =>
      (client.post_call(Server.offers.take_back(exchange)), @model.take_back(judge.id, passes))
    :chair_takes_back =>
      (chair.post_call(Server.offers.take_back(exchange)), @model.take_back("chair", passes))
    :propose => (chair.post_call(Server.offers.propose(exchange)), @model.propose(passes))
    :make_now => (chair.post_call(Server.offers.make_now(exchange)), @model.make(passes))
    else => {
      (id, _, taker) = passes.key_at(0)
      (chair.post_call(Server.piles.add(id, taker)), @model.add("chair", taker, id))
    }
  }

  (reply.status(), is_accepted)
}

fn passes_of(exchange: Exchange) -> Set<Pass> {
  passes: List<Pass> = match exchange {
    :free_place(id, taker) => [(id, "", taker)]
    :hand_over(id, giver, taker) => [(id, giver, taker)]
    :swap(id, giver, taker, returned_id) => [(id, giver, taker), (returned_id, taker, giver)]
  }

  Set.of(passes)
}

fn Session.check_plan(edit self) {
  (listed, plan) = (@chair.send(Server.books.list()), @chair.send(Server.overview.show()))
  expect listed.size == @model.books.count((_, book) => not book.is_withdrawn)
  for book in listed {
    expected = @model.books[book.id]
    expect Set.of(book.readers.map(reader => copy reader.id)) == expected.readers
    expect book.places_left == expected.needed - book.readers.size

    // These two are the brief's own rules, whatever the model did.
    expect book.places_left >= 0 and book.readers.all(reader => not expected.away.has(reader.id))
    for row in @chair.send(Server.books.one(book.id)).panel {
      expect row.has_declined == @model.has_declined(row.judge.id, book.id)
      expect row.has_room == @model.has_room(row.judge.id, book.id)
    }

    for edit last_seen in @books {
      if last_seen.id == book.id { last_seen = book }
    }
  }

  expect Set.of(plan.judges.map(judge => copy judge.id)) == @model.judges
  expect @model.judges.all(id => plan.limits.get(id) == @model.limits.get(id))
  expect plan.circle_count == @model.circle_count()
  expect plan.is_complete == @model.is_complete() and plan.is_settled == @model.is_settled
  expect plan.is_complete or not plan.is_settled
}

fn Session.check_exchanges(self) {
  found = @chair.send(Server.exchanges.list())
  expect found.offered.size + found.declined.size == @model.offers.size
  for offer in @model.offers {
    section = if offer.decliner is none { found.offered } else { found.declined }
    expect section.any(
      card => passes_of(card.exchange) == offer.passes and agreed(card) == offer.agreed
    )
  }

  for card in found.suggested {
    passes = passes_of(card.exchange)
    expect @model.after(passes) is not none and @model.offers.all(offer => offer.passes != passes)
    expect not @model.gives_declined(passes)
  }

  for card in found.offered + found.suggested + found.declined {
    passes = passes_of(card.exchange)
    without_it = Model { ..@model, offers: @model.offers.filter(offer => offer.passes != passes) }
    expect card.is_blocked == (@model.after(passes) is none or without_it.gives_declined(passes))
    if card.is_blocked {
      expect card.stage is :declined(_, _) and card.choices.all(choice => choice is :take_back)
      expect card.parties.is_empty() and card.moves.all(move => move.partners.is_empty())
    } else {
      expect card.moves.all(move => not @model.books[move.book.id].away.has(move.taker.id))
    }
  }
}

fn agreed(card: Proposal) -> Set<Text> {
  Set.of(card.parties.filter(it => it.has_agreed).map(it => copy it.judge.id))
}

// There are fewer books than a pile's page can offer, so it has to offer every open one.
fn Session.check_pile(self, judge: TestJudge) {
  if not @model.judges.has(judge.id) {
    expect judge.client.post_call(Server.judges.pile(judge.id)).status() == 403
    return
  }

  (pile, ids) = (judge.client.send(Server.judges.pile(judge.id)), Set.of(@model.books.keys()))
  expect Set.of(pile.could_take.map(it => copy it.book.id))
    == ids.filter(id => @model.is_open(judge.id, id))
  expect Set.of(pile.stepped_back.map(it => copy it.id))
    == ids.filter(id => @model.may_judge(judge.id, id) and @model.books[id].away.has(judge.id))
  expect Set.of(pile.books.filter(it => it.is_finished).map(it => copy it.book.id))
    == ids.filter(id => @model.books[id].finished.has(judge.id))
  expect pile.pages == @books
    .filter(it => @model.books[it.id].readers.has(judge.id))
    .sum(it => Int(it.details.pages))
}
