// A slow, plain version of the written rules, for the generated sessions in sessions.tests. It
// calls none of the server's code, so that one slip can't be in both.

pub data ModelBook {
  needed: Int,
  pages: Int,
  readers: Set<Text>,
  finished: Set<Text> = Set(),
  away: Set<Text> = Set(),
  is_withdrawn: Bool = false,
  is_merged_away: Bool = false,
}

// An exchange is a set of these. `giver` is "" for a free place.
pub type Pass = (Text, Text, Text)  // The book, the giver and the taker

pub data ModelOffer {
  passes: Set<Pass>,
  proposer: Text,
  agreed: Set<Text> = Set(),
  decliner: Text? = none,
}

// Each method that takes a request returns whether it's accepted. The chair's id is "chair".
pub data Model {
  judges: Set<Text>,
  books: Map<Text, ModelBook>,
  offers: List<ModelOffer> = [],
  limits: Map<Text, Int> = Map(),
  is_settled: Bool = false,
}

pub fn Model.circle_count(self) -> Int {
  var circles = @judges.map(judge => Set.of([copy judge]))
  for _, book in @books {
    if book.readers.is_empty() { continue }
    var merged = Set<Text>()
    for circle in circles {
      if circle.has_any(book.readers) { merged.add_all(circle) }
    }

    circles.retain(circle => not circle.has_any(book.readers))
    circles.push(merged)
  }

  circles.size
}

pub fn Model.is_complete(self) -> Bool {
  running = @books.filter((_, book) => not book.is_withdrawn)
  running.size > 0
    and running.all((_, book) => book.readers.size == book.needed)
    and @circle_count() == 1
}

pub fn Model.may_judge(self, judge: Str, id: Str) -> Bool {
  @judges.has(judge) and not @books[id].is_withdrawn
}

pub fn Model.is_open(self, judge: Str, id: Str) -> Bool {
  book = @books[id]
  @may_judge(judge, id)
    and not book.away.has(judge)
    and not book.readers.has(judge)
    and book.readers.size < book.needed
}

fn Model.free_place(edit self, judge: Str, id: Str) {
  @books[id].readers.swap_remove(judge)
  @books[id].finished.swap_remove(judge)
}

// This follows every request.
pub fn Model.tidy(edit self) {
  @offers = @offers.filter(offer => match offer.decliner {
    some(judge) =>
      @judges.has(judge) and offer.passes.all(((id, _, _)) => not @books[id].is_withdrawn)
    none => @after(offer.passes) is not none and not @gives_declined(offer.passes)
  })

  @is_settled = @is_settled and @is_complete()
}

// ## Limits

pub fn Model.load(self, judge: Str) -> Int {
  @books.values().filter(book => book.readers.has(judge)).sum(book => book.pages)
}

pub fn Model.set_limit(edit self, judge: Str, limit: Int?) -> Bool {
  if not @judges.has(judge) { return false }
  @limits.swap_remove(judge)
  if limit is some(pages) { @limits[judge] = pages }
  true
}

pub fn Model.has_room(self, judge: Str, id: Str) -> Bool {
  not @limits.has(judge) or @load(judge) + @books[id].pages <= @limits[judge]
}

// ## Piles

pub fn Model.add(edit self, by: Str, judge: Str, id: Str) -> Bool {
  if @may_judge(judge, id) and @books[id].readers.has(judge) { return true }
  if not @is_open(judge, id) or (by != judge and not @may_be_given(judge, id)) { return false }
  @offers.retain(offer => not offer.turns_down(judge, id))
  @books[id].readers.add(judge)
  true
}

pub fn Model.may_be_given(self, judge: Str, id: Str) -> Bool {
  @is_open(judge, id) and not @has_declined(judge, id) and @has_room(judge, id)
}

pub fn Model.remove(edit self, judge: Str, id: Str) -> Bool {
  if not @may_judge(judge, id) or (@is_settled and @books[id].readers.has(judge)) { return false }
  @free_place(judge, id)
  true
}

pub fn Model.set_finished(edit self, judge: Str, id: Str, is_finished: Bool) -> Bool {
  if not @books[id].readers.has(judge) { return false }
  @books[id].finished.swap_remove(judge)
  if is_finished { @books[id].finished.add(judge) }
  true
}

pub fn Model.step_back(edit self, judge: Str, id: Str) -> Bool {
  if not @may_judge(judge, id) { return false }
  @free_place(judge, id)
  @books[id].away.add(judge)
  true
}

pub fn Model.undo(edit self, judge: Str, id: Str) -> Bool {
  if not @may_judge(judge, id) { return false }
  @books[id].away.swap_remove(judge)
  true
}

// ## The chair's work

pub fn Model.set_seated(edit self, judge: Str, is_seated: Bool) -> Bool {
  if is_seated {
    @judges.add(judge)
  } else {
    @judges.swap_remove(judge)
    for id in @books.keys() { @free_place(judge, id) }
  }

  true
}

pub fn Model.set_needed(edit self, id: Str, needed: Int) -> Bool {
  if @books[id].is_withdrawn or needed < @books[id].readers.size { return false }
  @books[id].needed = needed
  true
}

// The chair changes a book's title, author or pages.
pub fn Model.alter(edit self, id: Str, pages: Int) -> Bool {
  if @books[id].is_withdrawn { return false }
  @books[id].pages = pages
  for edit offer in @offers {
    if offer.passes.any(pass => pass.0 == id) { offer.agreed = Set() }
  }

  true
}

pub fn Model.set_withdrawn(edit self, id: Str, is_withdrawn: Bool) -> Bool {
  if @books[id].is_withdrawn == is_withdrawn or @books[id].is_merged_away { return false }
  @books[id] = ModelBook { ..@books[id], readers: Set(), finished: Set(), is_withdrawn }
  true
}

pub fn Model.merge(edit self, duplicate_id: Str, kept_id: Str) -> Bool {
  (duplicate, kept) = (copy @books[duplicate_id], copy @books[kept_id])
  if duplicate_id == kept_id or duplicate.is_withdrawn or kept.is_withdrawn { return false }
  if duplicate.away.any(judge => not kept.away.has(judge)) { return false }

  // It's as if the chair withdrew the duplicate, and then assigned each of its readers by hand.
  var after = copy self
  _ = after.set_withdrawn(duplicate_id, true)
  for judge in duplicate.readers {
    if not kept.readers.has(judge) {
      if not after.is_open(judge, kept_id) or @has_declined(judge, kept_id) { return false }
      if kept.pages > duplicate.pages and not after.has_room(judge, kept_id) { return false }
      after.books[kept_id].readers.add(judge)
    }

    if duplicate.finished.has(judge) { after.books[kept_id].finished.add(judge) }
  }

  @books = after.books
  @books[duplicate_id].is_merged_away = true
  for judge in copy @judges {
    if @books[kept_id].readers.has(judge) or @has_declined(judge, kept_id) { continue }
    if @has_declined(judge, duplicate_id) {
      passes: List<Pass> = [(kept_id, "", judge)]
      _ = @save(ModelOffer { passes: Set.of(passes), proposer: judge, decliner: judge })
    }
  }

  true
}

pub fn Model.enter_as_different(edit self, id: Str) -> Bool {
  @books[id].is_merged_away = false
  @set_withdrawn(id, false)
}

pub fn Model.set_settled(edit self, is_settled: Bool) -> Bool {
  if is_settled and not @is_complete() { return false }
  @is_settled = is_settled
  true
}

// ## Exchanges

// Returns none if the exchange can't be made, breaks a limit, or leaves no fewer circles.
pub fn Model.after(self, passes: Set<Pass>) -> Model? {
  var after = copy self
  for (id, giver, taker) in passes {
    if giver != "" {
      if not @books[id].readers.has(giver) or @books[id].finished.has(giver) { return none }
      after.free_place(giver, id)
    }

    if not after.is_open(taker, id) { return none }
    after.books[id].readers.add(taker)
  }

  for judge, limit in @limits {
    if after.load(judge) > @load(judge) and after.load(judge) > limit { return none }
  }

  if after.circle_count() < @circle_count() { after } else { none }
}

// Whether this judge said no to getting this book, with nothing to give in return.
fn ModelOffer.turns_down(self, judge: Str, id: Str) -> Bool {
  @decliner == judge and @passes.size == 1 and @passes.all(pass => pass.0 == id and pass.2 == judge)
}

pub fn Model.has_declined(self, judge: Str, id: Str) -> Bool {
  @offers.any(offer => offer.turns_down(judge, id))
}

pub fn Model.gives_declined(self, passes: Set<Pass>) -> Bool {
  passes.any(((id, _, taker)) => @has_declined(taker, id))
}

// The saved offer, or else a new one from `by`.
fn Model.offer(self, passes: Set<Pass>, by: Str) -> ModelOffer {
  if @offers.first_where(offer => offer.passes == passes) is some(saved) { return saved }
  ModelOffer { passes, proposer: by }
}

fn Model.may_answer(self, passes: Set<Pass>) -> Bool {
  @after(passes) is not none and @offer(passes, "").decliner is none and not @gives_declined(passes)
}

fn Model.save(edit self, offer: ModelOffer) -> Bool {
  @offers.retain(other => other.passes != offer.passes)
  @offers.push(offer)
  true
}

pub fn parties(passes: Set<Pass>) -> Set<Text> {
  Set.of(
    passes.keys()
      .flat_map(((_, giver, taker)) => [copy giver, copy taker])
      .filter(judge => judge != "")
  )
}

pub fn Model.propose(edit self, passes: Set<Pass>) -> Bool {
  @may_answer(passes) and @save(@offer(passes, "chair"))
}

pub fn Model.make(edit self, passes: Set<Pass>) -> Bool {
  if not @may_answer(passes) { return false }
  @books = @after(passes)?.books else panic("it can be made")
  true
}

pub fn Model.agree(edit self, judge: Str, passes: Set<Pass>) -> Bool {
  if not parties(passes).has(judge) or not @may_answer(passes) { return false }
  var offer = @offer(passes, judge)
  offer.agreed.add(judge)
  if offer.agreed == parties(passes) { @make(passes) } else { @save(offer) }
}

pub fn Model.decline(edit self, judge: Str, passes: Set<Pass>) -> Bool {
  parties(passes).has(judge)
    and @may_answer(passes)
    and @save(ModelOffer { ..@offer(passes, judge), agreed: Set(), decliner: judge })
}

pub fn Model.take_back(edit self, by: Str, passes: Set<Pass>) -> Bool {
  at = @offers.find_where(offer => offer.passes == passes) else return false
  may = if @offers[at].decliner is some(judge) {
    by == judge
  } else {
    by == "chair" or by == @offers[at].proposer
  }

  if may { @offers.remove(at) }
  may
}
