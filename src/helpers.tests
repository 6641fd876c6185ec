// What the scenes share. A scene only spells a call out if it races it, or sends an old screen's.
import calls { Edit, Seen }
import server/scenarios { TestClient }
import ./account { signed_in }
import ./books
import ./books { ListedBook }
import ./details { Author, Details, Edition, Pages, ReaderCount, Title }
import ./entries
import ./exchange { Exchange }
import ./exchanges
import ./history
import ./judges
import ./limits
import ./offers
import ./offers { Outcome }
import ./overview
import ./people { invited }
import ./piles
import ./plan { Limit }
import ./settling
import ./state { Reason }
import ./step_backs

// ## What a judge does

pub data TestJudge { client: TestClient, id: Text }

pub fn new_judge(name: Str) -> TestJudge {
  (client, id) = invited(name)
  TestJudge { client, id }
}

pub fn TestJudge.take_book(self, book_id: Str) { @client.send(Server.piles.add(book_id, @id)) }
pub fn TestJudge.drop_book(self, book_id: Str) { @client.send(Server.piles.remove(book_id, @id)) }

pub fn TestJudge.set_finished(self, book_id: Str, is_finished: Bool) {
  @client.send(Server.piles.set_finished(book_id, is_finished))
}

pub fn TestJudge.step_back(self, book_id: Str, reason: Reason = "I know the author.") {
  @client.send(Server.step_backs.declare(book_id, reason))
}

pub fn TestJudge.undo_step_back(self, book_id: Str) {
  @client.send(Server.step_backs.undo(book_id))
}

pub fn TestJudge.limit(self) -> Limit? { @client.send(Server.judges.pile(@id)).limit }

pub fn TestJudge.set_limit(self, limit: Limit?) {
  _ = @client.send(Server.limits.set(Edit.of(@limit(), limit)))
}

pub fn TestJudge.agree(self, exchange: Exchange) -> Outcome {
  @client.send(Server.offers.agree(exchange, as_shown(@client.send(Server.books.list()), exchange)))
}

// The books in an exchange, for someone who is agreeing to it.
pub fn as_shown(listed: [ListedBook], exchange: Exchange) -> Seen<List<Edition>> {
  Seen.of(exchange.moves().map(move => {
    shown = listed.first_where(it => it.id == move.book_id) else panic("not listed")
    shown.details.edition()
  }))
}

pub fn TestJudge.decline(self, exchange: Exchange) { @client.send(Server.offers.decline(exchange)) }

pub fn TestJudge.take_back(self, exchange: Exchange) {
  @client.send(Server.offers.take_back(exchange))
}

// The refusals that this judge is shown, and may take back.
pub fn TestJudge.refusals(self) -> List<Exchange> {
  declined = @client.send(Server.exchanges.list()).declined
  declined.filter(it => it.choices == [:take_back]).map(it => copy it.exchange)
}

// ## What the chair does and sees
//
// Each of these signs the chair in afresh. An account has at most 20 sessions, so a client that a
// scene holds on to can be signed out by a long run of them.

pub fn entry(
  title: Title,
  pages: Pages = 100,
  readers: ReaderCount = 2,
  author: Author = "Iris Vane",
) -> Details {
  Details { title, author, pages, readers_needed: readers }
}

// Enters a book, has the judges in `read_by` take it, and returns its id.
pub fn new_book(
  title: Title,
  pages: Pages = 100,
  readers: ReaderCount = 2,
  read_by: [TestJudge] = [],
) -> Text {
  id = signed_in("chair").send(Server.entries.add(entry(title, pages, readers)))
  for judge in read_by { judge.take_book(id) }
  id
}

// Whatever isn't given stays as it was.
pub fn edit_book(
  id: Str,
  title: Title? = none,
  author: Author? = none,
  pages: Pages? = none,
  readers: ReaderCount? = none,
) {
  chair = signed_in("chair")
  saved = chair.send(Server.books.one(id)).book.details
  edited = Details {
    title: title else saved.title,
    author: author else saved.author,
    pages: pages else saved.pages,
    readers_needed: readers else saved.readers_needed,
  }

  _ = chair.send(Server.entries.update(id, Edit.of(saved, edited)))
}

pub fn withdraw_book(id: Str) {
  chair = signed_in("chair")
  chair.send(Server.entries.withdraw(Seen.of(chair.send(Server.books.one(id)).book)))
}

pub fn settle_plan() {
  chair = signed_in("chair")
  chair.send(Server.settling.settle(Seen.of(chair.send(Server.overview.show()).judges)))
}

// The names of a book's readers.
pub fn readers_of(book_id: Str) -> List<Text> {
  everything = signed_in("chair").send(Server.books.list())
  listed = everything.first_where(it => it.id == book_id) else panic("not listed")
  listed.readers.map(reader => copy reader.name)
}

// The history's entries, newest first.
pub fn events() -> List<Text> {
  signed_in("chair").send(Server.history.list(none)).events.map(it => copy it.text)
}

// ## A prize in two circles

// Ann and Ben read Salt and Tide, and Cat and Dev read Moss and Fern.
pub data Prize {
  chair: TestClient,
  ann: TestJudge,
  ben: TestJudge,
  cat: TestJudge,
  dev: TestJudge,
  salt: Text,
  tide: Text,
  moss: Text,
  fern: Text,
}

// With these, every judge has 700 pages, so the best exchanges are swaps.
pub const even_pages: List<Pages> = [500, 200, 480, 220]

// `pages` has Salt's, Tide's, Moss's and Fern's.
pub fn split_prize(pages: [Pages] = [100, 200, 300, 400]) -> Prize {
  (ann, ben, cat, dev) = (new_judge("ann"), new_judge("ben"), new_judge("cat"), new_judge("dev"))
  salt = new_book("Salt", pages: pages[0], read_by: [copy ann, copy ben])
  tide = new_book("Tide", pages: pages[1], read_by: [copy ann, copy ben])
  moss = new_book("Moss", pages: pages[2], read_by: [copy cat, copy dev])
  fern = new_book("Fern", pages: pages[3], read_by: [copy cat, copy dev])
  Prize { chair: signed_in("chair"), ann, ben, cat, dev, salt, tide, moss, fern }
}

pub fn Prize.salt_to_cat(self, giver: TestJudge) -> Exchange {
  :hand_over(@salt, giver.id, @cat.id)
}

pub fn Prize.salt_for_moss(self) -> Exchange { :swap(@salt, @ann.id, @cat.id, @moss) }

// Ann's, Ben's, Cat's and Dev's.
pub fn Prize.loads(self) -> List<Int> {
  @chair.send(Server.overview.show()).judges.sorted_by(it => it.name).map(it => it.pages)
}
