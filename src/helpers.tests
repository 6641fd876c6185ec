// What the scenes use to set up a prize.
import calls { Edit, Seen }
import server/scenarios { TestClient }
import ./account { signed_in }
import ./books
import ./books { ListedBook }
import ./details { Details, Edition, Pages, ReaderCount, Title }
import ./entries
import ./exchange { Exchange }
import ./exchanges
import ./judges
import ./limits
import ./offers
import ./offers { Outcome }
import ./overview
import ./people { invited }
import ./piles
import ./plan { Limit }
import ./step_backs

pub data TestJudge { client: TestClient, id: Text }

pub fn new_judge(name: Str) -> TestJudge {
  (client, id) = invited(name)
  TestJudge { client, id }
}

pub fn entry(title: Title, pages: Pages = 100, readers: ReaderCount = 2) -> Details {
  Details { title, author: "A. Writer", pages, readers_needed: readers }
}

// Enters a book, has the judges in `read_by` take it, and returns its id.
pub fn new_book(
  title: Title,
  pages: Pages = 100,
  readers: ReaderCount = 2,
  read_by: [TestJudge] = [],
) -> Text {
  id = signed_in("chair").send(Server.entries.add(entry(title, pages, readers)))
  for judge in read_by { judge.take_book(id) }
  id
}

pub fn TestJudge.take_book(self, book_id: Str) { @client.send(Server.piles.add(book_id, @id)) }
pub fn TestJudge.drop_book(self, book_id: Str) { @client.send(Server.piles.remove(book_id, @id)) }

pub fn TestJudge.step_back(self, book_id: Str) {
  @client.send(Server.step_backs.declare(book_id, "I know the author."))
}

pub fn TestJudge.limit(self) -> Limit? { @client.send(Server.judges.pile(@id)).limit }

pub fn TestJudge.set_limit(self, limit: Limit?) {
  _ = @client.send(Server.limits.set(Edit.of(@limit(), limit)))
}

// The names of a book's readers.
pub fn readers_of(book_id: Str) -> List<Text> {
  everything = signed_in("chair").send(Server.books.list())
  listed = everything.first_where(it => it.id == book_id) else panic("not listed")
  listed.readers.map(reader => copy reader.name)
}

// Ann and Ben read Salt and Tide, and Cat and Dev read Moss and Fern.
pub data Prize {
  chair: TestClient,
  ann: TestJudge,
  ben: TestJudge,
  cat: TestJudge,
  dev: TestJudge,
  salt: Text,
  tide: Text,
  moss: Text,
  fern: Text,
}

pub fn split_prize() -> Prize {
  (ann, ben, cat, dev) = (new_judge("ann"), new_judge("ben"), new_judge("cat"), new_judge("dev"))
  salt = new_book("Salt", pages: 100, read_by: [copy ann, copy ben])
  tide = new_book("Tide", pages: 200, read_by: [copy ann, copy ben])
  moss = new_book("Moss", pages: 300, read_by: [copy cat, copy dev])
  fern = new_book("Fern", pages: 400, read_by: [copy cat, copy dev])
  Prize { chair: signed_in("chair"), ann, ben, cat, dev, salt, tide, moss, fern }
}

pub fn Prize.salt_to_cat(self, giver: TestJudge) -> Exchange {
  :hand_over(@salt, giver.id, @cat.id)
}

// Ann's, Ben's, Cat's and Dev's.
pub fn Prize.loads(self) -> List<Int> {
  @chair.send(Server.overview.show()).judges.sorted_by(it => it.name).map(it => it.pages)
}

pub fn Prize.change(self, book_id: Str, details: Details) {
  saved = @chair.send(Server.books.one(book_id)).book.details
  _ = @chair.send(Server.entries.update(book_id, Edit.of(saved, details)))
}

pub fn Prize.withdraw(self, book_id: Str) {
  @chair.send(Server.entries.withdraw(Seen.of(@chair.send(Server.books.one(book_id)).book)))
}

pub fn TestJudge.agree(self, exchange: Exchange) -> Outcome {
  @client.send(Server.offers.agree(exchange, as_shown(@client.send(Server.books.list()), exchange)))
}

// The books in an exchange, for someone who is agreeing to it.
pub fn as_shown(listed: [ListedBook], exchange: Exchange) -> Seen<List<Edition>> {
  Seen.of(exchange.moves().map(move => {
    shown = listed.first_where(it => it.id == move.book_id) else panic("not listed")
    shown.details.edition()
  }))
}

pub fn TestJudge.decline(self, exchange: Exchange) { @client.send(Server.offers.decline(exchange)) }

pub fn TestJudge.take_back(self, exchange: Exchange) {
  @client.send(Server.offers.take_back(exchange))
}

// The refusals that this judge is shown, and may take back.
pub fn TestJudge.refusals(self) -> List<Exchange> {
  declined = @client.send(Server.exchanges.list()).declined
  declined.filter(it => it.choices == [:take_back]).map(it => copy it.exchange)
}
