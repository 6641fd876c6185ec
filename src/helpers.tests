// What the scenes use to set up a prize.
import server/scenarios { TestClient }
import ./account { signed_in }
import ./book { Details, Pages, ReaderCount, Title }
import ./books
import ./entries
import ./people { invited }
import ./piles
import ./step_backs

pub data TestJudge { client: TestClient, id: Text }

pub fn new_judge(name: Str) -> TestJudge {
  (client, id) = invited(name)
  TestJudge { client, id }
}

pub fn entry(title: Title, pages: Pages = 100, readers: ReaderCount = 2) -> Details {
  Details { title, author: "A. Writer", pages, readers_needed: readers }
}

// Enters a book, has the judges in `read_by` take it, and returns its id.
pub fn new_book(
  title: Title,
  pages: Pages = 100,
  readers: ReaderCount = 2,
  read_by: [TestJudge] = [],
) -> Text {
  id = signed_in("chair").send(Server.entries.add(entry(title, pages, readers)))
  for judge in read_by { judge.take_book(id) }
  id
}

pub fn TestJudge.take_book(self, book_id: Str) { @client.send(Server.piles.add(book_id, @id)) }
pub fn TestJudge.drop_book(self, book_id: Str) { @client.send(Server.piles.remove(book_id, @id)) }

pub fn TestJudge.step_back(self, book_id: Str) {
  @client.send(Server.step_backs.declare(book_id, "I know the author."))
}

// The names of a book's readers.
pub fn readers_of(book_id: Str) -> List<Text> {
  everything = signed_in("chair").send(Server.books.list())
  listed = everything.first_where(it => it.id == book_id) else panic("not listed")
  listed.readers.map(reader => copy reader.name)
}
