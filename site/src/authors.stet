// Whom a manager can filter by. Names change and may be shared, so an author is chosen by her id.
import locale
import ../../share/catalog { Book }

pub data Author { key id: Text, name: Text }

pub fn authors_of(books: [Book]) -> List<Author> {
  names = Map.of(books, book => (copy book.author_id, copy book.author))
  var authors = names.map((id, name) => Author { id, name })
  locale.sort_by(edit authors, author => copy author.name)
  authors
}
