import ../../share/catalog { Book }

// Stands in for a book's cover art. `shelf` has all the books that this person sees.
pub view Cover(book: Book, shelf: [Book]) {
  <div class="cover" style.background-color="hsl({hue_of(book, shelf)} 45% 34%)" aria-hidden="true">
    <span>{book.details.title}</span>
  </div>
}

// Rose, teal, plum, rust, navy, forest and ochre.
const hues = [338, 190, 282, 14, 222, 156, 36]

// Books take the colors in turn, so that an author's first seven all differ.
pub fn hue_of(book: Book, shelf: [Book]) -> Int {
  hues[(shelf.find_where(other => other.id == book.id) else 0) % hues.size]
}
