// The Author filter on a manager's list. A column sorts and filters by the same field, and authors
// sort by name but are chosen by id, so this can't be the Author column's own filter.
import extra/data_table { Column, FilterOption, Query }
import ../../src/planner { Overview }
import ./authors { authors_of }
import ./discount_rows { DiscountRow }

// The filter's name in a query, and the field that it goes by.
pub const field = "author_id"

// `ids` are those that are chosen in the filter.
pub fn by_authors(rows: [DiscountRow], ids: [Text]) -> List<DiscountRow> {
  rows.filter(row => ids.is_empty() or ids.has(row.author_id))
}

// `rows` are every author's, and `columns` are the list's.
pub view AuthorFilter(
  rows: List<DiscountRow>,
  columns: [Column],
  overview: Overview,
  edit query: Query,
) {
  live id_column =
    data_table.column(field, "Author", options: options_in(overview), searchable: false)

  // This table isn't drawn. It counts each author's rows under the search and the other filters.
  live counts = data_table.table(
    rows,
    row => copy row.id,
    columns + [@id_column],
    @query,
    on.query: @query = value,
  )

  <data_table.Filter table={@counts} field={field}/>
}

// The authors who have a discount.
fn options_in(overview: Overview) -> List<FilterOption> {
  discounted = Set.of(overview.discounts.map(discount => copy discount.book_id))
  authors_of(overview.books.filter(book => discounted.has(book.id)))
    .map(author => FilterOption { value: author.id, label: author.name })
}
