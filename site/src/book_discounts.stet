// The table of one book's discounts, on the book's screen.
import extra/data_table
import ../../share/catalog { Book }
import ../../src/planner { Overview }
import ./discount_rows { Cell, column, rows_of, usual_order }

pub view BookDiscounts(book: Book, overview: Overview) {
  live columns = [column(:first_day), column(:price), column(:stores), column(:stage)]
  live table = data_table.table(
    rows_of([book], overview),
    row => copy row.id,
    @columns,
    default_sort: usual_order,
  )

  <data_table.Table
    table={@table}
    label="This book's discounts"
    empty="This book has no discounts yet."
    class="discounts"
  >
    view cell(row, field) { <Cell row={row} field_name={field} link={:first_day}/> }
  </data_table.Table>
  if @table.page_count > 1 { <data_table.Footer table={@table}/> }
}
