// The list on the Discounts screen: every discount that this person may see, to search and filter.
import extra/data_table { Column, Query }
import ../../src/planner { Overview }
import ./approve_button { ApproveButton }
import ./author_filter { AuthorFilter, by_authors }
import ./discount_rows { Cell, column, DiscountRow, rows_of, usual_order }
import ./ticks { HeadingBox, RowBox, tick_list }

pub view AllDiscounts(overview: Overview) {
  var query = Query {}
  live rows = rows_of(overview.books, overview)
  live ticks = tick_list(overview)
  live columns = columns_for(overview.is_manager)
  live chosen_authors = @query.filter_values(author_filter.field)
  live table = data_table.table(
    by_authors(@rows, @chosen_authors),
    row => copy row.id,
    @columns,
    @query,
    default_sort: usual_order,
    own_filters: [author_filter.field],
    on.query: @query = value,
  )

  // These are the parts of a DataTable, which has no way to put a box in the heading.
  <div class="table-layout">
    <data_table.Toolbar table={@table}>
      view filters() {
        if overview.is_manager {
          <AuthorFilter rows={@rows} columns={@columns} overview={overview} query={edit @query}/>
        }
      }
    </data_table.Toolbar>
    <TableWithTicks table={@table} ticks={@ticks}/>
    <data_table.Footer table={@table}/>
  </div>
  <ApproveButton ticks={@ticks}/>
}

const tick_column = data_table.actions_column("Ticked")

fn is_tick_column(field: Str) -> Bool { field == tick_column.field }

fn columns_for(is_manager: Bool) -> List<Column> {
  var columns: List<Column> = [
    column(:title),
    Column { ..column(:author), hidden: not is_manager },
    column(:first_day),
    column(:price),
    column(:stores),
    column(:stage),
  ]

  if is_manager { columns.push(tick_column) }
  columns
}

view TableWithTicks(table: data_table.table<DiscountRow>, ticks: tick_list) {
  <data_table.Table
    table={table}
    label="Discounts"
    empty="No discounts have been proposed yet."
    class="discounts"
  >
    view header(index, heading) {
      if is_tick_column(heading.field) {
        <th scope="col" class="table-select">
          <HeadingBox ticks={ticks} ids={table.page.map(row => copy row.id)}/>
        </th>
      } else {
        <data_table.Header table={table} index={index} column={heading}/>
      }
    }
    view cell(row, field) {
      if is_tick_column(field) {
        <RowBox ticks={ticks} id={row.id} name="{row.title}, {row.days}"/>
      } else {
        <Cell row={row} field_name={field} link={:title}/>
      }
    }
  </data_table.Table>
}
