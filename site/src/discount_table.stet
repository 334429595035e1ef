// A list of discounts, with those that need attention first.
import fields
import time { Date }
import extra/data_table { DataTable, FilterOption }
import ../../share/catalog { Book }
import ../../share/discount { Discount, Stage }
import ../../share/money { Price }
import ../../src/planner { Overview }
import ./stage_badge { stage_label, StageBadge }
import ./wording { days_of, sale_price, store_names }

data DiscountRow {
  id: Text,
  title: Text,
  author: Text,
  price: Price,
  stores: Text,
  first_day: Date,
  days: Text,
  stage: Stage,
}

DiscountRow is fields.Fields

fn rows_of(books: [Book], overview: Overview) -> List<DiscountRow> {
  books.flat_map(book => {
    overview.discounts.filter(it => it.book_id == book.id).map(it => row_of(it, book, overview))
  })
}

fn row_of(discount: Discount, book: Book, overview: Overview) -> DiscountRow {
  DiscountRow {
    id: discount.id,
    title: book.details.title,
    author: book.author,
    price: discount.terms.price,
    stores: store_names(overview.stores, discount.terms.stores),
    first_day: discount.terms.first_day,
    days: days_of(discount, overview.today),
    stage: discount.stage(overview.today),
  }
}

const usual_order = "stage,first_day"

// Every discount that this person may see, to search and filter.
pub view AllDiscounts(overview: Overview) {
  live stages =
    Stage.all.map(stage => FilterOption { value: stage.name, label: stage_label(stage) })
  live columns = [
    data_table.column("title", "Book", cell_class: "wrap"),
    data_table.column(
      "author",
      "Author",
      filter: overview.is_manager,
      hidden: not overview.is_manager,
    ),
    data_table.column("first_day", "Days"),
    data_table.column("price", "Price"),
    data_table.column("stores", "Stores", cell_class: "wrap"),
    data_table.column("stage", "Status", options: @stages, cell_class: "card-top"),
  ]
  live table = data_table.table(
    rows_of(overview.books, overview),
    row => copy row.id,
    @columns,
    default_sort: usual_order,
  )

  <DataTable table={@table} label="Discounts" empty="No discounts have been proposed yet.">
    view cell(row, field) { <Cell row={row} field={field} link="title"/> }
  </DataTable>
}

pub view BookDiscounts(book: Book, overview: Overview) {
  live columns = [
    data_table.column("first_day", "Days"),
    data_table.column("price", "Price"),
    data_table.column("stores", "Stores", cell_class: "wrap"),
    data_table.column("stage", "Status", cell_class: "card-top"),
  ]
  live table = data_table.table(
    rows_of([book], overview),
    row => copy row.id,
    @columns,
    default_sort: usual_order,
  )

  <data_table.Table
    table={@table}
    label="This book's discounts"
    empty="This book has no discounts yet."
    class="discounts"
  >
    view cell(row, field) { <Cell row={row} field={field} link="first_day"/> }
  </data_table.Table>
  if @table.page_count > 1 { <data_table.Footer table={@table}/> }
}

// `link` is the field whose cell opens the discount.
view Cell(row: DiscountRow, field: Str, link: Str) {
  live text: Text = match field {
    "title" => row.title
    "author" => row.author
    "first_day" => row.days
    "price" => sale_price(row.price)
    else => row.stores
  }

  if field == "stage" {
    <StageBadge stage={row.stage}/>
  } else if field == link {
    <a class="row-link" href="/discounts/{row.id}">{@text}</a>
  } else {
    "{@text}"
  }
}
