// A list of discounts, with those that need attention first.
import fields
import time { Date }
import extra/data_table { FilterOption, Query }
import ../../share/catalog { Book }
import ../../share/discount { Discount, Stage }
import ../../share/money { Price }
import ../../src/planner { Overview }
import ./approve_button { ApproveButton }
import ./authors { authors_of }
import ./stage_badge { stage_label, StageBadge }
import ./ticks { HeadingBox, RowBox, tick_list }
import ./wording { days_of, sale_price, store_names }

// The price and the first day are for sorting. The cells show `price_words` and `days`.
data DiscountRow {
  id: Text,
  title: Text,
  author_id: Text,
  author: Text,
  price: Price,
  price_words: Text,
  stores: Text,
  first_day: Date,
  days: Text,
  days_with_hyphen: Text,  // only for the search, since few keyboards have a dash
  stage: Stage,
}

DiscountRow is fields.Fields

fn rows_of(books: [Book], overview: Overview) -> List<DiscountRow> {
  books.flat_map(book => {
    overview.discounts.filter(it => it.book_id == book.id).map(it => row_of(it, book, overview))
  })
}

fn row_of(discount: Discount, book: Book, overview: Overview) -> DiscountRow {
  days = days_of(discount, overview.today)
  DiscountRow {
    id: discount.id,
    title: book.details.title,
    author_id: book.author_id,
    author: book.author,
    price: discount.terms.price,
    price_words: sale_price(discount.terms.price),
    stores: store_names(overview.stores, discount.terms.stores),
    first_day: discount.terms.first_day,
    days,
    days_with_hyphen: days.replace(" – ", "-"),
    stage: discount.stage(overview.today),
  }
}

const usual_order = "stage,first_day"

// Every discount that this person may see, to search and filter.
pub view AllDiscounts(overview: Overview) {
  var query = Query {}
  live rows = rows_of(overview.books, overview)
  live ticks = tick_list(overview)
  live chosen_authors = @query.filter_values("author_id")
  live stages =
    Stage.all.map(stage => FilterOption { value: stage.name, label: stage_label(stage) })
  live box_column: List<data_table.Column> = if overview.is_manager {
    [data_table.actions_column("Ticked")]
  } else {
    []
  }

  live columns = [
    data_table.column("title", "Book", cell_class: "wrap"),
    data_table.column("author", "Author", hidden: not overview.is_manager),
    data_table.column("first_day", "Days", also_shows: ["days", "days_with_hyphen"]),
    data_table.column("price", "Price", also_shows: ["price_words"]),
    data_table.column("stores", "Stores", cell_class: "wrap"),
    data_table.column("stage", "Status", options: @stages, cell_class: "card-top"),
  ] + @box_column
  live table = data_table.table(
    @rows.filter(row => @chosen_authors.is_empty() or @chosen_authors.has(row.author_id)),
    row => copy row.id,
    @columns,
    @query,
    default_sort: usual_order,
    own_filters: ["author_id"],
    on.query: @query = value,
  )

  // A column sorts and filters by the same field, and authors sort by name but are chosen by id. So
  // their filter belongs to a table that isn't drawn, which has a column of ids.
  live with_ids = data_table.table(
    @rows,
    row => copy row.id,
    @columns + [
      data_table.column(
        "author_id",
        "Author",
        options: author_options(overview),
        searchable: false,
      ),
    ],
    @query,
    on.query: @query = value,
  )

  // These are the parts of a DataTable, which has no way to put a box in the heading.
  <div class="table-layout">
    <data_table.Toolbar table={@table}>
      view filters() {
        if overview.is_manager { <data_table.Filter table={@with_ids} field="author_id"/> }
      }
    </data_table.Toolbar>
    <data_table.Table
      table={@table}
      label="Discounts"
      empty="No discounts have been proposed yet."
      class="ticks"
    >
      view header(index, column) {
        if column.is_actions {
          <th scope="col" class="table-select">
            <HeadingBox ticks={@ticks} ids={@table.page.map(row => copy row.id)}/>
          </th>
        } else {
          <data_table.Header table={@table} index={index} column={column}/>
        }
      }
      view cell(row, field) {
        if field == "actions" {
          <RowBox ticks={@ticks} id={row.id} name="{row.title}, {row.days}"/>
        } else {
          <Cell row={row} field={field} link="title"/>
        }
      }
    </data_table.Table>
    <data_table.Footer table={@table}/>
  </div>
  <ApproveButton ticks={@ticks}/>
}

// The authors who have a discount.
fn author_options(overview: Overview) -> List<FilterOption> {
  discounted = Set.of(overview.discounts.map(discount => copy discount.book_id))
  authors_of(overview.books.filter(book => discounted.has(book.id)))
    .map(author => FilterOption { value: author.id, label: author.name })
}

pub view BookDiscounts(book: Book, overview: Overview) {
  live columns = [
    data_table.column("first_day", "Days"),
    data_table.column("price", "Price"),
    data_table.column("stores", "Stores", cell_class: "wrap"),
    data_table.column("stage", "Status", cell_class: "card-top"),
  ]
  live table = data_table.table(
    rows_of([book], overview),
    row => copy row.id,
    @columns,
    default_sort: usual_order,
  )

  <data_table.Table
    table={@table}
    label="This book's discounts"
    empty="This book has no discounts yet."
    class="discounts"
  >
    view cell(row, field) { <Cell row={row} field={field} link="first_day"/> }
  </data_table.Table>
  if @table.page_count > 1 { <data_table.Footer table={@table}/> }
}

// `link` is the field whose cell opens the discount.
view Cell(row: DiscountRow, field: Str, link: Str) {
  live text: Text = match field {
    "title" => row.title
    "author" => row.author
    "first_day" => row.days
    "price" => row.price_words
    else => row.stores
  }

  if field == "stage" {
    <StageBadge stage={row.stage}/>
  } else if field == link {
    <a class="row-link" href="/discounts/{row.id}">{@text}</a>
  } else {
    "{@text}"
  }
}
