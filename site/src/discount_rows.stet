// The rows, columns and cells that both tables of discounts are made of.
import fields
import time { Date }
import extra/data_table { Column, FilterOption }
import ../../share/catalog { Book }
import ../../share/discount { Discount, Stage }
import ../../share/money { Price }
import ../../src/planner { Overview }
import ./stage_badge { stage_label, StageBadge }
import ./wording { days_of, sale_price, store_names }

// The price and the first day are for sorting. The cells show `price_words` and `days`.
pub data DiscountRow {
  id: Text,
  title: Text,
  author_id: Text,
  author: Text,
  price: Price,
  price_words: Text,
  stores: Text,
  first_day: Date,
  days: Text,
  days_with_hyphen: Text,  // only for the search, since few keyboards have a dash
  stage: Stage,
}

pub DiscountRow is fields.Fields

pub fn rows_of(books: [Book], overview: Overview) -> List<DiscountRow> {
  books.flat_map(book => {
    overview.discounts.filter(it => it.book_id == book.id).map(it => row_of(it, book, overview))
  })
}

fn row_of(discount: Discount, book: Book, overview: Overview) -> DiscountRow {
  days = days_of(discount, overview.today)
  DiscountRow {
    id: discount.id,
    title: book.details.title,
    author_id: book.author_id,
    author: book.author,
    price: discount.terms.price,
    price_words: sale_price(discount.terms.price),
    stores: store_names(overview.stores, discount.terms.stores),
    first_day: discount.terms.first_day,
    days,
    days_with_hyphen: days.replace(" – ", "-"),
    stage: discount.stage(overview.today),
  }
}

// Those that need attention come first.
pub const usual_order = "stage,first_day"

// The fields of a row that have a column, each by its name there.
pub type Field = title | author | first_day | price | stores | stage

pub fn column(field: Field) -> Column {
  match field {
    :title => data_table.column(field.name, "Book", cell_class: "wrap")
    :author => data_table.column(field.name, "Author")
    :first_day => data_table.column(field.name, "Days", also_shows: ["days", "days_with_hyphen"])
    :price => data_table.column(field.name, "Price", also_shows: ["price_words"])
    :stores => data_table.column(field.name, "Stores", cell_class: "wrap")
    :stage => {
      options =
        Stage.all.map(stage => FilterOption { value: stage.name, label: stage_label(stage) })
      data_table.column(field.name, "Status", options: options, cell_class: "card-top")
    }
  }
}

// `link` is the field whose cell opens the discount.
pub view Cell(row: DiscountRow, field_name: Str, link: Field) {
  field = Field.from_name(field_name) else panic("there's no column for {field_name}")

  if field is :stage {
    <StageBadge stage={row.stage}/>
  } else if field == link {
    <a class="row-link" href="/discounts/{row.id}">{words_in(row, field)}</a>
  } else {
    "{words_in(row, field)}"
  }
}

table words_in(row: DiscountRow, field: Field) -> Str {
  _ | :title     => row.title
  _ | :author    => row.author
  _ | :first_day => row.days
  _ | :price     => row.price_words
  _ | :stores    => row.stores
  _ | :stage     => stage_label(row.stage)
}
