// What one copy earns in each store, as a table with a bar for each.
import icons { Icon }
import time { Date }
import extra/data_table
import ../../share/money { dollars, percentage, Price }
import ./earnings { bar_length, Cause, Earnings, top_royalty }

pub view EarningsTable(label: Str, rows: List<Earnings>, today: Date) {
  live columns = [
    data_table.column("store", "Store", cell_class: "wrap"),
    data_table.column("price", "Price"),
    data_table.column("percent", "Rate"),
    data_table.column("royalty", "Per copy"),
    data_table.column("change", "Change"),
    data_table.column("break_even", "Break even", numeric: true, has_data: false),
  ]
  var query = data_table.Query { page_size: 1000 }  // Every store goes on the one page.
  live table =
    data_table.table(rows, row => copy row.store_id, @columns, @query, on.query: @query = value)
  live top = top_royalty(rows)

  <div class="room">
    <data_table.Table
      table={@table}
      label={label}
      empty="No store sells this book yet."
      cards={false}
      class="earnings"
    >
      view cell(row, field) {
        match field {
          "store" => <StoreAndReason row={row} today={today}/>
          "price" => "{dollars(row.price)}"
          "percent" => <Rate row={row}/>
          "royalty" => <RoyaltyBar row={row} top={@top}/>
          "change" => <Change row={row}/>
          else => "{row.break_even()}"
        }
      }
    </data_table.Table>
    if rows.any(row => row.change < 0) {
      <p class="footnote muted">
        "Break even is how many times as many copies have to sell to earn as much as at the regular price."
      </p>
    }
  </div>
}

pub view StoreAndReason(row: Earnings, today: Date) {
  <span class="store-and-reason {row.cause.name}">
    <b>{row.store}</b>" "<small>{row.reason(today)}</small>
  </span>
}

view Rate(row: Earnings) {
  if row.percent < row.usual_percent {
    tip = "A lower band than the usual {percentage(row.usual_percent)}"
    <span class="lower-band warning" data-tip={tip}>
      <Icon name={icons.arrow_down} role="img" aria-label={tip}/>{percentage(row.percent)}
    </span>
  } else {
    "{percentage(row.percent)}"
  }
}

// The paler bar behind is what a copy earns at the regular price.
pub view RoyaltyBar(row: Earnings, top: Price) {
  <span class="royalty {row.cause.name}">
    <span class="track">
      <span class="usual" style.width="{bar_length(row.usual_royalty, top)}%"></span>
      <span class="now" style.width="{bar_length(row.royalty, top)}%"></span>
    </span>
    <b>{dollars(row.royalty)}</b>
  </span>
}

view Change(row: Earnings) {
  if row.change < 0 {
    <span class="danger">{dollars(row.change)}</span>
  } else if row.change > 0 {
    <span class="success">"+{dollars(row.change)}"</span>
  } else {
    "–"
  }
}

pub view Legend() {
  <ul class="legend">
    for cause in Cause.all key cause { <li class={cause.name}>{cause.label}</li> }
  </ul>
}
