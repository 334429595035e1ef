// Who did what to a discount, and what each edit changed.
import widgets/relative_time { RelativeTime }
import ../../share/discount { Terms }
import ../../src/planner { Overview }
import ../../src/reviews { HistoryEntry }
import ../../src/saved_discount { EventKind }
import ./wording { day_range, sale_price, store_names }

table deed(kind: EventKind) -> Str {
  :proposed     => "proposed it"
  :edited       => "edited it"
  :withdrew     => "withdrew it"
  :ended_early  => "ended it early"
  :approved     => "approved it"
  :declined     => "declined it"
  :book_changed => "changed the book, so it needs approval again"
}

// Lists the entries that came after revision `since`, newest first.
pub view History(entries: [HistoryEntry], since: Int = 0, overview: Overview) {
  <ol class="history">
    for at in reverse since..entries.size {
      entry = entries[at]
      <li>
        <p><b>{entry.name}</b>" {deed(entry.kind)}"</p>
        if at > 0 {
          for change in changes(entries[at - 1].terms, entry.terms, overview) {
            <p class="change">{change}</p>
          }
        }
        if not entry.reply.is_blank() { <blockquote>{entry.reply}</blockquote> }
        <small class="muted"><RelativeTime at={entry.at} is_past={true}/></small>
      </li>
    }
  </ol>
}

fn changes(was: Terms, now: Terms, overview: Overview) -> List<Text> {
  var found = List<Text>()
  if now.price != was.price {
    found.push("Price: {sale_price(was.price)} → {sale_price(now.price)}")
  }

  if now.first_day != was.first_day or now.last_day != was.last_day {
    old_days = day_range(was.first_day, was.last_day, overview.today)
    found.push("Days: {old_days} → {day_range(now.first_day, now.last_day, overview.today)}")
  }

  if now.stores != was.stores {
    old_stores = store_names(overview.stores, was.stores)
    found.push("Stores: {old_stores} → {store_names(overview.stores, now.stores)}")
  }

  if now.note != was.note { found.push("The note was changed.") }
  found
}
