// How dates, stores and discounts are put into words, the same way on every screen.
import locale
import time { Date }
import ../../share/catalog { Store }
import ../../share/discount { Discount }
import ../../share/money { dollars, Price }

pub fn sale_price(price: Price) -> Text {
  if price == 0 { "Free" } else { dollars(price) }
}

// Gives the year only if it isn't this one.
pub fn day_name(day: Date, today: Date) -> Text {
  locale.date(day, if day.year == today.year { :month_and_day } else { :medium })
}

// A year that's given once would be read as that of both days.
pub fn day_range(first_day: Date, last_day: Date, today: Date) -> Text {
  if first_day == last_day { return day_name(first_day, today) }
  if first_day.year != last_day.year { return "{locale.date(first_day)} – {locale.date(last_day)}" }
  "{day_name(first_day, today)} – {day_name(last_day, today)}"
}

pub fn days_of(discount: Discount, today: Date) -> Text {
  day_range(discount.terms.first_day, discount.last_day(), today)
}

pub fn store_names(stores: [Store], ids: [Text]) -> Text {
  locale.list(
    ids.map(id => stores.first_where(store => store.id == id)?.name else "a removed store")
  )
}
