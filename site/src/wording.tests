import messages
import ../../share/days { shifted }

with Intl = messages.English {}

// Reads "Apr 3" or "Apr 3, 2028", which is in `usual_year` unless it gives its own.
fn read_day(words: Str, usual_year: Int) -> Date? {
  (month_and_day, year) = words.cut_text(", ")
  (month, day) = month_and_day.cut(' ')
  Date.of(
    if year is some(given) { try given.to_int() } else { usual_year },
    1 + (try time.month_names.find_where(name => name.starts_with(month))),
    try (try day).to_int(),
  )
}

// A reader takes a year that's given once to be that of both days, and no year to mean this one.
fn read_range(words: Str, today: Date) -> (Date, Date)? {
  (first, after_dash) = words.cut_text(" – ")
  last = after_dash else first
  first_year = (try read_day(first, today.year)).year
  last_day = try read_day(last, first_year)
  (try read_day(first, last_day.year), last_day)
}

// From two years before today to two years after.
type Offset = Int where -800 <= it <= 800

test "a range of days reads as just those days" (one: Offset, other: Offset) {
  today = Date.of(2027, 3, 1) else panic("that's a date")
  (first_day, last_day) = (shifted(today, min(one, other)), shifted(today, max(one, other)))
  expect read_range(day_range(first_day, last_day, today), today) == some((first_day, last_day))
}
