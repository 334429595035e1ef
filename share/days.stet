import time { Date }

// An address or a discount can name any date, so this stops at the ends of the calendar and doesn't
// fail there.
pub fn shifted(day: Date, days: Int) -> Date {
  claim if days >= 0 {
    every other: Date { (other <= result) == (time.days_between(day, other) <= days) }
  }

  Date.from_day_number((day.day_number() + days).clamp(-719_528, 2_932_896))
}
