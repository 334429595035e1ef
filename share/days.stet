import time { Date }

// An address or a discount can name any date, so this stops at the ends of the calendar and doesn't
// fail there.
pub fn shifted(day: Date, days: Int) -> Date {
  Date.from_day_number((day.day_number() + days).clamp(-719_528, 2_932_896))
}
