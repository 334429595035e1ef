import time { Date }
import tzdata

// The stores' day. It's the Pacific one, so that nobody in the contiguous United States is told
// that her own today has passed.
pub fn today(now: Moment) -> Date {
  tzdata.load("America/Los_Angeles")?.to_local(now).date else panic("that zone is built in")
}

fn day_at(moment: Str) -> Text { "{today(time.parse(moment) else panic("that's a moment"))}" }

expect day_at("2027-03-02T07:59:59Z") == "2027-03-01"
expect day_at("2027-03-02T08:00:00Z") == "2027-03-02"
