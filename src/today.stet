import time { Date }
import tzdata

// The stores' day. It's the Pacific one, so that nobody in the contiguous United States is told
// that her own today has passed.
pub fn today(now: Moment) -> Date {
  claim result == pacific_day(now)

  tzdata.load("America/Los_Angeles")?.to_local(now).date else panic("that zone is built in")
}

// Proofs only need the same moment to give the same day, and get lost if they open the zone's
// tables.
spec fn pacific_day(now: Moment) -> Date? {
  opaque

  tzdata.load("America/Los_Angeles")?.to_local(now).date
}

fn day_at(moment: Str) -> Text { "{today(time.parse(moment) else panic("that's a moment"))}" }

expect day_at("2027-03-02T07:59:59Z") == "2027-03-01"
expect day_at("2027-03-02T08:00:00Z") == "2027-03-02"

// Midnight comes an hour sooner in summer, including in years after the zone's last listed change.
expect day_at("2027-07-02T06:59:59Z") == "2027-07-01"
expect day_at("2027-07-02T07:00:00Z") == "2027-07-02"
expect day_at("2100-07-02T07:00:00Z") == "2100-07-02"
