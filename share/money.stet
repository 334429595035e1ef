// Amounts of money. A Usd is a whole number of cents, so nothing that's figured here has a fraction
// of one.

pub type Usd = Decimal(2)
pub type Price = Usd where 0 <= it <= 999.99, "Enter a price from $0.00 to $999.99."

pub type Hundredths = Decimal(2)
pub type Percent = Hundredths where 0 <= it <= 100, "Enter a percentage from 0 to 100."

pub fn dollars(amount: Usd) -> Text {
  if amount < 0 { "−${-amount}" } else { "${amount}" }
}

// Leaves off the zeros that nobody would say, as in "70%" and "52.5%".
pub fn percentage(percent: Percent) -> Text {
  (whole, hundredths) = (percent.units / 100, percent.units % 100)
  if hundredths == 0 { return "{whole}%" }
  if hundredths % 10 == 0 { "{whole}.{hundredths / 10}%" } else { "{percent}%" }
}

expect dollars(0.05) == "$0.05" and dollars(-1.20) == "−$1.20"
expect percentage(70) == "70%" and percentage(52.5) == "52.5%" and percentage(7.05) == "7.05%"
