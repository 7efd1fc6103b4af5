// The amounts that the server and the page both work with.

pub type Dollars = Decimal(2)

// The limits are far past any helicopter's, and are there to catch a slip of the finger.
pub type Rate = Dollars where 0.01 <= it <= 1_000, "Enter a rate from $0.01 to $1,000 per km."
pub type Km = Int where 0 <= it <= 2_000, "Enter a whole number of km, up to 2,000."

// The most that a ranch will pay on one tour.
pub type Limit = Dollars where 0.01 <= it <= 1_000_000, "Enter a limit from $0.01 to $1,000,000.00."

pub const max_stops = 5

// For this many days after its flying day, a tour that wasn't flown can be moved or canceled.
pub const grace_days = 3

pub fn dollars(amount: Dollars) -> Text {
  sign = if amount < 0 { "−" } else { "" }
  "{sign}${amount.abs().text().with_commas()}"
}

expect dollars(1234.5) == "$1,234.50"
expect dollars(-0.05) == "−$0.05"
