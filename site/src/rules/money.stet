// Money is counted in cents and rates in hundredths of a percent, so every sum is exact.

pub const dollar = 100
pub const percent = 100
pub const full_rate = 100 * percent

// This is the most that salary and bonus come to, and the largest amount that a rule can name.
pub const max_cents = 2_000_000 * dollar

pub type Cents = Int where 0 <= it <= max_cents
pub type Rate = Int where 0 <= it <= full_rate

// Salary and bonus share one limit. Given either, this returns the most that the other can be.
pub fn room_beside(pay: Cents) -> Cents { max_cents - pay }

// This is how claims say "a rate on an amount", so that they don't rest on the code's own rounding.
pub spec fn rate_on(amount: Int, rate: Int) -> Int {
  exact = amount * rate
  exact / 10_000 + (if exact % 10_000 >= 5000 { 1 } else { 0 })
}

// Returns a share of an amount, to the nearest cent. Half a cent rounds up. Nothing else in the
// rules rounds.
pub fn share(amount: Cents, rate: Rate) -> Cents {
  claim -full_rate < 2 * (result * full_rate - amount * rate) <= full_rate
  claim result <= amount
  claim result == rate_on(amount, rate)

  (amount * rate + full_rate / 2) / full_rate
}

// Returns how far an amount is over a limit, or 0 if it isn't.
pub fn excess(amount: Cents, limit: Cents) -> Cents { max(amount - limit, 0) }

expect share(200 * dollar, 750) == 15 * dollar
expect share(5, 10 * percent) == 1 and share(4, 10 * percent) == 0
