// Says how near three amounts are to a straight line, and how far rounding and adding can move them
// from it. All of this is for proofs, and none of it runs.
import ../money { Cents, Rate }

// These are three salaries, and an amount's heights are its values at them.
pub data Span { from: Cents, at: Cents, to: Cents } where from < at < to

// The middle height is within `slack` cents of the line between the other two.
pub spec fn Span.lines_up(self, heights: (Int, Int, Int), slack: Int) -> Bool {
  (first, middle, last) = heights
  (before, after) = (@at - @from, @to - @at)
  off = after * (middle - first) - before * (last - middle)
  -slack * (before + after) <= off <= slack * (before + after)
}

pub spec fn Span.is_straight(self, amount: fn(Cents) -> Int, slack: Int) -> Bool {
  @lines_up((amount(@from), amount(@at), amount(@to)), slack)
}

spec fn is_rounded(part: Int, amount: Int, rate: Int) -> Bool {
  -5000 <= part * 10_000 - amount * rate <= 5000
}

// Taking a share of an amount, to the nearest cent, bends it by at most one more cent.
pub proof fn shares_stay_straight(
  span: Span,
  amounts: (Int, Int, Int),
  shares: (Int, Int, Int),
  rate: Rate,
  slack: Int,
) {
  require slack >= 0 and span.lines_up(amounts, slack)
  require is_rounded(shares.0, amounts.0, rate)
  require is_rounded(shares.1, amounts.1, rate)
  require is_rounded(shares.2, amounts.2, rate)
  claim span.lines_up(shares, slack + 1)

  (before, after) = (span.at - span.from, span.to - span.at)
  off = after * (amounts.1 - amounts.0) - before * (amounts.2 - amounts.1)
  room = slack * (before + after)
  prove -10_000 * room <= rate * off <= 10_000 * room
}

// A total bends by no more than all of its parts do.
pub proof fn sums_stay_straight<T: Exact>(
  span: Span,
  parts: [T],
  first: fn(T) -> Int,
  middle: fn(T) -> Int,
  last: fn(T) -> Int,
  slack: Int,
) {
  require every part in parts {
    span.lines_up((first(part), middle(part), last(part)), slack)
  }

  claim span.lines_up((parts.sum(first), parts.sum(middle), parts.sum(last)), slack * parts.size)

  if parts.size > 0 {
    sums_stay_straight(span, parts[..parts.size - 1], first, middle, last, slack)
  }
}
