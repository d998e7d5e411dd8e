// Places numbers along a chart's axis.

pub data Scale { low: Int, high: Int } where low < high

// Returns the smallest scale that has zero and all of the values.
pub fn Scale.around(values: [Int]) -> Scale {
  Scale { low: min(values.min() else 0, 0), high: max(values.max() else 0, 1) }
}

// Returns the smallest scale that has all of the values, and is wide enough to be marked.
pub fn Scale.fitting(values: [Int]) -> Scale {
  low = values.min() else 0
  Scale { low, high: max(values.max() else 0, low + 1000) }
}

// Returns how far along a value is, from 0 to 100, to two decimals.
pub fn Scale.place(self, value: Int) -> F64 { @length(value - @low) }

// This is the same from the high end, since a screen is measured from its top.
pub fn Scale.depth(self, value: Int) -> F64 { @length(@high - value) }

pub fn Scale.length(self, amount: Int) -> F64 {
  (F64(amount) * 10_000.0 / F64(@high - @low)).round() / 100.0
}

pub fn Scale.has(self, value: Int) -> Bool { @low <= value <= @high }

// Returns the round number that's nearest to a point, where 0 is the low end and 1 is the high.
pub fn Scale.value_near(self, fraction: F64) -> Int {
  gap = @round_gap(400)
  exact = (F64(@low) + fraction * F64(@high - @low)).to_int_clamped(@low, @high)
  ((exact + gap / 2).floor_div(gap) * gap).clamp(@low, @high)
}

// Widens the scale to round numbers that cut it into about this many parts.
pub fn Scale.rounded(self, parts: Int) -> Scale {
  gap = @round_gap(parts)
  Scale { low: @low.floor_div(gap) * gap, high: @high.ceil_div(gap) * gap }
}

pub fn Scale.ticks(self, parts: Int) -> List<Int> {
  gap = @round_gap(parts)
  first = @low.ceil_div(gap)
  List.filled_by(@high.floor_div(gap) - first + 1, i => (first + i) * gap)
}

// Returns the least of 1, 2, 5, 10, 20 and so on that cuts the scale into at most this many parts.
fn Scale.round_gap(self, parts: Int) -> Int {
  var power = 1
  loop {
    for gap in [power, 2 * power, 5 * power] {
      if gap * parts >= @high - @low { return gap }
    }

    power *= 10
  }
}

expect Scale { low: -30, high: 170 }.rounded(5) == Scale { low: -50, high: 200 }
expect Scale { low: -30, high: 170 }.ticks(5) == [0, 50, 100, 150]
expect [-1.0, 0.333, 2.0].map(at => Scale { low: 0, high: 4000 }.value_near(at)) == [0, 1330, 4000]
expect Scale.around([-50, 150]).place(0) == 25.0
expect Scale.around([]).place(0) == 0.0
