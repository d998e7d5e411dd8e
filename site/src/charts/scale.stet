// Places numbers along a chart's axis.

pub data Scale { low: Int, high: Int } where low < high

// Returns the smallest scale that has zero and all of the values.
pub fn Scale.around(values: [Int]) -> Scale {
  Scale { low: min(values.min() else 0, 0), high: max(values.max() else 0, 1) }
}

// Returns how far along a value is, from 0 to 100, to two decimals.
pub fn Scale.place(self, value: Int) -> F64 { @length(value - @low) }

pub fn Scale.length(self, amount: Int) -> F64 {
  (F64(amount) * 10_000.0 / F64(@high - @low)).round() / 100.0
}

expect Scale.around([-50, 150]).place(0) == 25.0
expect Scale.around([]).place(0) == 0.0
