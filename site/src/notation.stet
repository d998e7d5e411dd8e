// How amounts and rates are written, and how typed ones are read. Both are counted in hundredths,
// of a dollar or of a percent.

pub type Unit = dollars | percent

// Writes a number as a field shows it, with no unit and no needless zeros.
pub fn Unit.digits(self, hundredths: Int) -> Text {
  (whole, fraction) = (hundredths.abs() / 100, hundredths.abs() % 100)
  start = "{minus(hundredths)}{if self == :dollars { whole.with_commas() } else { "{whole}" }}"
  if fraction == 0 { return start }
  if self == :percent and fraction % 10 == 0 { return "{start}.{fraction / 10}" }
  "{start}.{fraction.zero_pad(2)}"
}

pub fn Unit.write(self, hundredths: Int) -> Text {
  match self {
    :dollars => "{minus(hundredths)}${@digits(hundredths.abs())}"
    :percent => "{@digits(hundredths)}%"
  }
}

pub fn dollars(cents: Int) -> Text { Unit.dollars.write(cents) }
pub fn percentage(rate: Int) -> Text { Unit.percent.write(rate) }

// This always shows the cents, so that a column of amounts lines up.
pub fn exact_dollars(cents: Int) -> Text {
  if cents % 100 == 0 { "{dollars(cents)}.00" } else { dollars(cents) }
}

pub fn signed_dollars(cents: Int) -> Text {
  if cents > 0 { "+{exact_dollars(cents)}" } else { exact_dollars(cents) }
}

// This is for a chart's axis. It only shortens whole thousands, so it never rounds.
pub fn short_dollars(cents: Int) -> Text {
  if cents == 0 or cents % 1000_00 != 0 { return dollars(cents) }
  thousands = cents.abs() / 1000_00
  if thousands < 1000 { return "{dollars(cents / 1000)}k" }
  if thousands % 10 == 0 { return "{dollars(cents / 1_000_000)}m" }
  "{minus(cents)}${thousands / 1000}.{(thousands % 1000).zero_pad(3)}m"
}

fn minus(number: Int) -> Str {
  if number < 0 { "−" } else { "" }
}

// Reads "$52,000.50", "52.5k" or "7.25%", and never rounds.
pub fn Unit.read(self, typed: Str) -> Int? {
  text = typed.trim().lower_ascii()
  if self == :percent {
    return read_scaled(text.strip_suffix("%") else text, places: 2)
  }

  if has_unclear_comma(text) { return none }
  amount = (text.strip_prefix("$") else text).replace(",", "")
  if amount.strip_suffix("k") is some(thousands) { return read_scaled(thousands, places: 5) }
  read_scaled(amount, places: 2)
}

// Whether an amount has a comma that can't be for thousands, and may have been meant as a point.
// Only the last is judged, and loosely, since adding a digit in a field leaves commas out of place.
pub fn has_unclear_comma(amount: Str) -> Bool {
  (before, some(after)) = amount.cut_last(',') else return false
  before.has('.') or after.size < 3 or not after.bytes[..3].all(byte => byte.is_digit())
}

// Returns the number times ten to the power of `places`, if that's whole.
fn read_scaled(text: Str, places: Int) -> Int? {
  (whole, after_point) = text.trim().cut('.')
  fraction = after_point else ""
  if fraction.size > places or (whole.is_empty() and fraction.is_empty()) { return none }
  "{whole}{fraction}{"0".repeat(places - fraction.size)}".parse_digits(10)
}
