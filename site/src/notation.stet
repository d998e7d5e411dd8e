// How amounts and rates are written, and how typed ones are read. Both are counted in hundredths,
// of a dollar or of a percent.

pub type Unit = dollars | percent

// Writes a number as a field shows it, with no unit and no needless zeros.
pub fn Unit.digits(self, hundredths: Int) -> Text {
  full = "{minus(hundredths)}{two_places(hundredths)}"
  needless = if hundredths % 100 == 0 {
    3
  } else if self == :percent and hundredths % 10 == 0 {
    1
  } else {
    0
  }

  full[..full.size - needless]
}

pub fn Unit.write(self, hundredths: Int) -> Text {
  match self {
    :dollars => "{minus(hundredths)}${@digits(hundredths.abs())}"
    :percent => "{@digits(hundredths)}%"
  }
}

pub fn money(cents: Int) -> Text { Unit.dollars.write(cents) }
pub fn percentage(rate: Int) -> Text { Unit.percent.write(rate) }

// This always shows the cents, so that a column of amounts lines up.
pub fn exact_money(cents: Int) -> Text { "{minus(cents)}${two_places(cents)}" }

pub fn money_change(cents: Int) -> Text {
  if cents > 0 { "+{exact_money(cents)}" } else { exact_money(cents) }
}

// This is for a chart's axis, whose amounts are round.
pub fn short_money(cents: Int) -> Text {
  if cents.abs() >= 1_000_000_00 { return "{money(cents / 1_000_000)}m" }
  if cents.abs() >= 1000_00 and cents % 1000_00 == 0 {
    "{money(cents / 1000)}k"
  } else {
    money(cents)
  }
}

fn minus(number: Int) -> Str {
  if number < 0 { "−" } else { "" }
}

fn two_places(hundredths: Int) -> Text {
  "{(hundredths.abs() / 100).with_commas()}.{(hundredths.abs() % 100).zero_pad(2)}"
}

// Reads "$52,000.50", "52.5k" or "7.25%". It never rounds, and never guesses at a comma, since
// "52,50" may well mean 52.50.
pub fn Unit.read(self, typed: Str) -> Int? {
  text = typed.trim().lower_ascii()
  if self == :percent {
    return read_scaled(text.strip_suffix("%") else text, places: 2)
  }

  amount = text.strip_prefix("$") else text
  if amount.strip_suffix("k") is some(thousands) { return read_scaled(thousands, places: 5) }
  read_scaled(amount, places: 2)
}

// Returns the number times ten to the power of `places`, if that's whole.
fn read_scaled(text: Str, places: Int) -> Int? {
  (whole, after_point) = text.trim().cut('.')
  fraction = after_point else ""
  groups = whole.split(',').list()
  if groups[1..].any(group => group.size != 3) or fraction.size > places { return none }
  digits = groups.join("") + fraction
  if digits.is_empty() { return none }
  (digits + "0".repeat(places - fraction.size)).parse_digits(10)
}
