test "amounts and rates are written as people write them" {
  expect [52_000_00, 1050, -5, 0].map(dollars) == ["$52,000", "$10.50", "−$0.05", "$0"]
  expect [500, 750, 725, -12_000].map(percentage) == ["5%", "7.5%", "7.25%", "−120%"]
  expect [1000_00, -1, 0].map(signed_dollars) == ["+$1,000.00", "−$0.01", "$0.00"]
  expect [500_00, 2500_00, 20_000_00, 1_250_000_00].map(short_dollars)
    == ["$500", "$2,500", "$20k", "$1.25m"]
}

test "an amount can be typed in several ways" {
  expect Unit.dollars.read(each("52500", " $52,500.00 ", "52.5K", "52500.", "5,2500")) == 52_500_00
  expect Unit.percent.read(each("0.5", ".5%", "0.50 %")) == 50
}

test "what's unclear isn't read" {
  expect Unit.dollars.read(each("", ".", "k", "-5", "1.005", "1.2.3", "5%", "ten")) is none
  expect Unit.dollars.read(each("525,00", "4000,50", "1.000,50", "4,5€")) is none
  expect Unit.dollars.read("9".repeat(30)) is none
  expect Unit.percent.read(each("5k", "$5", "7,5")) is none
}

test "commas change nothing if three whole digits follow them all, and are otherwise refused" {
  (plain, whole_digits, cents) = each(
    ("12", 2, 12_00),
    ("1234567", 7, 1_234_567_00),
    ("1234.56", 4, 1234_56),
    ("1234k", 4, 1_234_000_00),
    ("1234.5678k", 4, 1_234_567_80),
    (".12345k", 0, 123_45),
  )
  comma = each(",", ",,")

  // Each bit of `choice` puts commas in one of the gaps.
  for choice in 0..2.pow(plain.size + 1) {
    var typed = "", is_clear = true
    for gap in 0..=plain.size {
      if (choice >> gap) % 2 == 1 {
        typed.add(comma)
        if gap > whole_digits - 3 { is_clear = false }
      }

      if gap < plain.size { typed.add(plain[gap..gap + 1]) }
    }

    expect (typed, Unit.dollars.read(typed)) == (typed, if is_clear { some(cents) } else { none })
  }
}

test "what a field shows reads back the same" (unit: Unit, number: u32) {
  expect unit.read(unit.digits(number)) == Int(number)
}

test "an amount of any length reads back the same, with or without cents" {
  cents = 10.pow(each(2..=8)) + each(-100, -1, 0, 1, 50)
  expect Unit.dollars.read(Unit.dollars.digits(cents)) == cents
}

type Zeros = Int where 0 <= it <= 7

test "an axis's label is exactly its amount, however round that is" (digits: i16, zeros: Zeros) {
  cents = Int(digits) * 10.pow(zeros)
  label = short_dollars(cents)
  number = label.replace("−", "").replace("$", "").replace(",", "")
  places = if number.ends_with("m") { 8 } else if number.ends_with("k") { 5 } else { 2 }
  expect read_scaled(number.replace("m", "").replace("k", ""), places) == cents.abs()
  expect label.starts_with("−") == (cents < 0)
}
