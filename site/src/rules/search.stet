import ./money { Cents }

// Returns a salary for which `holds` is true, while one cent more makes it false or is past `to`.
pub fn last_salary_where(holds: fn(Cents) -> Bool, from: Cents, to: Cents) -> Cents {
  require from <= to
  claim from <= result <= to
  claim result == from or holds(result)
  claim result == to or not holds(result + 1)

  var low: Int = from, past = to + 1
  while past - low > 1 {
    middle = (low + past) / 2
    if holds(middle) { low = middle } else { past = middle }
  }

  low
}

expect last_salary_where(salary => salary <= 70, from: 0, to: 999) == 70
expect last_salary_where(_ => true, from: 0, to: 9) == 9
expect last_salary_where(_ => false, from: 4, to: 9) == 4
