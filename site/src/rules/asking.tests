import ./countries { Country }
import ./model { is_plain_cutoff, plain_value }
import ./money { Rate, max_cents }
import ./payslip { Worker }
import ./rounding { round_salary_to_ask }
import ./samples { Toy, ToyCents, full_size_worker, parent_in }

test "a pay cut is never asked for, though one would do" {
  harbor = Job { worker: parent_in(:cliffland), match_rate: 500, costs: 600_00 }
  expect harbor.value(:cash_left, 60_000_00) >= 50_120_00
  expect salary_to_ask(harbor, :cash_left, 50_120_00, own: 63_000_00) == 67_184_00
}

test "the top of a cliff is asked for, with its cents, only where no whole dollar under it would do" {
  // With the bonus, the child credit stops above $56,842.11.
  job = Job { worker: parent_in(:cliffland, bonus: 3000_00) }
  expect exact_salary_to_ask(job, :cash_left, 50_812_56, own: 0) == 56_842_00
  expect exact_salary_to_ask(job, :cash_left, 50_812_57, own: 0) == 56_842_11
  expect exact_salary_to_ask(job, :cash_left, 50_812_57, own: 56_842_11) == 64_189_00
  expect salary_to_ask(job, :cash_left, 50_812_57, own: 0) == 64_189_00
}

test "the last whole dollar that the bonus leaves can be asked for, and nothing past it" {
  job = Job { worker: parent_in(:cliffland, bonus: 59_999_50) }
  most = job.value(:total_value, 1_940_000_00)
  expect salary_to_ask(job, :total_value, most, own: 1_939_999_99) == 1_940_000_00
  expect salary_to_ask(job, :total_value, most + 1, own: 0) is none
  expect salary_to_ask(job, :total_value, 0, own: each(1_940_000_00, 1_940_000_50)) is none
}

test "it finds what a plain model does by trying every dollar" (
  toy: Toy,
  match_rate: Rate,
  costs: Cents,
  measure: Measure,
  own: ToyCents,
  raise: u8,
) {
  job = Job { worker: toy.worker(), match_rate, costs }
  var lowest = own / 100 * 100 + 100
  target = plain_value(job, measure, lowest + Int(raise) * 100)
  while plain_value(job, measure, lowest) < target { lowest += 100 }
  expect salary_to_ask(job, measure, target, own) == lowest
}

test "at Exact, it asks for what a plain model does by trying every dollar and every cutoff" (
  toy: Toy,
  match_rate: Rate,
  measure: Measure,
  own: ToyCents,
) {
  job = Job { worker: toy.worker(), match_rate }
  var tried = List<Cents>()
  for salary in own + 1..=50_00 {
    if salary % 100 == 0 or is_plain_cutoff(job.worker, salary) { tried.push(salary) }
  }

  for enough in tried {
    level = plain_value(job, measure, enough)
    expect round_salary_to_ask(job, measure, level, own, :exact)?.salary
      == tried.first_where(salary => plain_value(job, measure, salary) >= level)
  }
}

test "under full-size rules, the model is level at the salary asked for, and not just below it" (
  seed: u32,
  bonus: Cents,
  match_rate: Rate,
  measure: Measure,
) {
  job = Job { worker: Worker { ..full_size_worker(seed), bonus }, match_rate }
  enough = (max_cents - bonus) / 100 / (1 + seed % 20) * 100
  target = plain_value(job, measure, enough)
  asked = salary_to_ask(job, measure, target, own: 0)
  if enough == 0 { return }
  salary = asked else panic("a salary was missed")
  expect salary <= enough and plain_value(job, measure, salary) >= target
  for lower in max(salary - 100_00, 100)..salary by 100 {
    expect plain_value(job, measure, lower) < target
  }
}

test "twenty searches fit in a test's steps, even if the pension takes all or nearly all of a raise" {
  country = each(Country.cliffland, :slopia, :flatmark)
  worker = Worker { ..parent_in(country), pension_rate: each(9000, 9900, 9999, 10_000) }
  (job, measure) = (Job { worker, match_rate: 300 }, each(Measure.cash_left, :total_value))
  for power in 0..20 {
    target = job.value(measure, 90_000_00) + 2.pow(power)
    asked = salary_to_ask(job, measure, target, own: 90_000_00)
    expect (job.value(measure, asked else max_cents) >= target) == (asked is not none)
  }
}
