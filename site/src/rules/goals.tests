import ./countries { Country }
import ./model { plain_value }
import ./money { Rate }
import ./samples { Toy, ToyCents, full_size_worker, parent_in }

fn lowest_dollar(goal: Goal, above: Cents) -> Cents? {
  goal.lowest_salary(dollar, above, may_stop_at: _ => false)
}

test "the top of a cliff is passed over, unless the search may stop there" {
  // With the bonus, the child credit stops above $56,842.11.
  goal = take_home_goal(parent_in(:cliffland, bonus: 3000_00), 50_812_57)
  expect lowest_dollar(goal, above: 0) == 64_189_00
  expect goal.lowest_salary(dollar, above: 0, may_stop_at: _ => true) == 56_842_11
}

test "the last whole dollar that the bonus leaves can be asked for, and nothing past it" {
  job = Job { worker: parent_in(:cliffland, bonus: 59_999_50) }
  most = job.value(:total_value, 1_940_000_00)
  expect lowest_dollar(Goal { job, measure: :total_value, target: most }, above: 1_939_999_99)
    == 1_940_000_00
  expect lowest_dollar(Goal { job, measure: :total_value, target: most + 1 }, above: 0) is none
  expect lowest_dollar(
    Goal { job, measure: :total_value, target: 0 },
    above: each(1_940_000_00, 1_940_000_50),
  ) is none
}

test "it finds what a plain model does by trying every dollar" (
  toy: Toy,
  match_rate: Rate,
  costs: Cents,
  measure: Measure,
  own: ToyCents,
  raise: u8,
) {
  job = Job { worker: toy.worker(), match_rate, costs }
  var lowest = own / 100 * 100 + 100
  target = plain_value(job, measure, lowest + Int(raise) * 100)
  while plain_value(job, measure, lowest) < target { lowest += 100 }
  expect lowest_dollar(Goal { job, measure, target }, above: own) == lowest
}

test "under full-size rules, the model is level at the salary asked for, and not just below it" (
  seed: u32,
  bonus: Cents,
  match_rate: Rate,
  measure: Measure,
) {
  job = Job { worker: Worker { ..full_size_worker(seed), bonus }, match_rate }
  enough = (max_cents - bonus) / 100 / (1 + seed % 20) * 100
  target = plain_value(job, measure, enough)
  asked = lowest_dollar(Goal { job, measure, target }, above: 0)
  if enough == 0 { return }
  salary = asked else panic("a salary was missed")
  expect salary <= enough and plain_value(job, measure, salary) >= target
  for lower in max(salary - 100_00, 100)..salary by 100 {
    expect plain_value(job, measure, lower) < target
  }
}

test "twenty searches fit in a test's steps, even if the pension takes all or nearly all of a raise" {
  country = each(Country.cliffland, :slopia, :flatmark)
  worker = Worker { ..parent_in(country), pension_rate: each(9000, 9900, 9999, 10_000) }
  (job, measure) = (Job { worker, match_rate: 300 }, each(Measure.cash_left, :total_value))
  for power in 0..20 {
    target = job.value(measure, 90_000_00) + 2.pow(power)
    asked = lowest_dollar(Goal { job, measure, target }, above: 90_000_00)
    expect (job.value(measure, asked else max_cents) >= target) == (asked is not none)
  }
}
