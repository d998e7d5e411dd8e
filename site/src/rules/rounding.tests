import ./corners { corners_for }
import ./jobs { Measure }
import ./model { plain_value }
import ./money { Rate }
import ./samples { full_size_worker, parent_in }

fn at_each_step(worker: Worker, target: Cents) -> List<Int> {
  Rounding.all.map(
    rounding => round_salary_for(worker, target, rounding)?.salary else panic("none was found")
  )
}

test "a salary goes up to the next multiple, and one that's a multiple stays" {
  worker = parent_in(:cliffland)
  expect at_each_step(worker, 55_000_00) == [75_088_00, 75_100_00, 75_500_00, 76_000_00]
  expect at_each_step(worker, 50_800_00) == [60_000_00, 60_000_00, 60_000_00, 60_000_00]
  expect at_each_step(worker, 0) == [0, 0, 0, 0]
}

test "a multiple that's over a cliff is passed over, for the first that's enough" {
  // With the bonus, the child credit stops above $56,842.11, and $64,164 has earned it back.
  worker = parent_in(:cliffland, bonus: 3000_00)
  expect at_each_step(worker, 50_800_00) == [56_824_00, 64_200_00, 64_500_00, 65_000_00]
  expect at_each_step(worker, 50_750_00) == [56_750_00, 56_800_00, 64_500_00, 65_000_00]
  expect round_salary_to_ask(take_home_goal(worker, 50_800_00), 55_000_00, :thousand)?.salary
    == 65_000_00
}

test "the top of a cliff keeps its cents at Exact, and wherever no multiple catches up" {
  var worker = Worker { ..parent_in(:cliffland), pension_rate: 700 }
  expect at_each_step(worker, 50_696_77)[..2] == [61_290_32, 68_900_00]
  worker.system.schedule.set_rate(2, 10_000)
  worker.system.schedule.set_rate(3, 10_000)
  expect at_each_step(worker, 50_696_77) == [61_290_32, 61_290_32, 61_290_32, 61_290_32]
  for rounding in Rounding.all {
    expect round_salary_to_ask(take_home_goal(worker, 50_696_77), 0, rounding)?.salary == 61_290_32
  }
}

test "a salary isn't rounded past the limit" {
  // The bonus leaves room for a salary of $1,940,500.
  job = Job { worker: parent_in(:cliffland, bonus: 59_500_00) }
  target = job.worker.take_home(1_940_450_00)
  expected = [1_940_450_00, 1_940_500_00, 1_940_500_00, 1_940_450_00]
  expect at_each_step(job.worker, target) == expected
  for at, rounding in Rounding.all {
    expect round_salary_to_ask(Goal { job, measure: :cash_left, target }, 0, rounding)?.salary
      == expected[at]
    expect round_salary_to_ask(Goal { job, measure: :cash_left, target: max_cents }, 0, rounding)
      is none
    expect round_salary_for(job.worker, max_cents, rounding) is none
  }
}

// This follows the README's words, and tries every multiple from the exact salary to the limit.
fn plainly_rounded(exact: Int, step: Int, job: Job, measure: Measure, target: Int) -> Int {
  for salary in exact.ceil_div(step) * step..=max_cents - job.worker.bonus by step {
    if plain_value(job, measure, salary) >= target { return salary }
  }

  exact
}

type Shortfall = Int where 0 <= it <= 300_00

test "under full-size rules, and just under any corner, it rounds as a plain model does" (
  seed: u32,
  bonus: Cents,
  match_rate: Rate,
  measure: Measure,
  shortfall: Shortfall,
) {
  (rounding, step) = each((Rounding.hundred, 100_00), (:five_hundred, 500_00), (:thousand, 1000_00))
  job = Job {
    worker: Worker { ..full_size_worker(seed), bonus: bonus / (1 + seed % 100) },
    match_rate,
    costs: 600_00,
  }

  all = corners_for(job.worker)
  enough = max(all[seed % all.size] - shortfall, 0)

  level = plain_value(job, measure, enough)
  expect round_salary_to_ask(Goal { job, measure, target: level }, enough / 2, rounding)?.salary
    == exact_salary_to_ask(Goal { job, measure, target: level }, enough / 2)
      .map(exact => plainly_rounded(exact, step, job, measure, level))

  target = job.worker.take_home(enough).clamp(0, max_cents)
  expect round_salary_for(job.worker, target, rounding)?.salary
    == salary_for(job.worker, target)
      .map(exact => plainly_rounded(exact, step, Job { worker: job.worker }, :cash_left, target))
}
