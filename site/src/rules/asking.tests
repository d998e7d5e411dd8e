import ./goals { take_home_goal }
import ./jobs { Job, Measure }
import ./model { is_plain_cutoff, plain_value }
import ./money { Rate }
import ./rounding { round_salary_to_ask }
import ./samples { Toy, ToyCents, parent_in }

test "a pay cut is never asked for, though one would do" {
  harbor = Job { worker: parent_in(:cliffland), match_rate: 500, costs: 600_00 }
  expect harbor.value(:cash_left, 60_000_00) >= 50_120_00
  goal = Goal { job: harbor, measure: :cash_left, target: 50_120_00 }
  expect exact_salary_to_ask(goal, own: 63_000_00) == 67_184_00
}

test "the top of a cliff is asked for, with its cents, only where no whole dollar under it would do" {
  // With the bonus, the child credit stops above $56,842.11.
  worker = parent_in(:cliffland, bonus: 3000_00)
  expect exact_salary_to_ask(take_home_goal(worker, 50_812_56), own: 0) == 56_842_00
  expect exact_salary_to_ask(take_home_goal(worker, 50_812_57), own: 0) == 56_842_11
  expect exact_salary_to_ask(take_home_goal(worker, 50_812_57), own: 56_842_11) == 64_189_00
}

test "at Exact, it asks for what a plain model does by trying every dollar and every cutoff" (
  toy: Toy,
  match_rate: Rate,
  measure: Measure,
  own: ToyCents,
) {
  job = Job { worker: toy.worker(), match_rate }
  var tried = List<Cents>()
  for salary in own + 1..=50_00 {
    if salary % 100 == 0 or is_plain_cutoff(job.worker, salary) { tried.push(salary) }
  }

  for enough in tried {
    level = plain_value(job, measure, enough)
    expect round_salary_to_ask(Goal { job, measure, target: level }, own, :exact)?.salary
      == tried.first_where(salary => plain_value(job, measure, salary) >= level)
  }
}
