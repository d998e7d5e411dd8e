// Works backward, from take-home pay to a salary.
import ./corners { corners_for, has_no_corner_between, is_corner }
import ./goals { take_home_goal }
import ./money { Cents, dollar }
import ./payslip { Worker }
import ./wobble { hides_nothing_between, wobble_of }

part proofs/backward

spec fn dollars_fall_short(worker: Worker, target: Int, below: Int) -> Bool {
  every salary: Cents {
    if salary < below and salary <= worker.top_salary() and salary % dollar == 0 {
      worker.take_home(salary) < target
    }
  }
}

// This is exact at a corner, such as the top of a cliff, and within the wobble elsewhere.
spec fn all_fall_short(worker: Worker, target: Int, to: Int) -> Bool {
  every salary: Cents {
    margin = if is_corner(worker, salary) { 0 } else { wobble_of(worker.system) }
    if salary <= min(to, worker.top_salary()) { worker.take_home(salary) < target + margin }
  }
}

// Returns the lowest salary, to the dollar, that takes home the target or more. It may stop at any
// corner, since pay can peak there, and a target that someone could reach mustn't be called out of
// reach. A salary to ask for stops only at a cutoff (./asking).
pub fn salary_for(worker: Worker, target: Cents) -> Cents? {
  claim never panics
  claim terminates
  claim if result is some(found) { found <= worker.top_salary() }
  claim if result is some(found) {
    worker.take_home(found) >= target and (found % dollar == 0 or corners_for(worker).has(found))
  }

  claim dollars_fall_short(worker, target, below: result else worker.top_salary() + 1)

  // Nobody is told to earn a dollar more than they need, or that what they could have is out of
  // reach.
  claim all_fall_short(worker, target, to: (result else worker.top_salary() + dollar) - dollar)

  if worker.take_home(0) >= target { return 0 }
  lowest = take_home_goal(worker, target).lowest_salary(dollar, above: 0, may_stop_at: _ => true)
  proof cents_fall_short(worker, target, below: lowest else worker.top_salary() + dollar)
  lowest
}
