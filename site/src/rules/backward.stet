// Works backward, from take-home pay to a salary.
import ./corners { is_corner }
import ./money { Cents, dollar, max_cents }
import ./payslip { Worker, keeps_at_most_the_raise }
import ./wobble { wobble_of }

spec fn all_fall_short(worker: Worker, target: Int, below: Int) -> Bool {
  every salary: Cents {
    if salary < below and salary % dollar == 0 { worker.take_home(salary) < target }
  }
}

// Returns the lowest salary in whole dollars that takes home the target or more.
//
// Take-home pay goes down as well as up, so a binary search could land on the wrong side of a
// cliff. This one adds the shortfall to the salary until there's none left. Nobody keeps more than
// the whole of a raise, so it can never step over an answer.
pub fn salary_for(worker: Worker, target: Cents) -> Cents? {
  claim never panics
  claim terminates
  claim if result is some(found) { worker.take_home(found) >= target and found % dollar == 0 }
  claim all_fall_short(worker, target, below: result else max_cents + 1)

  // Nobody is told to earn a dollar more than they need, or that what they could have is out of
  // reach. That's exact at a corner, such as the top of a cliff, and within the wobble elsewhere.
  claim every salary: Cents {
    if salary + dollar <= (result else max_cents + dollar) {
      margin = if is_corner(worker, salary) { 0 } else { wobble_of(worker.system) }
      worker.take_home(salary) < target + margin
    }
  }

  var salary = 0
  while salary <= max_cents {
    // No salary that has been passed over was an answer.
    invariant salary % dollar == 0 and all_fall_short(worker, target, below: salary)

    shortfall = target - worker.take_home(salary)
    if shortfall <= 0 { return salary }

    prove every higher: Cents {
      if salary <= higher < salary + shortfall { worker.take_home(higher) < target }
    } by {
      keeps_at_most_the_raise(worker, salary, higher)
    }

    salary += shortfall.ceil_div(dollar) * dollar
  }

  none
}
