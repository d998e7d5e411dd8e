// Works backward, from take-home pay to a salary.
import ./corners { are_neighbors, corners_for, has_no_corner_between, is_corner }
import ./money { Cents, dollar }
import ./payslip { Worker, keeps_at_most_the_raise, tax_alone_is_no_trap }
import ./wobble { hides_nothing_between, wobble_of }

spec fn dollars_fall_short(worker: Worker, target: Int, below: Int) -> Bool {
  every salary: Cents {
    if salary < below and salary <= worker.top_salary() and salary % dollar == 0 {
      worker.take_home(salary) < target
    }
  }
}

// This is exact at a corner, such as the top of a cliff, and within the wobble elsewhere.
spec fn all_fall_short(worker: Worker, target: Int, to: Int) -> Bool {
  every salary: Cents {
    margin = if is_corner(worker, salary) { 0 } else { wobble_of(worker.system) }
    if salary <= min(to, worker.top_salary()) { worker.take_home(salary) < target + margin }
  }
}

// Returns the lowest salary, to the dollar, that takes home the target or more. It only has cents
// if it's a corner, since the next whole dollar may then be over a cliff.
pub fn salary_for(worker: Worker, target: Cents) -> Cents? {
  claim never panics
  claim terminates
  claim if result is some(found) { found <= worker.top_salary() }
  claim if result is some(found) {
    worker.take_home(found) >= target and (found % dollar == 0 or corners_for(worker).has(found))
  }

  claim dollars_fall_short(worker, target, below: result else worker.top_salary() + 1)

  // Nobody is told to earn a dollar more than they need, or that what they could have is out of
  // reach.
  claim all_fall_short(worker, target, to: (result else worker.top_salary() + dollar) - dollar)

  if worker.take_home(0) >= target { return 0 }
  corners = corners_for(worker)
  var previous: Cents = 0
  for at, corner in corners {
    invariant previous == (if at == 0 { 0 } else { corners[at - 1] })

    // Nothing up to the last corner was an answer.
    invariant worker.take_home(previous) < target and all_fall_short(worker, target, to: previous)
    invariant dollars_fall_short(worker, target, below: previous + 1)

    proof are_neighbors(worker, corners, at)
    if salary_between(worker, target, previous, corner) is some(found) { return found }
    previous = corner
  }

  prove previous == worker.top_salary()
  none
}

// Looks above one corner, and as far as the next.
fn salary_between(worker: Worker, target: Cents, from: Cents, to: Cents) -> Cents? {
  proved require from <= to <= worker.top_salary() and has_no_corner_between(worker, from, to)
  proved require worker.take_home(from) < target and all_fall_short(worker, target, to: from)
  proved require dollars_fall_short(worker, target, below: from + 1)
  claim if result is some(found) {
    found <= to and worker.take_home(found) >= target and (found % dollar == 0 or found == to)
  } else {
    worker.take_home(to) < target
  }

  claim dollars_fall_short(worker, target, below: result else to + 1)
  claim all_fall_short(worker, target, to: (result else to + dollar) - dollar)

  proof hides_nothing_between(worker, from, to)

  // Where pay is level and just short, the loop below would try every dollar.
  var salary = (from / dollar + 1) * dollar
  if salary <= to and ceiling_between(worker, salary, to) < target { return none }

  // This adds the shortfall to the salary until there's none left. Nobody keeps more than the whole
  // of a raise, so it can never step over an answer.
  while salary <= to {
    // No salary that has been passed over was an answer.
    invariant dollars_fall_short(worker, target, below: salary)
    invariant salary > from and salary % dollar == 0

    shortfall = target - worker.take_home(salary)
    if shortfall <= 0 {
      proof cents_fall_short(worker, target, from, salary)
      return salary
    }

    prove every higher: Cents {
      if salary <= higher < salary + shortfall and higher <= worker.top_salary() {
        worker.take_home(higher) < target
      }
    } by {
      keeps_at_most_the_raise(worker, salary, higher)
    }

    salary += shortfall.ceil_div(dollar) * dollar
  }

  if worker.take_home(to) >= target { to } else { none }
}

fn ceiling_between(worker: Worker, from: Cents, to: Cents) -> Int {
  proved require from <= to <= worker.top_salary() and has_no_corner_between(worker, from, to)
  claim every salary: Cents {
    if from <= salary <= to { worker.take_home(salary) <= result }
  }

  if worker.is_only_taxed(from, to) {
    prove every salary: Cents {
      if from <= salary <= to { worker.take_home(salary) <= worker.take_home(to) }
    } by {
      tax_alone_is_no_trap(worker, from, salary, to)
    }

    return worker.take_home(to)
  }

  proof hides_nothing_between(worker, from, to)
  max(worker.take_home(from), worker.take_home(to)) + wobble_of(worker.system)
}

// Pay is straight from a corner to each whole dollar before the next, so if those fall short, the
// cents between them do too.
proof fn cents_fall_short(worker: Worker, target: Cents, from: Cents, to: Cents) {
  require from <= to <= worker.top_salary() and has_no_corner_between(worker, from, to)
  require worker.take_home(from) < target and all_fall_short(worker, target, to: from)
  require dollars_fall_short(worker, target, below: to)
  claim all_fall_short(worker, target, to: to - dollar)

  last_dollar = (to - 1) / dollar * dollar
  if from < last_dollar { hides_nothing_between(worker, from, last_dollar) }
}
