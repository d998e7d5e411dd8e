// Rounds a salary that the page has found up to one that's easy to name.
import json { Json }
import ./asking { exact_salary_to_ask, is_exact_ask }
import ./backward { salary_for }
import ./goals { Goal, Step, take_home_goal }
import ./jobs { Job }
import ./money { Cents, dollar, max_cents }
import ./payslip { Worker }

pub table Rounding | title: Str | step: Step {
  exact            | "Exact"    | dollar
  hundred          | "$100"     | 100 * dollar
  five_hundred     | "$500"     | 500 * dollar
  thousand         | "$1,000"   | 1000 * dollar
}

pub Rounding is Json

// What rounding made of the exact salary.
pub type Fit =
  | exact                         // No step was chosen.
  | next_multiple                 // It went up to the next multiple, or was one already.
  | later_multiple(exact: Cents)  // The next would have fallen short, so this is higher still.
  | no_multiple                   // None within the limit would do, so it stayed as it was.

pub data Rounded { salary: Cents, fit: Fit }

// The exact salary is named just when the rounded one is higher than the first multiple at or above
// it. That multiple then does fall short. Any other is called a multiple just if it is one.
spec fn is_explained(rounded: Rounded, exact: Cents, goal: Goal, rounding: Rounding) -> Bool {
  next = exact.ceil_div(rounding.step) * rounding.step
  if rounded.salary > next {
    return rounded.fit == :later_multiple(exact)
      and goal.job.value(goal.measure, next) < goal.target
  }

  if rounding == :exact { return rounded.fit == :exact }
  rounded.fit == (if rounded.salary % rounding.step == 0 { :next_multiple } else { :no_multiple })
}

// The next multiple may be over a cliff, so this looks for the first that still reaches the goal.
fn Rounding.round_up(self, exact: Cents, goal: Goal) -> Rounded {
  if self == :exact { return Rounded { salary: exact, fit: :exact } }
  if exact % @step == 0 { return Rounded { salary: exact, fit: :next_multiple } }
  salary = goal.lowest_salary(@step, above: exact, may_stop_at: _ => false)
    else return Rounded { salary: exact, fit: :no_multiple }

  // The exact salary is between two multiples. So the next is less than a step above it, and any
  // that's more than a step above has skipped that one.
  has_skipped = salary - exact > @step
  Rounded { salary, fit: if has_skipped { :later_multiple(exact) } else { :next_multiple } }
}

pub fn round_salary_for(worker: Worker, target: Cents, rounding: Rounding) -> Rounded? {
  spec exact = salary_for(worker, target)
  claim never panics
  claim terminates

  // Rounding never leaves anyone short of their target, or puts it out of their reach.
  claim if result?.salary is some(named) {
    named <= worker.top_salary() and worker.take_home(named) >= target
  }

  claim (result is none) == (exact is none)

  // It's the lowest multiple that reaches the target. At Exact, or if none does, it isn't rounded.
  claim every salary: Cents {
    if salary <= worker.top_salary()
        and salary % rounding.step == 0
        and worker.take_home(salary) >= target {
      result?.salary is some(named)
        and named <= salary
        and (rounding == :exact or named % rounding.step == 0)
    }
  }

  claim result?.salary == exact
    or (rounding != :exact and result?.salary is some(named) and named % rounding.step == 0)

  claim if result is some(rounded) and exact is some(lowest) {
    goal = Goal { job: Job { worker }, measure: :cash_left, target }
    is_explained(rounded, lowest, goal, rounding)
  }

  found = try salary_for(worker, target)
  rounding.round_up(found, take_home_goal(worker, target))
}

// It's the lowest multiple that will do. At Exact, or if none will, it's the exact salary.
pub spec fn is_round_ask(ask: Cents?, goal: Goal, own: Cents, rounding: Rounding) -> Bool {
  has_no_multiple = goal.multiples_fall_short(rounding.step, above: own, to: max_cents)
  if rounding == :exact or has_no_multiple { return is_exact_ask(ask, goal, own) }
  salary = ask else return false
  salary > own
    and salary % rounding.step == 0
    and goal.is_reached_at(salary)
    and goal.multiples_fall_short(rounding.step, above: own, to: salary - 1)
}

pub spec fn is_explained_ask(ask: Rounded?, goal: Goal, own: Cents, rounding: Rounding) -> Bool {
  rounded = ask else return true
  exact = exact_salary_to_ask(goal, own) else return false
  is_explained(rounded, exact, goal, rounding)
}

pub fn round_salary_to_ask(goal: Goal, own: Cents, rounding: Rounding) -> Rounded? {
  claim never panics
  claim terminates
  claim is_round_ask(result?.salary, goal, own, rounding)
  claim is_explained_ask(result, goal, own, rounding)

  // Nobody is told to ask for a salary that leaves them behind, or for a pay cut.
  claim if result?.salary is some(named) { named > own and goal.is_reached_at(named) }

  found = try exact_salary_to_ask(goal, own)
  rounding.round_up(found, goal)
}
