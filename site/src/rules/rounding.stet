// Rounds a salary that the page has found up to one that's easy to name.
import json { Json }
import ./asking { exact_salary_to_ask, is_exact_ask }
import ./backward { salary_for }
import ./goals { Goal, Step, take_home_goal }
import ./jobs { Job }
import ./money { Cents, dollar, max_cents }
import ./payslip { Worker }

pub table Rounding | title: Str | step: Step {
  exact            | "Exact"    | dollar
  hundred          | "$100"     | 100 * dollar
  five_hundred     | "$500"     | 500 * dollar
  thousand         | "$1,000"   | 1000 * dollar
}

pub Rounding is Json

// Whether a salary needs no rounding. At Exact none does, even one with cents.
pub fn Rounding.allows(self, salary: Cents) -> Bool { self == :exact or salary % @step == 0 }

// `exact` is only there if rounding it up would have fallen short, so that `salary` is higher
// still.
pub data Rounded { salary: Cents, exact: Cents? = none }

// The exact salary is named just when the rounded one is higher than the first multiple at or above
// it. That multiple then does fall short.
spec fn explains_jump(rounded: Rounded, exact: Cents, goal: Goal, rounding: Rounding) -> Bool {
  next = exact.ceil_div(rounding.step) * rounding.step
  if rounded.salary <= next { return rounded.exact is none }
  rounded.exact == exact and goal.job.value(goal.measure, next) < goal.target
}

// The next multiple may be over a cliff, so this looks for the first that still reaches the target.
// If there's none within the limit, the salary stays as it was found.
fn Rounding.round_up(self, found: Cents, goal: Goal) -> Rounded {
  if @allows(found) { return Rounded { salary: found } }
  salary = goal.lowest_salary(@step, above: found, may_stop_at: _ => false) else found
  Rounded { salary, exact: if salary - found > @step { found } else { none } }
}

pub fn round_salary_for(worker: Worker, target: Cents, rounding: Rounding) -> Rounded? {
  spec exact = salary_for(worker, target)
  claim never panics
  claim terminates

  // Rounding never leaves anyone short of their target, or puts it out of their reach.
  claim if result?.salary is some(named) {
    named <= worker.top_salary() and worker.take_home(named) >= target
  }

  claim (result is none) == (exact is none)

  // It's the lowest multiple that reaches the target. At Exact, or if none does, it isn't rounded.
  claim every salary: Cents {
    if salary <= worker.top_salary()
        and salary % rounding.step == 0
        and worker.take_home(salary) >= target {
      result?.salary is some(named)
        and named <= salary
        and (rounding == :exact or named % rounding.step == 0)
    }
  }

  claim result?.salary == exact
    or (rounding != :exact and result?.salary is some(named) and named % rounding.step == 0)

  claim if result is some(rounded) and exact is some(lowest) {
    goal = Goal { job: Job { worker }, measure: :cash_left, target }
    explains_jump(rounded, lowest, goal, rounding)
  }

  found = try salary_for(worker, target)
  rounding.round_up(found, take_home_goal(worker, target))
}

// It's the lowest multiple that will do. At Exact, or if none will, it's the exact salary.
pub spec fn is_round_ask(ask: Cents?, goal: Goal, own: Cents, rounding: Rounding) -> Bool {
  has_no_multiple = goal.multiples_fall_short(rounding.step, above: own, to: max_cents)
  if rounding == :exact or has_no_multiple { return is_exact_ask(ask, goal, own) }
  salary = ask else return false
  salary > own
    and salary % rounding.step == 0
    and goal.is_reached_at(salary)
    and goal.multiples_fall_short(rounding.step, above: own, to: salary - 1)
}

pub spec fn is_explained_ask(
  ask: Cents?,
  named_beside: Cents?,
  goal: Goal,
  own: Cents,
  rounding: Rounding,
) -> Bool {
  salary = ask else return named_beside is none
  exact = exact_salary_to_ask(goal, own) else return false
  explains_jump(Rounded { salary, exact: named_beside }, exact, goal, rounding)
}

pub fn round_salary_to_ask(goal: Goal, own: Cents, rounding: Rounding) -> Rounded? {
  claim never panics
  claim terminates
  claim is_round_ask(result?.salary, goal, own, rounding)
  claim is_explained_ask(result?.salary, result?.exact, goal, own, rounding)

  // Nobody is told to ask for a salary that leaves them behind, or for a pay cut.
  claim if result?.salary is some(named) { named > own and goal.is_reached_at(named) }

  found = try exact_salary_to_ask(goal, own)
  rounding.round_up(found, goal)
}
