// Rounds a salary that the page has found up to one that's easy to name.
import json { Json }
import ./asking { Step, exact_salary_to_ask, is_exact_ask, is_lowest_ask, salary_to_ask }
import ./backward { salary_for }
import ./jobs { Job, Measure }
import ./money { Cents, dollar }
import ./payslip { Worker }

pub table Rounding | title: Str | step: Step {
  exact            | "Exact"    | dollar
  hundred          | "$100"     | 100 * dollar
  five_hundred     | "$500"     | 500 * dollar
  thousand         | "$1,000"   | 1000 * dollar
}

pub Rounding is Json

// Whether a salary needs no rounding. At Exact none does, even one with cents.
pub fn Rounding.allows(self, salary: Cents) -> Bool { self == :exact or salary % @step == 0 }

// `exact` is only there if rounding it up would have fallen short, so that `salary` is higher
// still.
pub data Rounded { salary: Cents, exact: Cents? = none }

// The exact salary is named just when the rounded one is higher than the first multiple at or above
// it. That multiple then does fall short.
spec fn explains_jump(
  rounded: Rounded,
  exact: Cents,
  job: Job,
  measure: Measure,
  target: Int,
  rounding: Rounding,
) -> Bool {
  next = exact.ceil_div(rounding.step) * rounding.step
  if rounded.salary <= next { return rounded.exact is none }
  rounded.exact == exact and job.value(measure, next) < target
}

// The next multiple may be over a cliff, so this looks for the first that still reaches the target.
// If there's none within the limit, the salary stays as it was found.
fn Rounding.round_up(self, found: Cents, job: Job, measure: Measure, target: Int) -> Rounded {
  if @allows(found) { return Rounded { salary: found } }
  salary = salary_to_ask(job, measure, target, own: found, step: @step) else found
  Rounded { salary, exact: if salary - found > @step { found } else { none } }
}

pub fn round_salary_for(worker: Worker, target: Cents, rounding: Rounding) -> Rounded? {
  spec exact = salary_for(worker, target)
  claim never panics
  claim terminates

  // Rounding never leaves anyone short of their target, or puts it out of their reach.
  claim if result?.salary is some(named) {
    named <= worker.top_salary() and worker.take_home(named) >= target
  }

  claim (result is none) == (exact is none)

  // It's the lowest multiple that reaches the target. At Exact, or if none does, it isn't rounded.
  claim every salary: Cents {
    if salary <= worker.top_salary()
        and salary % rounding.step == 0
        and worker.take_home(salary) >= target {
      result?.salary is some(named)
        and named <= salary
        and (rounding == :exact or named % rounding.step == 0)
    }
  }

  claim result?.salary == exact
    or (rounding != :exact and result?.salary is some(named) and named % rounding.step == 0)

  claim if result is some(rounded) and exact is some(lowest) {
    explains_jump(rounded, lowest, Job { worker }, :cash_left, target, rounding)
  }

  found = try salary_for(worker, target)

  // With no job costs, cash left is take-home pay.
  rounding.round_up(found, Job { worker }, :cash_left, target)
}

// It's the lowest multiple that will do. At Exact, or if none will, it's the exact salary.
pub spec fn is_round_ask(
  ask: Cents?,
  job: Job,
  measure: Measure,
  target: Int,
  own: Cents,
  rounding: Rounding,
) -> Bool {
  has_no_multiple = is_lowest_ask(none, job, measure, target, own, rounding.step)
  if rounding == :exact or has_no_multiple { return is_exact_ask(ask, job, measure, target, own) }
  is_lowest_ask(ask, job, measure, target, own, rounding.step)
}

pub spec fn is_explained_ask(
  ask: Cents?,
  named_beside: Cents?,
  job: Job,
  measure: Measure,
  target: Int,
  own: Cents,
  rounding: Rounding,
) -> Bool {
  salary = ask else return named_beside is none
  exact = exact_salary_to_ask(job, measure, target, own) else return false
  explains_jump(Rounded { salary, exact: named_beside }, exact, job, measure, target, rounding)
}

pub fn round_salary_to_ask(
  job: Job,
  measure: Measure,
  target: Int,
  own: Cents,
  rounding: Rounding,
) -> Rounded? {
  claim never panics
  claim terminates
  claim is_round_ask(result?.salary, job, measure, target, own, rounding)
  claim is_explained_ask(result?.salary, result?.exact, job, measure, target, own, rounding)

  // Nobody is told to ask for a salary that leaves them behind, or for a pay cut.
  claim if result?.salary is some(named) {
    own < named <= job.worker.top_salary() and job.value(measure, named) >= target
  }

  found = try exact_salary_to_ask(job, measure, target, own)
  rounding.round_up(found, job, measure, target)
}
