// Rounds a salary that the page has found up to one that's easy to name.
import json { Json }
import ./asking { Step, exact_salary_to_ask, is_exact_ask, is_lowest_ask, salary_to_ask }
import ./backward { salary_for }
import ./jobs { Job, Measure }
import ./money { Cents, dollar }
import ./payslip { Worker }

pub table Rounding | title: Str | step: Step {
  exact            | "Exact"    | dollar
  hundred          | "$100"     | 100 * dollar
  five_hundred     | "$500"     | 500 * dollar
  thousand         | "$1,000"   | 1000 * dollar
}

pub Rounding is Json

// Whether a salary needs no rounding. At Exact none does, even one with cents.
pub fn Rounding.allows(self, salary: Cents) -> Bool { self == :exact or salary % @step == 0 }

// The next multiple may be over a cliff, so this looks for the first that still reaches the target.
// If there's none within the limit, the salary stays as it was found.
fn Rounding.round_up(self, found: Cents, job: Job, measure: Measure, target: Int) -> Cents {
  if @allows(found) { return found }
  salary_to_ask(job, measure, target, own: found, step: @step) else found
}

pub fn round_salary_for(worker: Worker, target: Cents, rounding: Rounding) -> Cents? {
  spec exact = salary_for(worker, target)
  claim never panics
  claim terminates

  // Rounding never leaves anyone short of their target, or puts it out of their reach.
  claim if result is some(named) {
    named <= worker.top_salary() and worker.take_home(named) >= target
  }

  claim (result is none) == (exact is none)

  // It's the lowest multiple that reaches the target. At Exact, or if none does, it isn't rounded.
  claim every salary: Cents {
    if salary <= worker.top_salary()
        and salary % rounding.step == 0
        and worker.take_home(salary) >= target {
      result is some(named)
        and named <= salary
        and (rounding == :exact or named % rounding.step == 0)
    }
  }

  claim result == exact
    or (rounding != :exact and result is some(named) and named % rounding.step == 0)

  found = try salary_for(worker, target)

  // With no job costs, cash left is take-home pay.
  rounding.round_up(found, Job { worker }, :cash_left, target)
}

// It's the lowest multiple that will do. At Exact, or if none will, it's the exact salary.
pub spec fn is_round_ask(
  ask: Cents?,
  job: Job,
  measure: Measure,
  target: Int,
  own: Cents,
  rounding: Rounding,
) -> Bool {
  has_no_multiple = is_lowest_ask(none, job, measure, target, own, rounding.step)
  if rounding == :exact or has_no_multiple { return is_exact_ask(ask, job, measure, target, own) }
  is_lowest_ask(ask, job, measure, target, own, rounding.step)
}

pub fn round_salary_to_ask(
  job: Job,
  measure: Measure,
  target: Int,
  own: Cents,
  rounding: Rounding,
) -> Cents? {
  claim never panics
  claim terminates
  claim is_round_ask(result, job, measure, target, own, rounding)

  // Nobody is told to ask for a salary that leaves them behind, or for a pay cut.
  claim if result is some(named) {
    own < named <= job.worker.top_salary() and job.value(measure, named) >= target
  }

  found = try exact_salary_to_ask(job, measure, target, own)
  rounding.round_up(found, job, measure, target)
}
