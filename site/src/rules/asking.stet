// Finds the salary to ask for, at which a job would catch up with a better one.
import ./corners { is_corner }
import ./cutoffs { cutoffs_for, is_cutoff }
import ./goals { Goal }
import ./money { Cents, dollar }

// It's above the job's own salary, is a whole dollar or a cutoff, and reaches the goal.
spec fn would_do(salary: Cents, goal: Goal, own: Cents) -> Bool {
  salary > own
    and goal.is_reached_at(salary)
    and (salary % 100 == 0 or is_cutoff(goal.job.worker, salary))
}

// It's the lowest salary that would do, and is none only if there's no such salary.
pub spec fn is_exact_ask(ask: Cents?, goal: Goal, own: Cents) -> Bool {
  (if ask is some(asked) { would_do(asked, goal, own) } else { true })
    and (every salary: Cents {
      if would_do(salary, goal, own) { ask is some(asked) and asked <= salary }
    })
}

// A salary that's named to an employer is in whole dollars. Unlike a target's (./backward), which
// may stop at any corner, it has cents only at a cutoff. There the dollar below may fall short,
// and the next that would do can be thousands higher.
pub fn exact_salary_to_ask(goal: Goal, own: Cents) -> Cents? {
  claim never panics
  claim terminates
  claim is_exact_ask(result, goal, own)

  // The search can only stop at a corner, and every cutoff is one.
  prove every salary: Cents {
    if is_cutoff(goal.job.worker, salary) { is_corner(goal.job.worker, salary) }
  }

  cutoffs = cutoffs_for(goal.job.worker).map(cutoff => cutoff.salary)
  goal.lowest_salary(dollar, above: own, may_stop_at: corner => cutoffs.has(corner))
}
