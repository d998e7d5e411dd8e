// Take-home pay is a straight line, but for rounding, between the salaries at which some rule
// starts or stops applying. Curves and traps are worked out at these corners and not on a grid,
// which could step over a narrow one.
import ./cutoffs { cutoffs_for }
import ./money { Cents, max_cents }
import ./payslip { Worker }
import ./search { last_salary_where }

// Returns them in order, from no salary to the largest. A cutoff has one on each side.
pub fn corners_for(worker: Worker) -> List<Cents> {
  claim every i in 1..result.size { result[i - 1] <= result[i] }

  rules = worker.system
  var found: List<Cents> = [0, max_cents]
  for cutoff in cutoffs_for(worker) { found.extend([cutoff.salary, cutoff.salary + 1]) }
  for rule in rules.contributions { found.extend([rule.band.from, rule.band.to]) }
  for band in rules.schedule.bands {
    found.push(last_salary_where(salary => worker.taxable(salary) <= band.from))
  }

  for relief in rules.allowances + rules.credits {
    if relief.withdrawal != :fades { continue }
    found.push(last_salary_where(salary => worker.income(salary) <= relief.limit))
    found.push(last_salary_where(salary => worker.worth(relief, salary) > 0))
  }

  found.sorted()
}
