// Take-home pay is a straight line, but for rounding, between the salaries at which some rule
// starts or stops applying. Curves and traps are worked out at these corners and not on a grid,
// which could step over a narrow one.
import ./bands { Band }
import ./cutoffs { cutoff_of }
import ./money { Cents, excess }
import ./payslip { Worker, taxable_only_grows }
import ./reliefs { Relief }
import ./search { last_salary_where }

// The next cent of salary takes taxable income into the band.
pub spec fn enters(worker: Worker, band: Band, salary: Cents) -> Bool {
  salary < worker.top_salary() and worker.taxable(salary) <= band.from < worker.taxable(salary + 1)
}

// The next cent of salary takes the last of the relief.
pub spec fn runs_out(worker: Worker, relief: Relief, salary: Cents) -> Bool {
  salary < worker.top_salary()
    and worker.worth(relief, salary) > 0
    and worker.worth(relief, salary + 1) == 0
}

pub spec fn passes_limit(worker: Worker, relief: Relief, salary: Cents) -> Bool {
  salary < worker.top_salary() and worker.income(salary) <= relief.limit < worker.income(salary + 1)
}

pub spec fn turns(worker: Worker, relief: Relief, salary: Cents) -> Bool {
  match relief.withdrawal {
    :stays => false
    :fades => passes_limit(worker, relief, salary) or runs_out(worker, relief, salary)
    :stops =>
      runs_out(worker, relief, salary) or (salary > 0 and runs_out(worker, relief, salary - 1))
  }
}

pub spec fn is_corner(worker: Worker, salary: Cents) -> Bool {
  rules = worker.system
  gross = salary + worker.bonus
  (any rule in rules.contributions { gross == rule.band.from or gross == rule.band.to })
    or (any band in rules.schedule.bands { enters(worker, band, salary) })
    or (any relief in rules.allowances { turns(worker, relief, salary) })
    or (any relief in rules.credits { turns(worker, relief, salary) })
}

pub spec fn has_no_corner_between(worker: Worker, from: Cents, to: Cents) -> Bool {
  every salary in from + 1..to { not is_corner(worker, salary) }
}

// Returns them in order, from no salary to the largest. A cutoff has one on each side.
pub fn corners_for(worker: Worker) -> List<Cents> {
  claim every i in 1..result.size { result[i - 1] <= result[i] }
  claim result.has(0) and result.has(worker.top_salary())
  claim every corner in result { corner <= worker.top_salary() }
  claim every salary: Cents {
    if is_corner(worker, salary) { result.has(salary) }
  }

  rules = worker.system
  var found: List<Cents> = [0, worker.top_salary()]
  found.append(rules.contributions.map(rule => excess(rule.band.from, worker.bonus)))
  found.append(rules.contributions.map(rule => excess(rule.band.to, worker.bonus)))
  found.append(rules.schedule.bands.map(band => entry_to(worker, band)))
  found.append(turns_of_all(worker, rules.allowances))
  found.append(turns_of_all(worker, rules.credits))
  found.sorted()
}

pub proof fn are_neighbors(worker: Worker, corners: [Cents], at: Int) {
  require 0 <= at < corners.size
  require every i in 1..corners.size { corners[i - 1] <= corners[i] }
  require every salary: Cents {
    if is_corner(worker, salary) { corners.has(salary) }
  }

  claim has_no_corner_between(worker, if at == 0 { 0 } else { corners[at - 1] }, corners[at])
}

fn entry_to(worker: Worker, band: Band) -> Cents {
  claim result <= worker.top_salary()
  claim every salary: Cents {
    if enters(worker, band, salary) { salary == result }
  }

  // Taxable income never falls as salary rises, so it enters a band at most once.
  prove every less: Cents {
    every more: Cents {
      if less <= more <= worker.top_salary() { worker.taxable(less) <= worker.taxable(more) }
    }
  } by {
    taxable_only_grows(worker, less, more)
  }

  last_salary_where(salary => worker.taxable(salary) <= band.from, 0, worker.top_salary())
}

spec fn has_turns(found: [Cents], worker: Worker, reliefs: [Relief]) -> Bool {
  every relief in reliefs {
    every salary: Cents {
      if turns(worker, relief, salary) { found.has(salary) }
    }
  }
}

fn turns_of_all(worker: Worker, reliefs: [Relief]) -> List<Cents> {
  claim every corner in result { corner <= worker.top_salary() }
  claim has_turns(result, worker, reliefs)

  var found = List<Cents>()
  for relief in reliefs { found.append(turns_of(worker, relief)) }

  found
}

fn turns_of(worker: Worker, relief: Relief) -> List<Cents> {
  claim every corner in result { corner <= worker.top_salary() }
  claim every salary: Cents {
    if turns(worker, relief, salary) { result.has(salary) }
  }

  match relief.withdrawal {
    :stays => []
    :stops => {
      cutoff = cutoff_of(worker, relief) else return []
      prove every salary: Cents {
        if runs_out(worker, relief, salary) { salary == cutoff.salary }
      }

      [cutoff.salary, cutoff.salary + 1]
    }
    :fades => {
      top = worker.top_salary()
      start = last_salary_where(salary => worker.income(salary) <= relief.limit, 0, top)
      end = last_salary_where(salary => worker.worth(relief, salary) > 0, 0, top)
      prove every salary: Cents {
        if passes_limit(worker, relief, salary) { salary == start }
      }

      prove every salary: Cents {
        if runs_out(worker, relief, salary) { salary == end }
      }

      [start, end]
    }
  }
}
