// Finds the salaries at which a credit or an allowance vanishes all at once.
import ./money { Cents }
import ./payslip { Worker }
import ./reliefs { Relief }
import ./search { last_salary_where }

// `salary` is the last one that still gets the relief.
pub data Cutoff { relief: Relief, salary: Cents }

// One more cent of salary takes away more than a cent of the relief, or any of one that stops.
pub spec fn is_cut_off(worker: Worker, relief: Relief, salary: Cents) -> Bool {
  if salary >= worker.top_salary() { return false }
  before = relief.worth(worker.children, worker.income(salary))
  after = relief.worth(worker.children, worker.income(salary + 1))
  before - after > (if relief.withdrawal == :stops { 0 } else { 1 })
}

pub spec fn is_cutoff(worker: Worker, salary: Cents) -> Bool {
  (any relief in worker.system.credits { is_cut_off(worker, relief, salary) })
    or (any relief in worker.system.allowances { is_cut_off(worker, relief, salary) })
}

spec fn are_all_marked(worker: Worker, reliefs: [Relief], marks: [Cutoff]) -> Bool {
  every relief in reliefs {
    every salary: Cents {
      if is_cut_off(worker, relief, salary) { marks.has(Cutoff { relief, salary }) }
    }
  }
}

// Returns every cutoff that this worker could meet, and no others, from the lowest salary up.
pub fn cutoffs_for(worker: Worker) -> List<Cutoff> {
  claim never panics
  claim are_all_marked(worker, worker.system.credits, result)
  claim are_all_marked(worker, worker.system.allowances, result)
  claim every cutoff in result { is_cut_off(worker, cutoff.relief, cutoff.salary) }
  claim every cutoff in result {
    worker.system.credits.has(cutoff.relief) or worker.system.allowances.has(cutoff.relief)
  }

  reliefs = worker.system.credits + worker.system.allowances
  reliefs.filter_map(relief => cutoff_of(worker, relief)).sorted_by(cutoff => cutoff.salary)
}

pub fn cutoff_of(worker: Worker, relief: Relief) -> Cutoff? {
  claim if result is some(cutoff) { is_cut_off(worker, cutoff.relief, cutoff.salary) }
  claim every salary: Cents {
    if is_cut_off(worker, relief, salary) { result == Cutoff { relief, salary } }
  }

  // The bonus alone may have stopped it, and then no salary has it to lose.
  if relief.withdrawal != :stops or worker.worth(relief, 0) == 0 { return none }

  // Income never falls as salary rises, so it crosses the limit at most once.
  edge = last_salary_where(salary => worker.income(salary) <= relief.limit, 0, worker.top_salary())
  if edge < worker.top_salary() { Cutoff { relief, salary: edge } } else { none }
}
