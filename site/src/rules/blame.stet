// Finds what takes pay down from a trap's edge to its bottom, and each cliff that keeps it down.
import ./cutoffs { cutoff_of, is_cut_off }
import ./money { Cents }
import ./payslip { Worker }
import ./reliefs { Relief }
import ./traps { Trap }
import ./wobble { wobble_of }

// `do_rates_lose` means that pay would fall even if no relief were withdrawn.
pub data Blame { reliefs: List<Relief>, do_rates_lose: Bool }

pub fn blame_for(trap: Trap, worker: Worker) -> Blame {
  // No credit is cut off inside a trap without being named.
  claim every credit in worker.system.credits {
    every salary: Cents {
      if is_cut_off(worker, credit, salary) and trap.has(salary + 1) { result.reliefs.has(credit) }
    }
  }

  rules = worker.system
  extra_tax = tax_on_lost_allowances(worker, trap.edge, trap.bottom)
  withdrawn = extra_tax + rules.credits.sum(credit => lost(credit, trap, worker))
  credits = rules.credits.filter(credit => {
    shrinks(credit, trap, worker) or cutoff_inside(credit, trap, worker) is not none
  })

  // Losing an allowance only lowers pay if that brings tax.
  allowances = rules.allowances.filter(allowance => {
    if extra_tax > 0 and shrinks(allowance, trap, worker) { return true }
    cutoff = cutoff_inside(allowance, trap, worker) else return false
    tax_on_lost_allowances(worker, cutoff, cutoff + 1) > 0
  })

  Blame { reliefs: credits + allowances, do_rates_lose: trap.loss - withdrawn > wobble_of(rules) }
}

fn lost(relief: Relief, trap: Trap, worker: Worker) -> Int {
  worker.worth(relief, trap.edge) - worker.worth(relief, trap.bottom)
}

// A fade may take one cent at another relief's cutoff, and isn't to blame for that.
fn shrinks(relief: Relief, trap: Trap, worker: Worker) -> Bool { lost(relief, trap, worker) > 1 }

fn cutoff_inside(relief: Relief, trap: Trap, worker: Worker) -> Cents? {
  cutoff = try cutoff_of(worker, relief)
  if trap.has(cutoff.salary + 1) { cutoff.salary } else { none }
}

fn tax_on_lost_allowances(worker: Worker, from: Cents, to: Cents) -> Int {
  allowed = worker.system.allowances.sum(allowance => worker.worth(allowance, from))
  (taxable, if_kept) = (worker.taxable(to), max(worker.income(to) - allowed, 0))
  worker.system.schedule.bands.sum(band => band.charge(taxable) - band.charge(if_kept))
}
