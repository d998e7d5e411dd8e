// Finds what takes pay down from a trap's edge to its bottom.
import ./cutoffs { is_cut_off }
import ./money { Cents }
import ./payslip { Worker }
import ./reliefs { Relief }
import ./traps { Trap }
import ./wobble { wobble_of }

// `do_rates_lose` means that pay would fall even if no relief were withdrawn.
pub data Blame { reliefs: List<Relief>, do_rates_lose: Bool }

pub fn blame_for(trap: Trap, worker: Worker) -> Blame {
  // No credit is cut off inside a trap without being named.
  claim every credit in worker.system.credits {
    every salary: Cents {
      if is_cut_off(worker, credit, salary) and trap.has(salary + 1) { result.reliefs.has(credit) }
    }
  }

  rules = worker.system
  extra_tax = tax_on_lost_allowances(trap, worker)
  suspects = if extra_tax > 0 { rules.credits + rules.allowances } else { rules.credits }
  withdrawn = extra_tax + rules.credits.sum(credit => lost(credit, trap, worker))

  Blame {
    // A fade may take one cent at another relief's cutoff, and isn't to blame for that.
    reliefs: suspects.filter(relief => lost(relief, trap, worker) > 1),
    do_rates_lose: trap.loss - withdrawn > wobble_of(rules),
  }
}

fn lost(relief: Relief, trap: Trap, worker: Worker) -> Int {
  worker.worth(relief, trap.edge) - worker.worth(relief, trap.bottom)
}

fn tax_on_lost_allowances(trap: Trap, worker: Worker) -> Int {
  allowed = worker.system.allowances.sum(allowance => worker.worth(allowance, trap.edge))
  (taxable, if_kept) = (worker.taxable(trap.bottom), max(worker.income(trap.bottom) - allowed, 0))
  worker.system.schedule.bands.sum(band => band.charge(taxable) - band.charge(if_kept))
}
