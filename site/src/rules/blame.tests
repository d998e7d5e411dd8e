import ./samples { full_size_worker }
import ./traps { traps_for }

// Returns reliefs that are always worth what these are at a salary.
fn frozen(reliefs: [Relief], worker: Worker, salary: Cents) -> List<Relief> {
  reliefs.map(relief => Relief { name: relief.name, amount: worker.worth(relief, salary) })
}

// Whether the relief stops inside the trap, and pay would be higher just there if it didn't.
fn is_cliff_in(trap: Trap, relief: Relief, is_credit: Bool, worker: Worker) -> Bool {
  cutoff = cutoff_of(worker, relief) else return false
  if not trap.edge <= cutoff.salary < (trap.recovery else worker.top_salary()) { return false }
  var mended = copy worker
  edit reliefs = if is_credit { mended.system.credits } else { mended.system.allowances }
  for edit other in reliefs {
    if other.withdrawal == :stops and other.limit == relief.limit { other.withdrawal = :stays }
  }

  mended.take_home(cutoff.salary + 1) > worker.take_home(cutoff.salary + 1)
}

test "a trap is blamed on just what would have to change to fill it, and on each cliff inside it" (
  seed: u32,
) {
  // With more children, a frozen relief could be over the largest amount.
  worker = Worker { ..full_size_worker(seed), children: seed % 5 }
  for trap in traps_for(worker) {
    var mended = copy worker
    mended.system.allowances = frozen(worker.system.allowances, worker, trap.edge)
    do_allowances_matter = mended.take_home(trap.bottom) > worker.take_home(trap.bottom)
    mended.system.credits = frozen(worker.system.credits, worker, trap.edge)
    still_lost = mended.take_home(trap.edge) - mended.take_home(trap.bottom)

    var expected = List<Relief>()
    for at, relief in worker.system.credits + worker.system.allowances {
      shrinks = worker.worth(relief, trap.edge) > worker.worth(relief, trap.bottom) + 1
      is_credit = at < worker.system.credits.size
      matters = is_credit or do_allowances_matter
      if (shrinks and matters) or is_cliff_in(trap, relief, is_credit, worker) {
        expected.push(relief)
      }
    }

    blame = blame_for(trap, worker)
    expect blame.reliefs == expected
    expect blame.do_rates_lose == (still_lost > wobble_of(worker.system))
  }
}
