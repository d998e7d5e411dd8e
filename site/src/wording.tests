import ./rules/samples { full_size_worker }
import ./rules/traps { traps_for }
import ./rules/wobble { wobble_of }

// Returns reliefs that are always worth what these are at a salary.
fn frozen(reliefs: [Relief], worker: Worker, salary: Cents) -> List<Relief> {
  reliefs.map(relief => Relief { name: relief.name, amount: worker.worth(relief, salary) })
}

test "a trap is blamed on just what would have to change to fill it" (seed: u32) {
  // With more children, a frozen relief could be over the largest amount.
  worker = Worker { ..full_size_worker(seed), children: seed % 5 }
  for trap in traps_for(worker) {
    var mended = copy worker
    mended.system.allowances = frozen(worker.system.allowances, worker, trap.edge)
    do_allowances_matter = mended.take_home(trap.bottom) > worker.take_home(trap.bottom)
    mended.system.credits = frozen(worker.system.credits, worker, trap.edge)
    still_lost = mended.take_home(trap.edge) - mended.take_home(trap.bottom)

    cause = cause_of(trap, worker)
    expect not cause.is_empty()
    expect cause.contains("the rates") == (still_lost > wobble_of(worker.system))
    for at, relief in worker.system.credits + worker.system.allowances {
      shrinks = worker.worth(relief, trap.edge) > worker.worth(relief, trap.bottom) + 1
      matters = at < worker.system.credits.size or do_allowances_matter
      expect cause.contains("{relief.name} ") == (shrinks and matters)
    }
  }
}
