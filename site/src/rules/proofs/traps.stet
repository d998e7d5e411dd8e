part of traps

// This is the most that any corner since the peak has lost.
spec fn depth_of(open: Trap?) -> Int { open?.loss else least_loss - 1 }

// Nobody is well behind in a dip of under a dollar, or on the straight climb that follows it.
proof fn is_no_trap(worker: Worker, peak: Cents, from: Cents, to: Cents) {
  require peak <= from <= to <= worker.top_salary() and has_no_corner_between(worker, from, to)
  require worker.take_home(peak) - least_loss < worker.take_home(from) <= worker.take_home(to)
  require none_beats(worker, worker.take_home(peak), from)
  require none_loses_more(worker, least_loss - 1, peak, from)
  claim every salary: Cents {
    if peak <= salary <= to { not is_well_behind(worker, salary) }
  }

  hides_nothing_between(worker, from, to)
  prove every salary: Cents {
    if from < salary <= to { not is_well_behind(worker, salary) }
  } by {
    hides_nothing_between(worker, from, salary)
  }
}
