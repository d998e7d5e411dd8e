// A trap is a stretch of salaries that take home less than some lower salary does.
import ./corners { are_neighbors, corners_for, has_no_corner_between }
import ./money { Cents, dollar, max_cents }
import ./payslip { Worker, keeps_at_most_the_raise }
import ./search { last_salary_where }
import ./wobble { hides_nothing_between, wobble_of }

part proofs/traps

// Each line of a payslip is rounded, so take-home pay wobbles by a few cents. That isn't a trap.
const least_loss = dollar

// Pay is at its best at the salary `edge`, is `loss` lower at `bottom`, and has caught up again at
// `recovery`, if it ever does.
pub data Trap { edge: Cents, bottom: Cents, loss: Int, recovery: Cents? = none }

pub fn Trap.has(self, salary: Cents) -> Bool {
  claim result == (salary > @edge and not ends_by(self, salary))

  @edge < salary < (@recovery else max_cents + 1)
}

// Rounding can bring a salary inside a trap level with its edge, and then nothing is lost.
pub fn Trap.catches(self, worker: Worker, salary: Cents) -> Bool {
  @has(salary) and worker.take_home(salary) < worker.take_home(@edge)
}

spec fn is_real(worker: Worker, trap: Trap) -> Bool {
  if not trap.edge < trap.bottom <= worker.top_salary() { return false }
  best = worker.take_home(trap.edge)
  trap.loss == best - worker.take_home(trap.bottom)
    and trap.loss >= 100
    and (if trap.recovery is some(salary) {
      trap.bottom < salary <= worker.top_salary()
        and worker.take_home(salary) == best
        and worker.take_home(salary - 1) < best
    } else {
      true
    })
}

// No salary up to `to` takes home more than `best`, but for the wobble.
spec fn none_beats(worker: Worker, best: Int, to: Int) -> Bool {
  every salary: Cents {
    if salary <= min(to, worker.top_salary()) {
      worker.take_home(salary) <= best + wobble_of(worker.system)
    }
  }
}

// No salary from `edge` to `to` is more than `loss` behind the edge, but for the wobble.
spec fn none_loses_more(worker: Worker, loss: Int, edge: Cents, to: Int) -> Bool {
  every salary: Cents {
    if edge <= salary <= min(to, worker.top_salary()) {
      worker.take_home(edge) - worker.take_home(salary) <= loss + wobble_of(worker.system)
    }
  }
}

// The edge is the best salary until the recovery, or of all if there's none, and the loss is the
// deepest on the way.
spec fn is_measured(worker: Worker, trap: Trap) -> Bool {
  end = trap.recovery else worker.top_salary()
  none_beats(worker, worker.take_home(trap.edge), end)
    and none_loses_more(worker, trap.loss, trap.edge, end)
}

// Some lower salary takes home a dollar more, even with the wobble at both of them set aside.
spec fn is_well_behind(worker: Worker, salary: Cents) -> Bool {
  any lower: Cents {
    lower < salary <= worker.top_salary()
      and worker.take_home(lower) - worker.take_home(salary) >= 100 + 2 * wobble_of(worker.system)
  }
}

spec fn misses_none(worker: Worker, traps: [Trap], to: Cents) -> Bool {
  every salary: Cents {
    if salary <= to and is_well_behind(worker, salary) {
      any trap in traps { trap.has(salary) }
    }
  }
}

spec fn ends_by(trap: Trap, salary: Cents) -> Bool { trap.recovery is some(end) and end <= salary }

spec fn are_apart(traps: [Trap]) -> Bool {
  every later in 0..traps.size {
    every earlier in 0..later { ends_by(traps[earlier], traps[later].edge) }
  }
}

pub fn traps_for(worker: Worker) -> List<Trap> {
  claim never panics
  claim every trap in result { is_real(worker, trap) }
  claim every trap in result { is_measured(worker, trap) }
  claim misses_none(worker, result, to: worker.top_salary())
  claim are_apart(result)

  corners = corners_for(worker)
  var traps = List<Trap>(), open: Trap? = none
  var peak: Cents = 0, previous: Cents = 0
  for at, corner in corners {
    invariant peak <= previous and previous == (if at == 0 { 0 } else { corners[at - 1] })
    invariant if open is some(trap) {
      is_real(worker, trap)
        and trap.edge == peak
        and trap.bottom <= previous
        and trap.recovery is none
        and worker.take_home(previous) < worker.take_home(peak)
    }

    // The peak is the best so far, and the open trap has the deepest loss since.
    invariant 0 <= worker.take_home(peak) - worker.take_home(previous) <= depth_of(open)
    invariant none_beats(worker, worker.take_home(peak), previous)
    invariant none_loses_more(worker, depth_of(open), peak, previous)

    // The traps that have closed are right, and account for all that's below the peak.
    invariant every trap in traps { is_real(worker, trap) and is_measured(worker, trap) }
    invariant every trap in traps { ends_by(trap, peak) }
    invariant misses_none(worker, traps, to: peak)

    proof are_neighbors(worker, corners, at)
    proof hides_nothing_between(worker, previous, corner)
    best = worker.take_home(peak)
    loss = best - worker.take_home(corner)
    if loss <= 0 {
      if open.take() is some(trap) {
        traps.push(closed(worker, trap, previous, corner))
      } else {
        proof is_no_trap(worker, peak, previous, corner)
      }

      peak = corner
    } else if loss >= least_loss and loss > (open?.loss else 0) {
      open = Trap { edge: peak, bottom: corner, loss }
    }

    previous = corner
  }

  prove previous == worker.top_salary()
  if open is some(trap) { traps.push(trap) }
  traps
}

pub fn is_in_trap(worker: Worker, salary: Cents) -> Bool {
  require salary <= worker.top_salary()
  claim if is_well_behind(worker, salary) { result }
  claim if result {
    any lower: Cents {
      lower < salary and worker.take_home(lower) > worker.take_home(salary)
    }
  }

  traps_for(worker).any(trap => trap.catches(worker, salary))
}

// Gives a trap its recovery, which lies between two corners.
fn closed(worker: Worker, trap: Trap, from: Cents, to: Cents) -> Trap {
  proved require is_real(worker, trap) and trap.bottom <= from <= to <= worker.top_salary()
  proved require has_no_corner_between(worker, from, to)
  proved require worker.take_home(from) < worker.take_home(trap.edge) <= worker.take_home(to)
  proved require worker.take_home(trap.edge) - worker.take_home(from) <= trap.loss
  proved require none_beats(worker, worker.take_home(trap.edge), from)
  proved require none_loses_more(worker, trap.loss, trap.edge, from)
  claim result.edge == trap.edge and ends_by(result, to)
  claim is_real(worker, result) and is_measured(worker, result)
  claim every salary: Cents {
    if trap.edge < salary <= to and is_well_behind(worker, salary) { result.has(salary) }
  }

  best = worker.take_home(trap.edge)
  recovery = last_salary_where(salary => worker.take_home(salary) < best, from, to) + 1
  proof keeps_at_most_the_raise(worker, recovery - 1, recovery)
  proof hides_nothing_between(worker, from, recovery)
  proof is_no_trap(worker, recovery, recovery, to)
  Trap { ..trap, recovery }
}
