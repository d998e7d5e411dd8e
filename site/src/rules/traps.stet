// A trap is a stretch of salaries that take home less than some lower salary does.
import ./corners { corners_for }
import ./money { Cents, dollar, max_cents }
import ./payslip { Worker }
import ./search { last_salary_where }

// Each line of a payslip is rounded, so take-home pay wobbles by a few cents. That isn't a trap.
const least_loss = dollar

// Pay is at its best at the salary `edge`, is `loss` lower at `bottom`, and has caught up again at
// `recovery`, if it ever does.
pub data Trap { edge: Cents, bottom: Cents, loss: Int, recovery: Cents? = none }

pub fn Trap.has(self, salary: Cents) -> Bool { @edge < salary < (@recovery else max_cents + 1) }

spec fn is_real(worker: Worker, trap: Trap) -> Bool {
  best = worker.take_home(trap.edge)
  trap.edge < trap.bottom
    and trap.loss == best - worker.take_home(trap.bottom)
    and trap.loss >= 100
    and (if trap.recovery is some(salary) {
      salary > trap.bottom and worker.take_home(salary) >= best
    } else {
      true
    })
}

pub fn traps_for(worker: Worker) -> List<Trap> {
  claim every trap in result { is_real(worker, trap) }

  corners = corners_for(worker)
  var traps = List<Trap>(), open: Trap? = none
  var peak: Cents = 0, previous: Cents = 0
  for at, corner in corners {
    invariant peak <= previous and previous == (if at == 0 { 0 } else { corners[at - 1] })
    invariant if open is some(trap) {
      is_real(worker, trap)
        and trap.edge == peak
        and trap.bottom <= previous
        and worker.take_home(previous) < worker.take_home(peak)
    }

    best = worker.take_home(peak)
    loss = best - worker.take_home(corner)
    if loss <= 0 {
      if open.take() is some(trap) {
        last_behind =
          last_salary_where(salary => worker.take_home(salary) < best, from: previous, to: corner)
        traps.push(Trap { ..trap, recovery: last_behind + 1 })
      }

      peak = corner
    } else if loss >= least_loss and loss > (open?.loss else 0) {
      open = Trap { edge: peak, bottom: corner, loss }
    }

    previous = corner
  }

  if open is some(trap) { traps.push(trap) }
  traps
}
