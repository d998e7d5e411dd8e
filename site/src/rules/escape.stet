// Credits go by income after pension, so saving more can win one back and leave more in hand too.
import ./corners { corners_for }
import ./money { Cents, Rate, dollar, full_rate, percent }
import ./payslip { Worker }

const rate_step = percent / 10

pub data Escape { pension_rate: Rate, gain: Int }

// Tries the rates that bring income down to each corner below it, and returns the best of them.
pub fn pension_escape(worker: Worker, salary: Cents) -> Escape? {
  claim never panics
  claim if result is some(found) {
    saver = Worker { ..worker, pension_rate: found.pension_rate }
    found.pension_rate > worker.pension_rate
      and found.gain > 0
      and saver.take_home(salary) == worker.take_home(salary) + found.gain
  }

  var best: Escape? = none
  for corner in corners_for(worker) {
    if corner >= salary { break }
    to_save = salary - worker.income(corner)
    pension_rate = (to_save * full_rate).ceil_div(salary * rate_step) * rate_step
    gain = Worker { ..worker, pension_rate }.take_home(salary) - worker.take_home(salary)
    if pension_rate > worker.pension_rate and gain >= (best?.gain else 0) + dollar {
      best = Escape { pension_rate, gain }
    }
  }

  best
}
