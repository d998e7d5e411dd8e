// Credits go by income after pension, so saving more can win one back and leave more in hand too.
import ./corners { corners_for }
import ./money { Cents, Rate, dollar, full_rate, percent }
import ./payslip { Worker }

const rate_step = percent / 10

pub data Escape { pension_rate: Rate, gain: Int }

// Returns the lowest rate, in whole steps, whose share of a salary is at least `to_save`.
fn rate_to_save(to_save: Cents, salary: Cents) -> Rate {
  require 0 < to_save <= salary
  claim result % rate_step == 0
  claim (result - rate_step) * salary < to_save * full_rate <= result * salary

  (to_save * full_rate).ceil_div(salary * rate_step) * rate_step
}

// Tries the rates that bring income down to each corner below it, and returns the best of them.
pub fn pension_escape(worker: Worker, salary: Cents) -> Escape? {
  require salary <= worker.top_salary()
  claim never panics
  claim if result is some(found) {
    saver = Worker { ..worker, pension_rate: found.pension_rate }
    found.pension_rate > worker.pension_rate
      and found.gain >= dollar
      and saver.take_home(salary) == worker.take_home(salary) + found.gain
  }

  // No higher rate that's tried leaves more in hand. If none is suggested, none gains a dollar.
  claim every corner in corners_for(worker) {
    if corner < salary {
      pension_rate = rate_to_save(worker.gross(salary) - worker.income(corner), salary)
      in_hand = Worker { ..worker, pension_rate }.take_home(salary)
      pension_rate <= worker.pension_rate
        or in_hand <= worker.take_home(salary) + (result?.gain else (dollar - 1))
    }
  }

  var best: Escape? = none
  for corner in corners_for(worker) {
    if corner >= salary { break }
    pension_rate = rate_to_save(worker.gross(salary) - worker.income(corner), salary)
    gain = Worker { ..worker, pension_rate }.take_home(salary) - worker.take_home(salary)
    if pension_rate > worker.pension_rate and gain >= dollar and gain > (best?.gain else 0) {
      best = Escape { pension_rate, gain }
    }
  }

  best
}
