// What a raise does to take-home pay.
import ./money { Cents, dollar, full_rate, max_cents }
import ./payslip { Source, Worker, keeps_at_most_the_raise }

// Rounding to the cent would blur the share that's kept of a smaller raise.
pub const least_raise = 100 * dollar
pub const most_raise = 100_000 * dollar

pub type Raise = Int where least_raise <= it <= most_raise

// Returns none if the raise would go past the largest salary.
pub fn kept_of(worker: Worker, salary: Cents, raise: Raise) -> Int? {
  claim if result is some(kept) { kept <= raise }

  raised = try Cents.of(salary + raise)
  proof keeps_at_most_the_raise(worker, salary, raised)
  worker.take_home(raised) - worker.take_home(salary)
}

// `change` is what one line of the payslip does to take-home pay.
pub data Effect { source: Source, change: Int }

// Returns the lines that differ between the payslips for two salaries.
pub fn effects_of(worker: Worker, salary: Cents, raised: Cents) -> List<Effect> {
  (before, after) = (worker.payslip(salary), worker.payslip(raised))
  var effects = List<Effect>()
  for at, line in after.deductions {
    effects.push(Effect { source: line.source, change: before.deductions[at].amount - line.amount })
  }

  for at, line in after.credits {
    effects.push(Effect { source: line.source, change: line.amount - before.credits[at].amount })
  }

  effects.filter(effect => effect.change != 0)
}

// Returns a rate, which is negative for a loss.
pub fn share_kept(kept: Int, raise: Raise) -> Int {
  (kept * full_rate + raise / 2).floor_div(raise)
}

expect share_kept(200_00, 300_00) == 6667 and share_kept(-200_00, 300_00) == -6667
