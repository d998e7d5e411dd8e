// What a raise does to take-home pay.
import ./money { Cents, dollar, full_rate, max_cents }
import ./payslip { Source, Worker, keeps_at_most_the_raise, total }

// Rounding to the cent would blur the share that's kept of a smaller raise.
pub const least_raise = 100 * dollar
pub const most_raise = 100_000 * dollar

pub type Raise = Int where least_raise <= it <= most_raise

// Returns none if the raise would go past the largest salary.
pub fn kept_of(worker: Worker, salary: Cents, raise: Raise) -> Int? {
  claim never panics
  claim if result is some(kept) { kept <= raise }
  claim (result is none) == (salary + raise + worker.bonus > max_cents)
  claim if result is some(kept) {
    worker.take_home(salary) + kept == worker.take_home(salary + raise)
  }

  raised = salary + raise
  if raised > worker.top_salary() { return none }
  proof keeps_at_most_the_raise(worker, salary, raised)
  worker.take_home(raised) - worker.take_home(salary)
}

// `change` is what one line of the payslip does to take-home pay.
pub data Effect { source: Source, change: Int }

spec fn net(effects: [Effect]) -> Int { effects.sum(effect => effect.change) }

// Returns the lines that differ between the payslips for two salaries.
pub fn effects_of(worker: Worker, salary: Cents, raised: Cents) -> List<Effect> {
  require max(salary, raised) <= worker.top_salary()
  claim never panics
  claim worker.take_home(salary) + (raised - salary) + net(result) == worker.take_home(raised)

  // Each line that changes is there, under its own name and with its own change.
  spec was = worker.payslip(salary)
  claim every at, line in worker.payslip(raised).deductions {
    change = was.deductions[at].amount - line.amount
    change == 0 or result.has(Effect { source: line.source, change })
  }

  claim every at, line in worker.payslip(raised).credits {
    change = line.amount - was.credits[at].amount
    change == 0 or result.has(Effect { source: line.source, change })
  }

  (before, after) = (worker.payslip(salary), worker.payslip(raised))
  var effects = List<Effect>()
  for at, line in after.deductions {
    invariant net(effects) == total(before.deductions[..at]) - total(after.deductions[..at])

    effects.push(Effect { source: line.source, change: before.deductions[at].amount - line.amount })
  }

  spec deducted = net(effects)
  for at, line in after.credits {
    invariant net(effects) == deducted + total(after.credits[..at]) - total(before.credits[..at])

    effects.push(Effect { source: line.source, change: line.amount - before.credits[at].amount })
  }

  prove every at, line in after.deductions {
    effects[at]
      == Effect { source: line.source, change: before.deductions[at].amount - line.amount }
  }

  effects.filter(effect => effect.change != 0)
}

// Returns a rate, which is negative for a loss.
pub fn share_kept(kept: Int, raise: Raise) -> Int {
  (kept * full_rate + raise / 2).floor_div(raise)
}

expect share_kept(200_00, 300_00) == 6667 and share_kept(-200_00, 300_00) == -6667
