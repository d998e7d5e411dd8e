// A slow, plain model for the searches to be compared with.
import ./jobs { Job, Measure }
import ./money { Cents }
import ./payslip { Worker }
import ./reliefs { Relief }

// This follows the README's words, and shares no arithmetic with the rules.
pub fn plain_value(job: Job, measure: Measure, salary: Int) -> Int {
  Worker { system, pension_rate, children, bonus } = job.worker
  pension = plain_share(salary, pension_rate)
  income = salary + bonus - pension
  taxable = income - system.allowances.sum(rule => plain_worth(rule, children, income))
  var cash = income + system.credits.sum(rule => plain_worth(rule, children, income)) - job.costs
  for band in system.schedule.bands {
    cash -= plain_share(taxable.clamp(band.from, band.to) - band.from, band.rate)
  }

  for band in system.contributions.map(rule => rule.band) {
    cash -= plain_share((salary + bonus).clamp(band.from, band.to) - band.from, band.rate)
  }

  if measure == :cash_left { return cash }
  cash + pension + min(pension, plain_share(salary, job.match_rate))
}

fn plain_share(amount: Int, rate: Int) -> Int { (amount * rate + 5000) / 10_000 }

fn plain_worth(rule: Relief, children: Int, income: Int) -> Int {
  full = rule.amount * (if rule.is_per_child { children } else { 1 })
  if income <= rule.limit or rule.withdrawal == :stays { return full }
  if rule.withdrawal == :stops { return 0 }
  max(full - plain_share(income - rule.limit, rule.fade_rate), 0)
}

pub fn is_plain_cutoff(worker: Worker, salary: Cents) -> Bool {
  (worker.system.credits + worker.system.allowances).any(
    rule => rule.withdrawal == :stops
      and worker.worth(rule, salary) > worker.worth(rule, salary + 1)
  )
}
