// Puts the rules' answers into words.
import ./notation { dollars, percentage }
import ./rules/money { Cents }
import ./rules/payslip { Source, Worker }
import ./rules/reliefs { Relief }
import ./rules/traps { Trap }

pub fn title_of(source: Source) -> Text {
  match source {
    :pension(_) => "Pension"
    :tax(band) => "Tax at {percentage(band.rate)}"
    :contribution(rule) => rule.name
    :credit(rule) => rule.name
  }
}

// Says how a payslip's line was worked out.
pub fn working_of(source: Source, worker: Worker, salary: Cents) -> Text {
  match source {
    :pension(rate) => "{percentage(rate)} of {dollars(salary)}"
    :tax(band) => "on {dollars(band.slice(worker.taxable(salary)))}"
    :contribution(rule) => {
      cap = if rule.band.has_top() and salary >= rule.band.to { ", capped" } else { "" }
      "{percentage(rule.band.rate)} of {dollars(rule.band.slice(salary))}{cap}"
    }
    :credit(rule) => state_of(rule, worker, salary)
  }
}

pub fn state_of(relief: Relief, worker: Worker, salary: Cents) -> Text {
  (full, worth) = (relief.in_full(worker.children), worker.worth(relief, salary))
  if worth == full {
    if relief.is_per_child { "{worker.children} × {dollars(relief.amount)}" } else { "in full" }
  } else if relief.withdrawal == :stops {
    "{dollars(full)} cut off"
  } else if worth == 0 {
    "{dollars(full)} faded away"
  } else {
    "fading from {dollars(full)}"
  }
}

// Names what's lost on the way down to a trap's bottom.
pub fn cause_of(trap: Trap, worker: Worker) -> Text {
  var causes = List<Text>()
  for relief in worker.system.credits + worker.system.allowances {
    // A fade may take one cent at another relief's cutoff, and isn't to blame for that.
    if worker.worth(relief, trap.edge) - worker.worth(relief, trap.bottom) > 1 {
      causes.push("{relief.name} {relief.withdrawal.name}")
    }
  }

  if causes.is_empty() { "the rates add up to over 100%" } else { causes.join(" and ") }
}
