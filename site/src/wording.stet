// Puts the rules' answers into words.
import ./notation { dollars, percentage }
import ./rules/blame { blame_for }
import ./rules/money { Cents, max_cents }
import ./rules/payslip { Source, Worker }
import ./rules/reliefs { Relief }
import ./rules/traps { Trap }

pub const shared_limit = "Salary and bonus together are at most {dollars(max_cents)}."

pub fn title_of(source: Source) -> Text {
  match source {
    :bonus => "Bonus"
    :pension(_) => "Pension"
    :tax(band) => "Tax at {percentage(band.rate)}"
    :contribution(rule) => rule.name
    :credit(rule) => rule.name
  }
}

// Says how a payslip's line was worked out.
pub fn working_of(source: Source, worker: Worker, salary: Cents) -> Text {
  match source {
    :bonus => "no pension taken"
    :pension(rate) => "{percentage(rate)} of {dollars(salary)}"
    :tax(band) => "on {dollars(band.slice(worker.taxable(salary)))}"
    :contribution(rule) => {
      gross = worker.gross(salary)
      cap = if rule.band.has_top() and gross >= rule.band.to { ", capped" } else { "" }
      "{percentage(rule.band.rate)} of {dollars(rule.band.slice(gross))}{cap}"
    }
    :credit(rule) => state_of(rule, worker, salary)
  }
}

pub fn state_of(relief: Relief, worker: Worker, salary: Cents) -> Text {
  (full, worth) = (relief.in_full(worker.children), worker.worth(relief, salary))
  if worth == full {
    if relief.is_per_child { "{worker.children} × {dollars(relief.amount)}" } else { "in full" }
  } else if relief.withdrawal == :stops {
    "{dollars(full)} cut off"
  } else if worth == 0 {
    "{dollars(full)} faded away"
  } else {
    "fading from {dollars(full)}"
  }
}

pub fn cause_of(trap: Trap, worker: Worker) -> Text {
  found = blame_for(trap, worker)
  var causes = found.reliefs.map(relief => "{relief.name} {relief.withdrawal.name}")
  if found.do_rates_lose { causes.push("the rates add up to over 100%") }
  last = causes.pop() else return ""
  if causes.is_empty() { last } else { "{causes.join(", ")} and {last}" }
}
