// Says how far a raise can move income, taxable income and take-home pay.
part of payslip

pub proof fn income_keeps_pace(worker: Worker, less: Cents, more: Cents) {
  require less <= more <= worker.top_salary()
  claim 0 <= worker.income(more) - worker.income(less) <= more - less
}

pub proof fn taxable_only_grows(worker: Worker, less: Cents, more: Cents) {
  require less <= more <= worker.top_salary()
  claim worker.taxable(less) <= worker.taxable(more)
}

// Nobody keeps more than the whole of a raise. Working backward rests on this.
pub proof fn keeps_at_most_the_raise(worker: Worker, less: Cents, more: Cents) {
  require less <= more <= worker.top_salary()
  claim worker.take_home(more) - worker.take_home(less) <= more - less

  (rules, children) = (worker.system, worker.children)
  (low, high) = (worker.income(less), worker.income(more))

  // No credit grows with income, and no contribution shrinks with pay.
  prove every relief in rules.credits {
    relief.worth(children, high) <= relief.worth(children, low)
  }

  (before, after) = (worker.gross(less), worker.gross(more))
  prove every rule in rules.contributions { rule.band.charge(before) <= rule.band.charge(after) }

  // Tax only grows, since taxable income does.
  taxable_only_grows(worker, less, more)
  tax_keeps_pace(rules.schedule, worker.taxable(less), worker.taxable(more))

  // The credits only shrink, and the contributions only grow.
  prove worker.total_relief(rules.credits, high) <= worker.total_relief(rules.credits, low)
    and rules.contributions.sum(rule => rule.band.charge(before))
      <= rules.contributions.sum(rule => rule.band.charge(after))
}

// By themselves, the pension and the tax bands never make a raise cost anything, even a cent.
pub proof fn tax_alone_is_no_trap(worker: Worker, from: Cents, at: Cents, to: Cents) {
  require from <= at <= to <= worker.top_salary() and worker.is_only_taxed(from, to)
  claim worker.take_home(at) <= worker.take_home(to)

  (rules, children) = (worker.system, worker.children)
  (low, high) = (worker.income(at), worker.income(to))
  income_keeps_pace(worker, from, at)
  income_keeps_pace(worker, at, to)
  prove every rule in rules.allowances { rule.worth(children, low) == rule.worth(children, high) }
  prove every rule in rules.credits { rule.worth(children, low) == rule.worth(children, high) }
  prove every rule in rules.contributions {
    rule.band.charge(worker.gross(at)) == rule.band.charge(worker.gross(to))
  }

  taxable_only_grows(worker, at, to)
  tax_keeps_pace(rules.schedule, worker.taxable(at), worker.taxable(to))
}
