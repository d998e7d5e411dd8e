// The steps of a waterfall, which lead from a salary to its take-home pay.
import ../rules/payslip { Payslip, Source, total }
import ../rules/reliefs { Children }

pub data Step { source: Source, from: Int, to: Int }

pub fn Step.change(self) -> Int { @to - @from }

spec fn level_after(steps: [Step], salary: Int) -> Int { steps.last()?.to else salary }

spec fn are_joined(steps: [Step], salary: Int) -> Bool {
  every i in 0..steps.size {
    steps[i].from == (if i == 0 { salary } else { steps[i - 1].to })
  }
}

pub fn steps_of(slip: Payslip) -> List<Step> {
  claim never panics
  claim result.size == 1 + slip.deductions.size + slip.credits.size
  claim are_joined(result, slip.salary) and level_after(result, slip.salary) == slip.take_home

  claim result[0] == Step { source: :bonus, from: slip.salary, to: slip.salary + slip.bonus }

  // Each line has its own step, which goes down by a deduction's amount, or up by a credit's.
  claim every at, line in slip.deductions {
    step = result[1 + at]
    step.source == line.source and step.to == step.from - line.amount
  }

  claim every at, line in slip.credits {
    step = result[1 + slip.deductions.size + at]
    step.source == line.source and step.to == step.from + line.amount
  }

  var level: Int = slip.salary + slip.bonus
  var steps: List<Step> = [Step { source: :bonus, from: slip.salary, to: level }]
  for at, line in slip.deductions {
    invariant level == slip.salary + slip.bonus - total(slip.deductions[..at])
    invariant are_joined(steps, slip.salary) and level_after(steps, slip.salary) == level

    steps.push(Step { source: line.source, from: level, to: level - line.amount })
    level -= line.amount
  }

  for at, line in slip.credits {
    invariant level == slip.salary + slip.bonus - total(slip.deductions) + total(slip.credits[..at])
    invariant are_joined(steps, slip.salary) and level_after(steps, slip.salary) == level

    steps.push(Step { source: line.source, from: level, to: level + line.amount })
    level += line.amount
  }

  steps
}

// Returns the steps that are drawn. A credit that has been lost is news, but a band that hasn't
// been reached isn't.
pub fn steps_to_show(slip: Payslip, children: Children) -> List<Step> {
  claim every step in result { steps_of(slip).has(step) }
  claim every step in steps_of(slip) { step.from == step.to or result.has(step) }
  claim are_joined(result, slip.salary) and level_after(result, slip.salary) == slip.take_home

  steps_of(slip).filter(step => is_worth_showing(step, children))
}

fn is_worth_showing(step: Step, children: Children) -> Bool {
  step.change() != 0 or (step.source is :credit(rule) and rule.in_full(children) > 0)
}
