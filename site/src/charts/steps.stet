// The steps of a waterfall, which lead from a salary to its take-home pay.
import ../rules/payslip { Payslip, Source, total }

pub data Step { source: Source, from: Int, to: Int }

pub fn Step.change(self) -> Int { @to - @from }

spec fn level_after(steps: [Step], salary: Int) -> Int { steps.last()?.to else salary }

spec fn are_joined(steps: [Step], salary: Int) -> Bool {
  every i in 0..steps.size {
    steps[i].from == (if i == 0 { salary } else { steps[i - 1].to })
  }
}

pub fn steps_of(slip: Payslip) -> List<Step> {
  claim result.size == slip.deductions.size + slip.credits.size
  claim are_joined(result, slip.salary) and level_after(result, slip.salary) == slip.take_home

  var steps = List<Step>(), level: Int = slip.salary
  for at, line in slip.deductions {
    invariant level == slip.salary - total(slip.deductions[..at])
    invariant are_joined(steps, slip.salary) and level_after(steps, slip.salary) == level

    steps.push(Step { source: line.source, from: level, to: level - line.amount })
    level -= line.amount
  }

  for at, line in slip.credits {
    invariant level == slip.salary - total(slip.deductions) + total(slip.credits[..at])
    invariant are_joined(steps, slip.salary) and level_after(steps, slip.salary) == level

    steps.push(Step { source: line.source, from: level, to: level + line.amount })
    level += line.amount
  }

  steps
}
