// The bars of a waterfall, which lead from a salary to its take-home pay.
import ../rules/payslip { Payslip, Source, total }
import ../rules/reliefs { Children }

pub data Bar { source: Source, from: Int, to: Int }

pub fn Bar.change(self) -> Int { @to - @from }

spec fn level_after(bars: [Bar], salary: Int) -> Int { bars.last()?.to else salary }

spec fn are_joined(bars: [Bar], salary: Int) -> Bool {
  every i in 0..bars.size {
    bars[i].from == (if i == 0 { salary } else { bars[i - 1].to })
  }
}

pub fn bars_of(slip: Payslip) -> List<Bar> {
  claim never panics
  claim result.size == 1 + slip.deductions.size + slip.credits.size
  claim are_joined(result, slip.salary) and level_after(result, slip.salary) == slip.take_home

  claim result[0] == Bar { source: :bonus, from: slip.salary, to: slip.salary + slip.bonus }

  // Each line has its own bar, which goes down by a deduction's amount, or up by a credit's.
  claim every at, line in slip.deductions {
    bar = result[1 + at]
    bar.source == line.source and bar.to == bar.from - line.amount
  }

  claim every at, line in slip.credits {
    bar = result[1 + slip.deductions.size + at]
    bar.source == line.source and bar.to == bar.from + line.amount
  }

  var level: Int = slip.salary + slip.bonus
  var bars: List<Bar> = [Bar { source: :bonus, from: slip.salary, to: level }]
  for at, line in slip.deductions {
    invariant level == slip.salary + slip.bonus - total(slip.deductions[..at])
    invariant are_joined(bars, slip.salary) and level_after(bars, slip.salary) == level

    bars.push(Bar { source: line.source, from: level, to: level - line.amount })
    level -= line.amount
  }

  for at, line in slip.credits {
    invariant level == slip.salary + slip.bonus - total(slip.deductions) + total(slip.credits[..at])
    invariant are_joined(bars, slip.salary) and level_after(bars, slip.salary) == level

    bars.push(Bar { source: line.source, from: level, to: level + line.amount })
    level += line.amount
  }

  bars
}

// Returns the bars that are drawn. A credit that has been lost is news, but a band that hasn't
// been reached isn't.
pub fn bars_to_show(slip: Payslip, children: Children) -> List<Bar> {
  claim every bar in result { bars_of(slip).has(bar) }
  claim every bar in bars_of(slip) { bar.from == bar.to or result.has(bar) }
  claim are_joined(result, slip.salary) and level_after(result, slip.salary) == slip.take_home

  bars_of(slip).filter(bar => is_worth_showing(bar, children))
}

fn is_worth_showing(bar: Bar, children: Children) -> Bool {
  bar.change() != 0 or (bar.source is :credit(rule) and rule.in_full(children) > 0)
}
