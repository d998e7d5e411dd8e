// Works forward, from a salary to take-home pay.
import ./bands { Band, max_bands, tax_keeps_pace }
import ./money { Cents, Rate, max_cents, rate_on, room_beside, share }
import ./reliefs { Children, Relief }
import ./system { Contribution, System, max_rules }

part proofs/payslip

const max_lines = 1 + max_bands + 2 * max_rules

// This is all that turns a salary into take-home pay. `pension_rate` is a share of the salary.
pub data Worker { system: System, pension_rate: Rate = 0, children: Children = 0, bonus: Cents = 0 }

// No higher salary than this has a payslip.
pub fn Worker.top_salary(self) -> Cents {
  claim result + @bonus == 2_000_000_00

  room_beside(@bonus)
}

// Contributions go by this.
pub fn Worker.gross(self, salary: Cents) -> Cents {
  require salary <= @top_salary()

  salary + @bonus
}

pub fn Worker.pension(self, salary: Cents) -> Cents {
  claim result == rate_on(salary, @pension_rate)

  share(salary, @pension_rate)
}

// Income is salary plus bonus, less pension. Allowances, tax and credits all go by it.
pub fn Worker.income(self, salary: Cents) -> Cents {
  require salary <= @top_salary()
  claim result + rate_on(salary, @pension_rate) == salary + @bonus

  @gross(salary) - @pension(salary)
}

pub fn Worker.worth(self, relief: Relief, salary: Cents) -> Cents {
  require salary <= @top_salary()

  relief.worth(@children, @income(salary))
}

fn Worker.total_relief(self, reliefs: [Relief], income: Cents) -> Int {
  claim result >= 0

  reliefs.sum(relief => relief.worth(@children, income))
}

pub fn Worker.taxable(self, salary: Cents) -> Cents {
  require salary <= @top_salary()
  spec allowed = @system.allowances.sum(rule => rule.worth(@children, @income(salary)))
  claim if allowed >= @income(salary) { result == 0 } else { result + allowed == @income(salary) }

  income = @income(salary)
  max(income - @total_relief(@system.allowances, income), 0)
}

// This is the payslip's last line alone, for searches and curves that need a great many of them.
pub fn Worker.take_home(self, salary: Cents) -> Int {
  require salary <= @top_salary()

  // This loose limit only serves to show that callers' sums can't overflow.
  claim -max_lines * max_cents <= result <= max_lines * max_cents

  (gross, income, taxable) = (@gross(salary), @income(salary), @taxable(salary))
  tax = @system.schedule.bands.sum(band => band.charge(taxable))
  contributions = @system.contributions.sum(contribution => contribution.band.charge(gross))
  income - tax - contributions + @total_relief(@system.credits, income)
}

// No allowance, credit or contribution changes between the two salaries.
pub fn Worker.is_only_taxed(self, less: Cents, more: Cents) -> Bool {
  require less <= more <= @top_salary()

  @system.allowances.all(rule => @worth(rule, less) == @worth(rule, more))
    and @system.credits.all(rule => @worth(rule, less) == @worth(rule, more))
    and @system.contributions.all(
      rule => rule.band.charge(@gross(less)) == rule.band.charge(@gross(more))
    )
}

pub type Source = bonus | pension(Rate) | tax(Band) | contribution(Contribution) | credit(Relief)
pub data Line { source: Source, amount: Cents }

// There's a line for every rule, even if it comes to nothing, so a worker's payslips line up.
pub type Payslip {
  pub readonly salary: Cents,
  pub readonly bonus: Cents,
  pub readonly deductions: List<Line>,
  pub readonly credits: List<Line>,
  pub readonly take_home: Int,
}
  claim @take_home == @salary + @bonus - total(@deductions) + total(@credits)
  claim @deductions.size + @credits.size <= max_lines

pub spec fn total(lines: [Line]) -> Int { lines.sum(line => line.amount) }

// This is a band's rate on the part of an amount that's inside it.
spec fn due(band: Band, amount: Cents) -> Int {
  rate_on(Int(amount).clamp(band.from, band.to) - band.from, band.rate)
}

pub fn Worker.payslip(self, salary: Cents) -> Payslip {
  require salary <= @top_salary()
  claim never panics
  claim result.salary == salary
    and result.bonus == @bonus
    and result.take_home == @take_home(salary)

  // The deductions are the pension, then each band's tax, then each contribution, and nothing else.
  spec first_contribution = 1 + @system.schedule.bands.size
  claim result.deductions.size == first_contribution + @system.contributions.size
  claim result.deductions[0] == Line { source: :pension(@pension_rate), amount: @pension(salary) }
  claim every at, band in @system.schedule.bands {
    line = result.deductions[1 + at]
    line.source == :tax(band) and line.amount == due(band, @taxable(salary))
  }

  claim every at, rule in @system.contributions {
    line = result.deductions[first_contribution + at]
    line.source == :contribution(rule) and line.amount == due(rule.band, salary + @bonus)
  }

  claim result.credits.size == @system.credits.size
  claim every at, rule in @system.credits {
    line = result.credits[at]
    line.source == :credit(rule) and line.amount == rule.worth(@children, @income(salary))
  }

  // Nobody pays more in tax than their taxable income, or contributes on pay that's over a cap.
  claim total(result.deductions[1..first_contribution]) <= @taxable(salary)
  claim every line in result.deductions {
    if line.source is :contribution(rule) {
      line.amount <= rate_on(rule.band.to - rule.band.from, rule.band.rate)
    }
  }

  (gross, income, taxable) = (@gross(salary), @income(salary), @taxable(salary))
  pension: List<Line> = [Line { source: :pension(@pension_rate), amount: @pension(salary) }]
  taxes =
    @system.schedule.bands.map(band => Line { source: :tax(band), amount: band.charge(taxable) })
  contributions = @system.contributions.map(rule => Line {
    source: :contribution(rule),
    amount: rule.band.charge(gross),
  })

  credits = @system.credits.map(rule => Line {
    source: :credit(rule),
    amount: rule.worth(@children, income),
  })

  deductions = pension + taxes + contributions
  proof tax_keeps_pace(@system.schedule, 0, taxable)
  Payslip { salary, bonus: @bonus, deductions, credits, take_home: @take_home(salary) }
}
