// Workers for the other tests to share.
import ./bands { Band, Schedule }
import ./countries { Country }
import ./money { Rate }
import ./payslip { Worker }
import ./reliefs { Relief, Withdrawal }
import ./system { Contribution, System }

// This worker has two children, and pays 5% into a pension.
pub fn parent_in(country: Country) -> Worker {
  Worker { system: country.system(), pension_rate: 500, children: 2 }
}

// A toy's amounts are at most $20, so a test can try it at every cent.
pub type ToyCents = Int where 0 <= it <= 2000
pub type ToyChildren = Int where 0 <= it <= 3
pub type ToyKind = allowance | band | contribution | credit

pub data ToyRule {
  kind: ToyKind,
  amount: ToyCents,
  limit: ToyCents,
  rate: Rate,
  withdrawal: Withdrawal,
  is_per_child: Bool,
}

pub data Toy { rules: [ToyRule; 6], first_rate: Rate, pension_rate: Rate, children: ToyChildren }

pub fn Toy.worker(self) -> Worker {
  var built = System { schedule: Schedule.flat(@first_rate) }
  for rule in @rules {
    ToyRule { amount, limit, rate, withdrawal, is_per_child, .. } = rule
    relief = Relief { name: "Toy", amount, is_per_child, withdrawal, limit, fade_rate: rate }
    band = Band { from: limit, to: limit + amount + 1, rate }
    match rule.kind {
      :allowance => built.allowances.push(relief)
      :band => built.schedule.add_top(limit, rate)
      :contribution => built.contributions.push(Contribution { name: "Toy", band })
      :credit => built.credits.push(relief)
    }
  }

  Worker { system: built, pension_rate: @pension_rate, children: @children }
}
