// Workers for the other tests to share.
import random
import ./bands { Band, Schedule, max_bands }
import ./countries { Country }
import ./money { Cents, Rate, full_rate, max_cents }
import ./payslip { Worker }
import ./reliefs { Relief, Withdrawal, max_children }
import ./system { Contribution, System, max_rules }

// This worker has two children, and pays 5% into a pension.
pub fn parent_in(country: Country, bonus: Cents = 0) -> Worker {
  Worker { system: country.system(), pension_rate: 500, children: 2, bonus }
}

// A toy's amounts are at most $20, so a test can try it at every cent.
pub type ToyCents = Int where 0 <= it <= 2000
pub type ToyChildren = Int where 0 <= it <= 3
pub type ToyKind = allowance | band | contribution | credit

pub data ToyRule {
  kind: ToyKind,
  amount: ToyCents,
  limit: ToyCents,
  rate: Rate,
  withdrawal: Withdrawal,
  is_per_child: Bool,
}

pub data Toy {
  rules: [ToyRule; 6],
  first_rate: Rate,
  pension_rate: Rate,
  children: ToyChildren,
  bonus: ToyCents,
}

pub fn Toy.worker(self) -> Worker {
  var built = System { schedule: Schedule.flat(@first_rate) }
  for rule in @rules {
    ToyRule { amount, limit, rate, withdrawal, is_per_child, .. } = rule
    relief = Relief { name: "Toy", amount, is_per_child, withdrawal, limit, fade_rate: rate }
    band = Band { from: limit, to: limit + amount + 1, rate }
    match rule.kind {
      :allowance => built.allowances.push(relief)
      :band => built.schedule.add_top(limit, rate)
      :contribution => built.contributions.push(Contribution { name: "Toy", band })
      :credit => built.credits.push(relief)
    }
  }

  Worker { system: built, pension_rate: @pension_rate, children: @children, bonus: @bonus }
}

// Unlike a toy, this has amounts of a real size, and may have as many rules as the page allows.
pub fn full_size_worker(seed: u32) -> Worker {
  var rng = random.new(seed)
  reach = if rng.chance(0.5) { max_cents } else { 150_000_00 }
  var built = System { schedule: Schedule.flat(any_rate(edit rng)) }
  for from in List.filled_by(rng.below(max_bands), _ => rng.below(reach)).sorted() {
    built.schedule.add_top(from, any_rate(edit rng))
  }

  for _ in 0..rng.between(0, max_rules) { built.allowances.push(any_relief(edit rng, reach)) }
  for _ in 0..rng.between(0, max_rules) { built.credits.push(any_relief(edit rng, reach)) }
  for _ in 0..rng.between(0, max_rules) {
    from = rng.below(reach)
    band = Band { from, to: rng.between(from + 1, reach), rate: any_rate(edit rng) }
    built.contributions.push(Contribution { name: "Fund {from}", band })
  }

  Worker { system: built, pension_rate: any_rate(edit rng), children: rng.between(0, max_children) }
}

// Most rates are low, so that traps are climbed out of. The extremes make level stretches.
fn any_rate(edit rng: random.Rng) -> Rate {
  match rng.below(10) {
    0 => 0
    1 => full_rate
    2 | 3 => rng.below(full_rate)
    else => rng.below(full_rate / 4)
  }
}

fn any_relief(edit rng: random.Rng, reach: Cents) -> Relief {
  limit = rng.between(0, reach)
  Relief {
    name: "Relief {limit}",
    amount: rng.between(0, reach / 40),
    is_per_child: rng.chance(0.3),
    withdrawal: Withdrawal.all[rng.below(Withdrawal.all.size)],
    limit,
    fade_rate: any_rate(edit rng),
  }
}
