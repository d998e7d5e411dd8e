// Three invented tax systems to start from.
import ./bands { Band, Schedule }
import ./money { dollar, percent }
import ./reliefs { Relief }
import ./system { Contribution, System }

pub table Country | title: Str  | summary: Str {
  cliffland       | "Cliffland" | "Two credits stop dead."
  slopia          | "Slopia"    | "Nothing stops, but the fades pile up."
  flatmark        | "Flatmark"  | "One rate, and a dividend for all."
}

pub fn Country.system(self) -> System {
  match self {
    :cliffland => cliffland()
    :slopia => slopia()
    :flatmark => flatmark()
  }
}

// Returns none for rules that someone has made their own.
pub fn country_of(rules: System) -> Country? {
  Country.all.first_where(country => country.system() == rules)
}

fn cliffland() -> System {
  System {
    allowances: [fading("Personal allowance", 12_000, over: 100_000, rate: 50)],
    schedule: schedule(10, [(10_000, 20), (45_000, 40), (130_000, 45)]),
    contributions: [
      contribution("Social insurance", rate: 8, from: 10_000, to: 70_000),
      contribution("Health fund", rate: 2, from: 0, to: 40_000),
    ],
    credits: [
      fading("Low-pay credit", 3000, over: 18_000, rate: 20),
      per_child(stopping("Child credit", 1800, over: 57_000)),
      per_child(stopping("Childcare grant", 1500, over: 85_500)),
    ],
  }
}

fn slopia() -> System {
  System {
    allowances: [lasting("Personal allowance", 9000), per_child(lasting("Child allowance", 1000))],
    schedule: schedule(20, [(50_000, 35)]),
    contributions: [contribution("Social insurance", rate: 10, from: 8000, to: 80_000)],
    credits: [
      fading("Housing credit", 11_000, over: 20_000, rate: 50),
      per_child(fading("Child credit", 4500, over: 26_000, rate: 45)),
    ],
  }
}

fn flatmark() -> System {
  System {
    schedule: schedule(33, []),
    credits: [lasting("Citizen's dividend", 6000), per_child(lasting("Child dividend", 2000))],
  }
}

// These helpers take whole dollars and whole percents.

fn schedule(first_rate: Int, higher_bands: [(Int, Int)]) -> Schedule {
  var built = Schedule.flat(first_rate * percent)
  for (from, rate) in higher_bands { built.add_top(from * dollar, rate * percent) }
  built
}

fn contribution(name: Str, rate: Int, from: Int, to: Int) -> Contribution {
  Contribution { name, band: Band { from: from * dollar, to: to * dollar, rate: rate * percent } }
}

fn lasting(name: Str, amount: Int) -> Relief { Relief { name, amount: amount * dollar } }

fn stopping(name: Str, amount: Int, over: Int) -> Relief {
  Relief { ..lasting(name, amount), withdrawal: :stops, limit: over * dollar }
}

fn fading(name: Str, amount: Int, over: Int, rate: Int) -> Relief {
  Relief {
    ..lasting(name, amount),
    withdrawal: :fades,
    limit: over * dollar,
    fade_rate: rate * percent,
  }
}

fn per_child(relief: Relief) -> Relief { Relief { ..relief, is_per_child: true } }
