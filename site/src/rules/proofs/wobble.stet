// Takes the parts of take-home pay one at a time, and shows how far rounding can bend each.
part of wobble

proof fn is_made_of_its_parts(worker: Worker, salary: Cents) {
  require salary <= worker.top_salary()
  claim worker.take_home(salary)
    == worker.income(salary)
      - taxed(worker, salary)
      - contributed(worker, salary)
      + relieved(worker, worker.system.credits, salary)
}

proof fn income_is_straight(worker: Worker, span: Span) {
  require span.to <= worker.top_salary()
  claim span.is_straight(salary => worker.income(salary), 1)

  Span { from, at, to } = span
  pensions = (worker.pension(from), worker.pension(at), worker.pension(to))
  shares_stay_straight(span, (from, at, to), pensions, worker.pension_rate, 0)
}

spec fn contributed(worker: Worker, salary: Cents) -> Int {
  require salary <= worker.top_salary()

  worker.system.contributions.sum(rule => rule.band.charge(worker.gross(salary)))
}

proof fn contributions_are_straight(worker: Worker, span: Span) {
  require span.to <= worker.top_salary() and has_no_corner_between(worker, span.from, span.to)
  claim span.is_straight(salary => contributed(worker, salary), worker.system.contributions.size)

  // The bonus moves all three salaries along by the same amount.
  (from, at, to) = (worker.gross(span.from), worker.gross(span.at), worker.gross(span.to))
  prove every rule in worker.system.contributions {
    span.lines_up((rule.band.charge(from), rule.band.charge(at), rule.band.charge(to)), 1)
  } by {
    prove rule.band.from < worker.bonus or is_corner(worker, rule.band.from - worker.bonus)
    prove rule.band.to < worker.bonus or is_corner(worker, rule.band.to - worker.bonus)
    charge_is_straight(rule.band, Span { from, at, to })
  }

  sums_stay_straight(
    span,
    worker.system.contributions,
    rule => rule.band.charge(from),
    rule => rule.band.charge(at),
    rule => rule.band.charge(to),
    1,
  )
}

proof fn charge_is_straight(band: Band, span: Span) {
  require not span.from < band.from < span.to and not span.from < band.to < span.to
  claim span.is_straight(salary => band.charge(salary), 1)

  Span { from, at, to } = span
  slices = (band.slice(from), band.slice(at), band.slice(to))
  charges = (band.charge(from), band.charge(at), band.charge(to))
  shares_stay_straight(span, slices, charges, band.rate, 0)
}

spec fn relieved(worker: Worker, reliefs: [Relief], salary: Cents) -> Int {
  require salary <= worker.top_salary()

  income = worker.income(salary)
  reliefs.sum(relief => relief.worth(worker.children, income))
}

proof fn reliefs_are_straight(worker: Worker, reliefs: [Relief], span: Span) {
  require span.to <= worker.top_salary()
  require every relief in reliefs {
    every salary in span.from + 1..span.to { not turns(worker, relief, salary) }
  }

  claim span.is_straight(salary => relieved(worker, reliefs, salary), 2 * reliefs.size)

  (low, middle, high) = (worker.income(span.from), worker.income(span.at), worker.income(span.to))
  children = worker.children
  prove every relief in reliefs {
    span.lines_up(
      (relief.worth(children, low), relief.worth(children, middle), relief.worth(children, high)),
      2,
    )
  } by {
    relief_is_straight(worker, relief, span)
  }

  sums_stay_straight(
    span,
    reliefs,
    relief => relief.worth(children, low),
    relief => relief.worth(children, middle),
    relief => relief.worth(children, high),
    2,
  )
}

proof fn relief_is_straight(worker: Worker, relief: Relief, span: Span) {
  require span.to <= worker.top_salary()
  require every salary in span.from + 1..span.to { not turns(worker, relief, salary) }
  claim span.is_straight(salary => worker.worth(relief, salary), 2)

  Span { from, at, to } = span
  (low, middle, high) = (worker.income(from), worker.income(at), worker.income(to))
  (first, second, last) =
    (worker.worth(relief, from), worker.worth(relief, at), worker.worth(relief, to))
  income_keeps_pace(worker, at, to)
  relief_only_shrinks(relief, worker.children, low, middle)

  // A relief that hardly changes is straight enough. A fade has the pension's rounding and its own.
  if first - last > 1 {
    is_fading_throughout(worker, relief, from, to)
    income_is_straight(worker, span)
    full = relief.in_full(worker.children)
    overs = (low - relief.limit, middle - relief.limit, high - relief.limit)
    shares_stay_straight(
      span,
      overs,
      (full - first, full - second, full - last),
      relief.fade_rate,
      1,
    )
  }
}

// With no corner on the way, only a fade that's under way at both ends can take more than a cent.
proof fn is_fading_throughout(worker: Worker, relief: Relief, from: Cents, to: Cents) {
  require from + 1 < to <= worker.top_salary()
  require worker.worth(relief, from) - worker.worth(relief, to) > 1
  require every salary in from + 1..to { not turns(worker, relief, salary) }
  claim relief.withdrawal == :fades
  claim worker.income(from) >= relief.limit and worker.worth(relief, to) > 0

  prove relief.withdrawal != :stays
  prove not turns(worker, relief, from + 1)

  income_keeps_pace(worker, from, from + 1)
  relief_only_shrinks(relief, worker.children, worker.income(from), worker.income(from + 1))
  prove every salary in from + 1..to { worker.worth(relief, salary + 1) > 0 }

  if worker.income(from) < relief.limit {
    prove every salary in from + 1..to { worker.income(salary + 1) <= relief.limit }
  }
}

// This is taxable income, but that it goes below zero if some allowance is unused.
spec fn uncovered(worker: Worker, salary: Cents) -> Int {
  require salary <= worker.top_salary()

  worker.income(salary) - relieved(worker, worker.system.allowances, salary)
}

proof fn uncovered_is_straight(worker: Worker, span: Span) {
  require span.to <= worker.top_salary() and has_no_corner_between(worker, span.from, span.to)
  claim span.is_straight(salary => uncovered(worker, salary), 1 + 2 * worker.system.allowances.size)

  income_is_straight(worker, span)
  reliefs_are_straight(worker, worker.system.allowances, span)
}

spec fn taxed(worker: Worker, salary: Cents) -> Int {
  require salary <= worker.top_salary()

  worker.system.schedule.tax(worker.taxable(salary))
}

proof fn tax_is_straight(worker: Worker, span: Span) {
  require span.to <= worker.top_salary() and has_no_corner_between(worker, span.from, span.to)
  claim span.is_straight(salary => taxed(worker, salary), 2 + 3 * worker.system.allowances.size)

  Span { from, at, to } = span
  (schedule, count) = (worker.system.schedule, worker.system.allowances.size)
  taxable_only_grows(worker, from, from + 1)
  taxable_only_grows(worker, from + 1, at)
  taxable_only_grows(worker, at, to)

  // No band is entered on the way, so only the one that the span ends in has a charge that changes.
  top = worker.taxable(to)
  if schedule.bands.first_where(band => band.from < top <= band.to) is some(band) {
    stays_in_band(worker, band, from + 1, to)
    grows_slowly(worker, from)
    uncovered_is_straight(worker, span)
    prove worker.taxable(at) == uncovered(worker, at) and top == uncovered(worker, to)
    band_tax_is_straight(
      schedule,
      band,
      span,
      uncovered(worker, from),
      worker.taxable(at),
      top,
      1 + 2 * count,
      count,
    )
  }
}

proof fn stays_in_band(worker: Worker, band: Band, from: Cents, to: Cents) {
  require from <= to <= worker.top_salary() and band.from < worker.taxable(to)
  require every salary in from..to { not enters(worker, band, salary) }
  claim band.from < worker.taxable(from)
  decreases to - from

  if from < to { stays_in_band(worker, band, from + 1, to) }
}

// A cent of salary uncovers itself, and at most a cent more for each allowance that's fading.
proof fn grows_slowly(worker: Worker, salary: Cents) {
  require salary < worker.top_salary() and not is_corner(worker, salary + 1)
  claim uncovered(worker, salary + 1) - uncovered(worker, salary)
    <= 1 + worker.system.allowances.size

  income_keeps_pace(worker, salary, salary + 1)
}

// Taxable income may start as much as `short` below the band, since one cent of salary can carry it
// several cents past the band's start.
proof fn band_tax_is_straight(
  schedule: Schedule,
  band: Band,
  span: Span,
  first: Int,
  middle: Cents,
  last: Cents,
  slack: Int,
  short: Int,
) {
  require schedule.bands.has(band) and slack >= 0 and short >= 0
  require band.from - short <= first <= middle and band.from <= middle <= last <= band.to
  require span.lines_up((first, middle, last), slack)
  claim span.lines_up(
    (schedule.tax(max(first, 0)), schedule.tax(middle), schedule.tax(last)),
    slack + 1 + short,
  )

  base = schedule.tax(band.from)
  taxes_at_its_rate(schedule, band, middle)
  taxes_at_its_rate(schedule, band, last)
  slices = (first - band.from, middle - band.from, last - band.from)
  if first >= band.from {
    taxes_at_its_rate(schedule, band, first)
    shares_stay_straight(
      span,
      slices,
      (band.charge(first), band.charge(middle), band.charge(last)),
      band.rate,
      slack,
    )
  } else {
    as_if = -rate_on(band.from - first, band.rate)
    tax_keeps_pace(schedule, max(first, 0), band.from)
    prove -short <= as_if <= 0
    shares_stay_straight(
      span,
      slices,
      (as_if, band.charge(middle), band.charge(last)),
      band.rate,
      slack,
    )
  }
}

proof fn taxes_at_its_rate(schedule: Schedule, band: Band, taxable: Cents) {
  require schedule.bands.has(band) and band.from <= taxable <= band.to
  claim schedule.tax(taxable) == schedule.tax(band.from) + band.charge(taxable)

  bands = schedule.bands
  if bands.find(band) is some(at) {
    prove every later in 0..bands.size {
      every earlier in 0..later { bands[earlier].to <= bands[later].from }
    }

    sum_differs_at(bands, at, it => it.charge(taxable), it => it.charge(band.from))
  }
}
