import ./samples { Toy, full_size_worker, parent_in }

test "each of Cliffland's cutoffs opens a trap" {
  // The first loss is earned back at 49 cents in the dollar, and the second at 57.
  [first, second] = traps_for(parent_in(:cliffland)) else panic("there should be two")
  expect (first.edge, first.bottom, first.loss) == (60_000_00, 60_000_01, 3599_99)
  expect (second.edge, second.bottom, second.loss) == (90_000_00, 90_000_01, 2999_99)
  expect (first.recovery else 0) / dollar == 67_346 and (second.recovery else 0) / dollar == 95_263
  expect first.has(60_000_01) and not first.has(60_000_00) and not first.has(67_347_00)
  expect first.has(67_346_94) and not first.has(67_346_95)
}

test "fades that pile up make a trap with no cutoff" {
  // From $26,000 to $42,000 the rates add up to 125%, then to 75% until $46,000, and then to 30%.
  [trap] =
    traps_for(Worker { ..parent_in(:slopia), pension_rate: 0 }) else panic("there should be one")
  expect trap.edge == 26_000_00 and trap.loss == 4000_00
  expect (trap.recovery else 0) / dollar == 50_285
}

test "a second cutoff before the recovery deepens the same trap" {
  var worker = parent_in(:cliffland)
  worker.system.credits[2].limit = 57_950_00
  [trap] = traps_for(worker) else panic("there should be one")
  expect (trap.edge, trap.bottom, trap.loss) == (60_000_00, 61_000_01, 6109_99)
}

test "a trap may have no way out" {
  var worker = parent_in(:cliffland)
  worker.system.schedule.set_rate(2, 10_000)
  worker.system.schedule.set_rate(3, 10_000)
  expect traps_for(worker).map(trap => (trap.edge, trap.recovery)) == [(60_000_00, none)]
}

test "a dip is a trap once it reaches a dollar" {
  // With no tax, the cent that loses the credit is kept.
  var worker = Worker { ..parent_in(:flatmark), pension_rate: 0 }
  worker.system.schedule.set_rate(0, 0)
  worker.system.credits[0].withdrawal = :stops
  worker.system.credits[0].amount = 100
  expect traps_for(worker).is_empty()
  worker.system.credits[0].amount = 101
  expect traps_for(worker)
    == [Trap { edge: 50_000_00, bottom: 50_000_01, loss: 100, recovery: 50_001_01 }]
}

test "a trap can start at no salary, or one cent below the largest" {
  var worker = Worker { ..parent_in(:flatmark), pension_rate: 0 }
  for edit credit in worker.system.credits { credit.withdrawal = :stops }
  worker.system.credits[0].limit = 0
  worker.system.credits[1].limit = max_cents - 1
  [first, last] = traps_for(worker) else panic("there should be two")
  expect (first.edge, first.loss) == (0, 5999_99) and (first.recovery else 0) / dollar == 8955
  expect last == Trap { edge: max_cents - 1, bottom: max_cents, loss: 3999_99 }
  expect last.has(max_cents)
}

test "a flat tax has no traps" { expect traps_for(parent_in(:flatmark)).is_empty() }

test "traps agree with trying every cent, but for the wobble of rounding" (toy: Toy) {
  // A toy's payslip rounds at most 14 times, each time by half a cent, and two are compared.
  wobble = 14
  worker = toy.worker()
  traps = traps_for(worker)
  var best = worker.take_home(0)
  for salary in 0..5000 {
    take_home = worker.take_home(salary)
    is_trapped = traps.any(trap => trap.has(salary))
    if best - take_home >= least_loss + 2 * wobble { expect is_trapped }
    if traps.first_where(trap => trap.has(salary)) is some(trap) {
      expect take_home <= worker.take_home(trap.edge) + wobble
      expect worker.take_home(trap.edge) - take_home <= trap.loss + wobble
    }

    best = max(best, take_home)
  }
}

test "full-size traps agree with a sweep up to the largest salary" (seed: u32, bonus: Cents) {
  worker = Worker { ..full_size_worker(seed), bonus: each(0, bonus) }
  top = max_cents - worker.bonus
  (traps, wobble) = (traps_for(worker), wobble_of(worker.system))

  // The step is odd, so that the lines round in different ways. Near a trap's ends and its bottom,
  // every cent is tried.
  var salaries = List.filled_by(top / 499_37, i => i * 499_37) + [top]
  for trap in traps {
    for middle in [trap.edge, trap.bottom, trap.recovery else top] {
      salaries.append(List.filled_by(201, i => (middle + i - 100).clamp(0, top)))
    }
  }

  var best = worker.take_home(0), deepest = List.filled(traps.size, 0)
  for salary in salaries.sorted() {
    take_home = worker.take_home(salary)
    best = max(best, take_home)
    if traps.find_where(trap => trap.has(salary)) is some(at) {
      at_edge = worker.take_home(traps[at].edge)
      expect best <= at_edge + wobble
      deepest[at] = max(deepest[at], at_edge - take_home)
    } else {
      expect best - take_home < least_loss + 2 * wobble
    }
  }

  for at, trap in traps { expect trap.loss <= deepest[at] <= trap.loss + wobble }
}
