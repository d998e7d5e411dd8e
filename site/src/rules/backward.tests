import ./bands { Band, Schedule }
import ./money { full_rate, max_cents }
import ./samples { Toy, full_size_worker, parent_in }
import ./system { Contribution, System }

test "a take-home amount leads back to its salary" {
  expect salary_for(parent_in(:cliffland), 49_440_00) == 58_000_00
  expect salary_for(parent_in(:cliffland), 49_440_01) == 58_001_00
}

test "one cent more than the top of a cliff takes a salary on the far side of it" {
  // At $60,000 she takes home $50,800. The cliff costs $3,600, which she earns back at 49%.
  expect salary_for(parent_in(:cliffland), 50_800_00) == 60_000_00
  expect salary_for(parent_in(:cliffland), 50_800_01) == 67_347_00
}

test "the top of a cliff is found when it's between two dollars" {
  // With a 7% pension, the child credit stops above $61,290.32, which takes home $50,696.77.
  var worker = Worker { ..parent_in(:cliffland), pension_rate: 700 }
  expect salary_for(worker, 50_696_77) == 61_290_32

  // Now no salary on the far side catches up.
  worker.system.schedule.set_rate(2, 10_000)
  worker.system.schedule.set_rate(3, 10_000)
  expect salary_for(worker, 50_696_77) == 61_290_32
}

test "the salary that's found leaves out the bonus, and the two stay within the limit" {
  expect salary_for(parent_in(:cliffland, bonus: 3000_00), 50_000_00) == 55_648_00
  expect salary_for(parent_in(:cliffland, bonus: 60_000_00), 1_057_550_00) == 1_940_000_00
  expect salary_for(parent_in(:cliffland, bonus: 60_000_00), 1_057_550_01) is none
  expect salary_for(parent_in(:cliffland, bonus: max_cents), max_cents) is none
}

test "a target that credits already meet needs no salary" {
  expect salary_for(parent_in(:cliffland), 9000_00) == 0
}

test "a target above what a 100% band leaves is out of reach" {
  var worker = parent_in(:cliffland)
  worker.system.schedule.set_rate(3, 10_000)
  expect salary_for(worker, worker.take_home(max_cents) + 1) is none
}

test "a target just above a 100% band is refused without trying every dollar" {
  // A test's steps are limited, and trying every dollar for each of these would use them up.
  var worker = parent_in(:cliffland)
  worker.system.schedule.set_rate(3, 10_000)
  for over in 1..=100 {
    expect salary_for(worker, worker.take_home(max_cents) + over) is none
  }
}

// Each of these takes all that's left of a high earner's raise.
type Leveler = band | pension | contribution

test "however pay levels off, a hundred searches just above its best fit in a test's steps" {
  var worker = full_size_worker(u32(each(0..40)))
  (top, leveler) = (worker.system.schedule.top(), each(Leveler.band, :pension, :contribution))
  match leveler {
    :band => worker.system.schedule.set_rate(worker.system.schedule.bands.size - 1, full_rate)
    :pension => worker.pension_rate = full_rate
    :contribution => {
      worker.pension_rate = 0
      band = Band { ..top, rate: full_rate - top.rate }
      worker.system.contributions = [Contribution { name: "The rest", band }]
    }
  }

  best = corners_for(worker).map(corner => worker.take_home(corner)).max() else panic("no corners")

  // Rates that cancel out still round apart, so within the wobble any dollar may be the answer.
  margin = if leveler == :contribution { wobble_of(worker.system) } else { 0 }
  for over in 1..=100 {
    target = min(best + margin + over, max_cents)
    found = salary_for(worker, target)
    expect if found is some(salary) { worker.take_home(salary) >= target } else { best < target }
  }
}

test "it finds what trying every dollar and every corner finds" (toy: Toy, dollars: u8) {
  worker = toy.worker()
  target = max(worker.take_home(Int(dollars) * 100), 0)
  top = max_cents - worker.bonus
  var lowest = 0
  while lowest <= top and worker.take_home(lowest) < target { lowest += 100 }
  for corner in corners_for(worker) {
    if worker.take_home(corner) >= target { lowest = min(lowest, corner) }
  }

  expect salary_for(worker, target) == (if lowest <= top { some(lowest) } else { none })
}

test "even a target of nothing is out of reach, if the bonus costs more than it brings" {
  fund = Contribution { name: "Fund", band: Band { from: 0, to: 1, rate: 5000 } }
  system = System { schedule: Schedule.flat(0), contributions: [fund, fund] }
  expect salary_for(Worker { system, pension_rate: full_rate, bonus: 1 }, 0) is none
}
