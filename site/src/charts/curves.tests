import ../rules/corners { corners_for }
import ../rules/countries { Country }
import ../rules/money { max_cents }
import ../rules/samples { Toy, parent_in }

// Returns the height at which a line through the points passes a salary.
fn height_at(points: [Point], salary: Int) -> Int {
  after = max(points.partition_point(point => point.salary < salary), 1)
  (left, right) = (points[after - 1], points[after])
  left.value + (right.value - left.value) * (salary - left.salary) / (right.salary - left.salary)
}

test "the take-home curve is right between its points, but for rounding" (toy: Toy) {
  worker = toy.worker()
  points = take_home_curve(worker, corners_for(worker), Scale { low: 0, high: 9000 })
  for salary in 0..9000 by 7 {
    expect (height_at(points, salary) - worker.take_home(salary)).abs() <= 14
  }
}

test "the kept curve is right between its points, to a hundredth of a percent" {
  worker = parent_in(each(Country.cliffland, Country.slopia, Country.flatmark))
  points = kept_curve(worker, corners_for(worker), overview(0, [], max_cents), 2500_00)
  for salary in 0..140_000_00 by 137_00 {
    kept = worker.take_home(salary + 2500_00) - worker.take_home(salary)
    expect (height_at(points, salary) - share_kept(kept, 2500_00)).abs() <= 1
  }
}

test "the kept curve ends where a raise would pass the largest salary" {
  worker = parent_in(:flatmark)
  points = kept_curve(worker, corners_for(worker), overview(max_cents, [], max_cents), 1000_00)
  expect points.last() == Point { salary: 1_999_000_00, value: 6365 }
}

test "a close-up is centered on the salary, unless that's near an end" {
  expect close_up(59_000_00, max_cents) == Scale { low: 45_000_00, high: 75_000_00 }
  expect close_up(0, max_cents).low == 0 and close_up(max_cents, max_cents).high == max_cents
}

test "both curves end where the bonus leaves no more room, however little it leaves" {
  top = each(0, 1, 999, 1000_00, 29_999_99, 30_000_00, 1_940_000_00)
  worker = parent_in(:cliffland, bonus: max_cents - top)
  (corners, span) = (corners_for(worker), each(overview(top, [], top), close_up(top, top)))
  expect take_home_curve(worker, corners, span).last()?.salary == top
  expect kept_curve(worker, corners, span, 1000_00).last()?.salary == Cents.of(top - 1000_00)
}
