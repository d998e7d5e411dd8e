// The points of the two curves, and the stretch of salaries that they cover.
import ../rules/money { Cents, dollar, max_cents }
import ../rules/payslip { Worker }
import ../rules/raises { Raise, kept_of, share_kept }
import ./scale { Scale }

const least_overview = 140_000 * dollar
const close_up_step = 5000 * dollar

pub data Point { salary: Cents, value: Int }

// Returns a stretch from zero that has the salary and every landmark, such as a cutoff.
pub fn overview(salary: Cents, landmarks: [Cents]) -> Scale {
  claim result.has(salary) and (every landmark in landmarks { result.has(landmark) })

  last = landmarks.max() else 0
  needed = max(least_overview, max(salary, last) * 11 / 10)
  Scale { low: 0, high: min(needed, max_cents) }
}

pub fn close_up(salary: Cents) -> Scale {
  middle = (salary + close_up_step / 2) / close_up_step * close_up_step
  low = (middle - 3 * close_up_step).clamp(0, max_cents - 6 * close_up_step)
  Scale { low, high: low + 6 * close_up_step }
}

pub fn take_home_curve(worker: Worker, corners: [Cents], span: Scale) -> List<Point> {
  within(span, corners.map(corner => Int(corner)))
    .map(salary => Point { salary, value: worker.take_home(salary) })
}

// This curve bends wherever either end of the raise meets a corner.
pub fn kept_curve(worker: Worker, corners: [Cents], span: Scale, raise: Raise) -> List<Point> {
  var bends = List<Int>()
  for corner in corners { bends.extend([corner - raise, corner]) }
  within(span, bends).filter_map(salary => Point {
    salary,
    value: share_kept(try kept_of(worker, salary, raise), raise),
  })
}

// Returns the span's ends and the salaries between them, in order.
fn within(span: Scale, salaries: [Int]) -> List<Int> {
  var kept = Set.of(salaries.filter(salary => span.has(salary)))
  kept.add(span.low)
  kept.add(span.high)
  kept.keys().sorted()
}
