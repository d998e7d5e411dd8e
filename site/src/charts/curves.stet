// The points of the two curves, and the stretch of salaries that they cover.
import ../rules/money { Cents, dollar }
import ../rules/payslip { Worker }
import ../rules/raises { Raise, kept_of, share_kept }
import ./scale { Scale }

const least_overview = 140_000 * dollar
const close_up_step = 5000 * dollar

// A bonus may leave room for no salary at all. The curves then end before their axis does.
const least_axis = 10 * dollar

pub data Point { salary: Cents, value: Int }

// Returns a stretch from zero that has the salary and every landmark, such as a cutoff.
pub fn overview(salary: Cents, landmarks: [Cents], top: Cents) -> Scale {
  require salary <= top and (every landmark in landmarks { landmark <= top })
  claim result.has(salary) and (every landmark in landmarks { result.has(landmark) })

  last = landmarks.max() else 0
  needed = max(least_overview, max(salary, last) * 11 / 10)
  Scale { low: 0, high: min(needed, max(top, least_axis)) }
}

pub fn close_up(salary: Cents, top: Cents) -> Scale {
  if top < 6 * close_up_step { return overview(salary, [], top) }
  middle = (salary + close_up_step / 2) / close_up_step * close_up_step
  low = (middle - 3 * close_up_step).clamp(0, top - 6 * close_up_step)
  Scale { low, high: low + 6 * close_up_step }
}

pub fn take_home_curve(worker: Worker, corners: [Cents], span: Scale) -> List<Point> {
  within(span, worker.top_salary(), corners.map(corner => Int(corner)))
    .map(salary => Point { salary, value: worker.take_home(salary) })
}

// This curve bends wherever either end of the raise meets a corner.
pub fn kept_curve(worker: Worker, corners: [Cents], span: Scale, raise: Raise) -> List<Point> {
  var bends = List<Int>()
  for corner in corners { bends.extend([corner - raise, corner]) }
  within(span, worker.top_salary(), bends).filter_map(salary => Point {
    salary,
    value: share_kept(try kept_of(worker, salary, raise), raise),
  })
}

// Returns the span's ends and the salaries between them, in order, as far as `top`.
fn within(span: Scale, top: Cents, salaries: [Int]) -> List<Int> {
  var kept = Set.of(salaries.filter(salary => span.has(salary)))
  kept.add(span.low)
  kept.add(span.high)
  kept.keys().filter(salary => salary <= top).sorted()
}
