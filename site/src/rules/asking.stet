// Finds the salary to ask for, at which a job would catch up with a better one.
import ./corners { are_neighbors, corners_for, has_no_corner_between }
import ./jobs { Job, Measure }
import ./lines { Span, shares_stay_straight }
import ./money { Cents, dollar }
import ./payslip { tax_alone_is_no_trap }
import ./search { last_salary_where }
import ./wobble { is_straight_between_corners, wobble_of }

part proofs/asking

spec fn dollars_fall_short(job: Job, measure: Measure, target: Int, above: Int, to: Int) -> Bool {
  every salary: Cents {
    if above < salary <= min(to, job.worker.top_salary()) and salary % 100 == 0 {
      job.value(measure, salary) < target
    }
  }
}

// The salary that's asked for reaches the target, and no lower one in whole dollars above the job's
// own does. If none is asked for, that goes for every salary within the limit.
pub spec fn is_lowest_ask(
  ask: Cents?,
  job: Job,
  measure: Measure,
  target: Int,
  own: Cents,
) -> Bool {
  top = job.worker.top_salary()
  salary = ask else return dollars_fall_short(job, measure, target, above: own, to: top)
  own < salary <= top
    and salary % 100 == 0
    and job.value(measure, salary) >= target
    and dollars_fall_short(job, measure, target, above: own, to: salary - 1)
}

pub fn salary_to_ask(job: Job, measure: Measure, target: Int, own: Cents) -> Cents? {
  claim never panics
  claim terminates
  claim is_lowest_ask(result, job, measure, target, own)

  corners = corners_for(job.worker)
  var from = own
  for at, corner in corners {
    invariant from == (if at == 0 { own } else { max(own, corners[at - 1]) })
    invariant dollars_fall_short(job, measure, target, above: own, to: from)

    if corner <= from { continue }
    proof are_neighbors(job.worker, corners, at)
    if ask_between(job, measure, target, from, corner) is some(found) { return found }
    from = corner
  }

  none
}

// Looks above `from`, and as far as the next corner.
fn ask_between(job: Job, measure: Measure, target: Int, from: Cents, to: Cents) -> Cents? {
  proved require from <= to <= job.worker.top_salary()
  proved require has_no_corner_between(job.worker, from, to)
  claim if result is none {
    dollars_fall_short(job, measure, target, above: from, to: to)
  } else {
    is_lowest_ask(result, job, measure, target, own: from)
  }

  if ceiling_between(job, measure, from, to) < target { return none }

  // Halving rules out what it can at each end. Rounding decides the dollars that are left, which
  // are few unless the value is nearly level.
  low = last_salary_where(end => ceiling_between(job, measure, from, end) < target, from, to)
  high = last_salary_where(start => ceiling_between(job, measure, start, to) >= target, low, to)
  for dollars in low / dollar + 1..=high / dollar {
    if job.value(measure, dollars * dollar) >= target { return dollars * dollar }
  }

  none
}

// Each of the two pension payments adds a cent of rounding to that of take-home pay.
fn value_wobble(job: Job) -> Int { wobble_of(job.worker.system) + 2 }

spec fn stays_under(job: Job, measure: Measure, ceiling: Int, from: Cents, to: Cents) -> Bool {
  every salary: Cents {
    if from <= salary <= min(to, job.worker.top_salary()) { job.value(measure, salary) <= ceiling }
  }
}

fn ceiling_between(job: Job, measure: Measure, from: Cents, to: Cents) -> Int {
  require from <= to <= job.worker.top_salary()
  claim if has_no_corner_between(job.worker, from, to) {
    stays_under(job, measure, result, from, to)
  }

  if job.worker.is_only_taxed(from, to) {
    proof only_grows(job, measure, from, to)
    return job.value(measure, to)
  }

  proof hides_no_peak(job, measure, from, to)
  max(job.value(measure, from), job.value(measure, to)) + value_wobble(job)
}
