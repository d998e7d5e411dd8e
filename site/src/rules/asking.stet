// Finds the salary to ask for, at which a job would catch up with a better one.
import ./corners { are_neighbors, corners_for, has_no_corner_between }
import ./jobs { Job, Measure }
import ./money { Cents, dollar }
import ./search { last_salary_where }
import ./wobble { wobble_of }

spec fn dollars_fall_short(job: Job, measure: Measure, target: Int, above: Int, to: Int) -> Bool {
  every salary: Cents {
    if above < salary <= min(to, job.worker.top_salary()) and salary % 100 == 0 {
      job.value(measure, salary) < target
    }
  }
}

// The salary that's asked for reaches the target, and no lower one in whole dollars above the job's
// own does. If none is asked for, that goes for every salary within the limit.
pub spec fn is_lowest_ask(
  ask: Cents?,
  job: Job,
  measure: Measure,
  target: Int,
  own: Cents,
) -> Bool {
  top = job.worker.top_salary()
  salary = ask else return dollars_fall_short(job, measure, target, above: own, to: top)
  own < salary <= top
    and salary % 100 == 0
    and job.value(measure, salary) >= target
    and dollars_fall_short(job, measure, target, above: own, to: salary - 1)
}

pub fn salary_to_ask(job: Job, measure: Measure, target: Int, own: Cents) -> Cents? {
  claim never panics
  claim terminates
  claim is_lowest_ask(result, job, measure, target, own)

  corners = corners_for(job.worker)
  var from = own
  for corner in corners {
    if corner <= from { continue }
    if ask_between(job, measure, target, from, corner) is some(found) { return found }
    from = corner
  }

  none
}

// Looks above `from`, and as far as the next corner.
fn ask_between(job: Job, measure: Measure, target: Int, from: Cents, to: Cents) -> Cents? {
  if ceiling_between(job, measure, from, to) < target { return none }

  // Halving rules out what it can at each end. Rounding decides the dollars that are left, which
  // are few unless the value is nearly level.
  low = last_salary_where(end => ceiling_between(job, measure, from, end) < target, from, to)
  high = last_salary_where(start => ceiling_between(job, measure, start, to) >= target, low, to)
  for dollars in low / dollar + 1..=high / dollar {
    if job.value(measure, dollars * dollar) >= target { return dollars * dollar }
  }

  none
}

// Each of the two pension payments adds a cent of rounding to that of take-home pay.
fn value_wobble(job: Job) -> Int { wobble_of(job.worker.system) + 2 }

fn ceiling_between(job: Job, measure: Measure, from: Cents, to: Cents) -> Int {
  proved require from <= to <= job.worker.top_salary()
  proved require has_no_corner_between(job.worker, from, to)
  claim every salary: Cents {
    if from <= salary <= to { job.value(measure, salary) <= result }
  }

  if job.worker.is_only_taxed(from, to) { return job.value(measure, to) }
  max(job.value(measure, from), job.value(measure, to)) + value_wobble(job)
}
