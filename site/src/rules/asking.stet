// Finds the salary to ask for, at which a job would catch up with a better one.
import ./corners { are_neighbors, corners_for, has_no_corner_between }
import ./cutoffs { cutoffs_for, is_cutoff }
import ./jobs { Job, Measure }
import ./money { Cents, dollar, max_cents }
import ./payslip { tax_alone_is_no_trap }
import ./proofs/straightness { Span, shares_stay_straight }
import ./search { last_salary_where }
import ./wobble { is_straight_between_corners, wobble_of }

part proofs/asking

// A search only tries the multiples of its step, which is in cents.
pub type Step = Int where dollar <= it <= max_cents

spec fn multiples_fall_short(
  job: Job,
  measure: Measure,
  target: Int,
  step: Step,
  above: Int,
  to: Int,
) -> Bool {
  every salary: Cents {
    if above < salary <= min(to, job.worker.top_salary()) and salary % step == 0 {
      job.value(measure, salary) < target
    }
  }
}

// The salary that's asked for reaches the target, and no lower multiple of the step above the job's
// own does. If none is asked for, that goes for every multiple within the limit.
pub spec fn is_lowest_ask(
  ask: Cents?,
  job: Job,
  measure: Measure,
  target: Int,
  own: Cents,
  step: Step,
) -> Bool {
  top = job.worker.top_salary()
  salary = ask else return multiples_fall_short(job, measure, target, step, above: own, to: top)
  own < salary <= top
    and salary % step == 0
    and job.value(measure, salary) >= target
    and multiples_fall_short(job, measure, target, step, above: own, to: salary - 1)
}

// It's above the job's own salary, is a whole dollar or a cutoff, and reaches the target.
spec fn would_do(salary: Cents, job: Job, measure: Measure, target: Int, own: Cents) -> Bool {
  own < salary <= job.worker.top_salary()
    and (salary % 100 == 0 or is_cutoff(job.worker, salary))
    and job.value(measure, salary) >= target
}

// It's the lowest salary that would do, and is none only if there's no such salary.
pub spec fn is_exact_ask(ask: Cents?, job: Job, measure: Measure, target: Int, own: Cents) -> Bool {
  (if ask is some(asked) { would_do(asked, job, measure, target, own) } else { true })
    and (every salary: Cents {
      if would_do(salary, job, measure, target, own) { ask is some(asked) and asked <= salary }
    })
}

// The whole dollars on each side of a cutoff may both fall short, though the cutoff doesn't.
pub fn exact_salary_to_ask(job: Job, measure: Measure, target: Int, own: Cents) -> Cents? {
  claim never panics
  claim terminates
  claim is_exact_ask(result, job, measure, target, own)

  whole = salary_to_ask(job, measure, target, own)
  cutoff = cutoffs_for(job.worker)
      .map(it => it.salary)
      .filter(salary => salary > own and job.value(measure, salary) >= target)
      .min()
    else return whole
  min(cutoff, whole else cutoff)
}

// Returns the lowest multiple of the step that reaches the target.
pub fn salary_to_ask(
  job: Job,
  measure: Measure,
  target: Int,
  own: Cents,
  step: Step = dollar,
) -> Cents? {
  claim never panics
  claim terminates
  claim is_lowest_ask(result, job, measure, target, own, step)

  corners = corners_for(job.worker)
  var from = own
  for at, corner in corners {
    invariant from == (if at == 0 { own } else { max(own, corners[at - 1]) })
    invariant multiples_fall_short(job, measure, target, step, above: own, to: from)

    if corner <= from { continue }
    proof are_neighbors(job.worker, corners, at)
    if ask_between(job, measure, target, step, from, corner) is some(found) { return found }
    from = corner
  }

  none
}

// Looks above `from`, and as far as the next corner.
fn ask_between(
  job: Job,
  measure: Measure,
  target: Int,
  step: Step,
  from: Cents,
  to: Cents,
) -> Cents? {
  proved require from <= to <= job.worker.top_salary()
  proved require has_no_corner_between(job.worker, from, to)
  claim if result is none {
    multiples_fall_short(job, measure, target, step, above: from, to: to)
  } else {
    is_lowest_ask(result, job, measure, target, own: from, step: step)
  }

  if ceiling_between(job, measure, from, to) < target { return none }

  // Halving rules out what it can at each end. Rounding decides the multiples that are left, which
  // are few unless the value is nearly level.
  low = last_salary_where(end => ceiling_between(job, measure, from, end) < target, from, to)
  high = last_salary_where(start => ceiling_between(job, measure, start, to) >= target, low, to)
  for steps in low / step + 1..=high / step {
    if job.value(measure, steps * step) >= target { return steps * step }
  }

  none
}

// Each of the two pension payments adds a cent of rounding to that of take-home pay.
fn value_wobble(job: Job) -> Int { wobble_of(job.worker.system) + 2 }

spec fn stays_under(job: Job, measure: Measure, ceiling: Int, from: Cents, to: Cents) -> Bool {
  every salary: Cents {
    if from <= salary <= min(to, job.worker.top_salary()) { job.value(measure, salary) <= ceiling }
  }
}

fn ceiling_between(job: Job, measure: Measure, from: Cents, to: Cents) -> Int {
  require from <= to <= job.worker.top_salary()
  claim if has_no_corner_between(job.worker, from, to) {
    stays_under(job, measure, result, from, to)
  }

  if job.worker.is_only_taxed(from, to) {
    proof only_grows(job, measure, from, to)
    return job.value(measure, to)
  }

  proof hides_no_peak(job, measure, from, to)
  max(job.value(measure, from), job.value(measure, to)) + value_wobble(job)
}
