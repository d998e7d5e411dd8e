// The search for the lowest salary that reaches a goal. Working backward, asking for more and
// rounding all use it, and differ only in which salaries they try.
import ./corners { are_neighbors, corners_for, has_no_corner_between }
import ./jobs { Job, Measure }
import ./money { Cents, dollar, max_cents }
import ./payslip { Worker, tax_alone_is_no_trap }
import ./proofs/straightness { Span, shares_stay_straight }
import ./search { last_salary_where }
import ./wobble { is_straight_between_corners, wobble_of }

part proofs/goals

// The gap between the salaries that a search tries, in cents.
pub type Step = Int where dollar <= it <= max_cents

// The job is to be worth the target or more, by the measure.
pub data Goal { job: Job, measure: Measure, target: Int }

// With no job costs, cash left is take-home pay.
pub fn take_home_goal(worker: Worker, target: Cents) -> Goal {
  Goal { job: Job { worker }, measure: :cash_left, target }
}

fn Goal.value(self, salary: Cents) -> Int { @job.value(@measure, salary) }

pub spec fn Goal.is_reached_at(self, salary: Cents) -> Bool {
  salary <= @job.worker.top_salary() and @job.value(@measure, salary) >= @target
}

pub spec fn Goal.multiples_fall_short(self, step: Step, above: Int, to: Int) -> Bool {
  every salary: Cents {
    if above < salary <= to and salary % step == 0 { not @is_reached_at(salary) }
  }
}

// Returns the lowest salary over `above` that reaches the goal, of the step's multiples and the
// corners that `may_stop_at` accepts.
pub fn Goal.lowest_salary(
  self,
  step: Step,
  above: Cents,
  may_stop_at: fn(Cents) -> Bool,
) -> Cents? {
  claim never panics
  claim terminates
  claim if result is some(found) {
    found > above
      and @is_reached_at(found)
      and (found % step == 0 or (corners_for(@job.worker).has(found) and may_stop_at(found)))
  }

  spec passed = (result else max_cents + 1) - 1
  claim @multiples_fall_short(step, above, to: passed)
  claim every corner in corners_for(@job.worker) {
    if above < corner <= passed and may_stop_at(corner) { not @is_reached_at(corner) }
  }

  corners = corners_for(@job.worker)
  var from = above
  for at, corner in corners {
    invariant from == (if at == 0 { above } else { max(above, corners[at - 1]) })
    invariant @multiples_fall_short(step, above, to: from)
    invariant every earlier in corners[..at] {
      if earlier > above and may_stop_at(earlier) { not @is_reached_at(earlier) }
    }

    if corner <= from { continue }
    proof are_neighbors(@job.worker, corners, at)
    if @ceiling_between(from, corner) >= @target {
      if @multiple_between(step, from, corner) is some(found) { return found }
      if @value(corner) >= @target and may_stop_at(corner) { return corner }
    }

    from = corner
  }

  none
}

// Looks above `from`, and as far as the next corner.
fn Goal.multiple_between(self, step: Step, from: Cents, to: Cents) -> Cents? {
  proved require from <= to <= @job.worker.top_salary()
  proved require has_no_corner_between(@job.worker, from, to)
  claim if result is some(found) {
    from < found <= to and found % step == 0 and @is_reached_at(found)
  }

  claim @multiples_fall_short(step, above: from, to: (result else to + 1) - 1)

  // Halving rules out what it can at each end. Rounding decides the multiples that are left, which
  // are few unless the value is nearly level.
  low = last_salary_where(end => @ceiling_between(from, end) < @target, from, to)
  high = if @value(to) >= @target {
    to
  } else {
    last_salary_where(start => @ceiling_between(start, to) >= @target, low, to)
  }

  for steps in low / step + 1..=high / step {
    if @value(steps * step) >= @target { return steps * step }
  }

  none
}

// In total value, each of the two pension payments adds a cent of rounding to that of take-home
// pay.
fn Goal.wobble(self) -> Int {
  wobble_of(@job.worker.system) + (if @measure == :total_value { 2 } else { 0 })
}

spec fn Goal.stays_under(self, ceiling: Int, from: Cents, to: Cents) -> Bool {
  every salary: Cents {
    if from <= salary <= min(to, @job.worker.top_salary()) { @value(salary) <= ceiling }
  }
}

// This saves trying every dollar where the value is level and just short.
fn Goal.ceiling_between(self, from: Cents, to: Cents) -> Int {
  require from <= to <= @job.worker.top_salary()
  claim if has_no_corner_between(@job.worker, from, to) { @stays_under(result, from, to) }

  if @job.worker.is_only_taxed(from, to) {
    proof only_grows(self, from, to)
    return @value(to)
  }

  proof hides_no_peak(self, from, to)
  max(@value(from), @value(to)) + @wobble()
}
