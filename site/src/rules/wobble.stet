// Each line of a payslip is rounded, so take-home pay wobbles by a few cents about the straight
// line between two corners. This file proves how far, which lets a claim that's worked out at the
// corners speak for every salary.
import ./bands { Band, Schedule, slices_add_up, tax_keeps_pace }
import ./corners { enters, has_no_corner_between, is_corner, turns }
import ./money { Cents, rate_on }
import ./payslip { Worker, income_keeps_pace, taxable_only_grows }
import ./proofs/straightness { Span, shares_stay_straight, sums_stay_straight }
import ./reliefs { Relief, relief_only_shrinks }
import ./system { System }

part proofs/wobble

// Returns the most, in cents, by which take-home pay can be off that line. The pension and each
// contribution round once, and a fade has the pension's rounding as well as its own. Tax has its
// own, the pension's and the allowances', and a cent more for each allowance where a band starts.
pub fn wobble_of(rules: System) -> Int {
  claim 3 <= result <= 51

  3 + 3 * rules.allowances.size + rules.contributions.size + 2 * rules.credits.size
}

pub proof fn is_straight_between_corners(worker: Worker, span: Span) {
  require span.to <= worker.top_salary() and has_no_corner_between(worker, span.from, span.to)
  claim span.is_straight(salary => worker.take_home(salary), wobble_of(worker.system))

  income_is_straight(worker, span)
  tax_is_straight(worker, span)
  contributions_are_straight(worker, span)
  reliefs_are_straight(worker, worker.system.credits, span)
  is_made_of_its_parts(worker, span.from)
  is_made_of_its_parts(worker, span.at)
  is_made_of_its_parts(worker, span.to)
}

// So no peak or dip of more than the wobble hides between two corners.
pub proof fn hides_nothing_between(worker: Worker, from: Cents, to: Cents) {
  require from <= to <= worker.top_salary() and has_no_corner_between(worker, from, to)

  spec low = min(worker.take_home(from), worker.take_home(to)) - wobble_of(worker.system)
  spec high = max(worker.take_home(from), worker.take_home(to)) + wobble_of(worker.system)
  claim every at: Cents {
    if from <= at <= to { low <= worker.take_home(at) <= high }
  }

  prove every at: Cents {
    if from < at < to { low <= worker.take_home(at) <= high }
  } by {
    span = Span { from, at, to }
    is_straight_between_corners(worker, span)
  }
}
