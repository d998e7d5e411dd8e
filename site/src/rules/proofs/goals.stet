// Carries what's proved of take-home pay between corners over to both measures.
part of goals

proof fn only_grows(goal: Goal, from: Cents, to: Cents) {
  require from <= to <= goal.job.worker.top_salary() and goal.job.worker.is_only_taxed(from, to)
  claim goal.stays_under(goal.value(to), from, to)

  prove every at: Cents {
    if from <= at <= to { goal.value(at) <= goal.value(to) }
  } by {
    tax_alone_is_no_trap(goal.job.worker, from, at, to)
  }
}

proof fn hides_no_peak(goal: Goal, from: Cents, to: Cents) {
  require from <= to <= goal.job.worker.top_salary()

  spec is_smooth = has_no_corner_between(goal.job.worker, from, to)
  spec high = max(goal.value(from), goal.value(to)) + goal.wobble()
  claim if is_smooth { goal.stays_under(high, from, to) }

  prove every at: Cents {
    if is_smooth and from < at < to { goal.value(at) <= high }
  } by {
    value_is_straight(goal, Span { from, at, to })
  }
}

proof fn value_is_straight(goal: Goal, span: Span) {
  require span.to <= goal.job.worker.top_salary()
  require has_no_corner_between(goal.job.worker, span.from, span.to)
  claim span.is_straight(salary => goal.value(salary), goal.wobble())

  Span { from, at, to } = span
  (job, worker) = (goal.job, goal.job.worker)
  own = (worker.pension(from), worker.pension(at), worker.pension(to))
  matched = (job.employer_payment(from), job.employer_payment(at), job.employer_payment(to))
  is_straight_between_corners(worker, span)
  shares_stay_straight(span, (from, at, to), own, worker.pension_rate, 0)
  shares_stay_straight(span, (from, at, to), matched, min(job.match_rate, worker.pension_rate), 0)
}
