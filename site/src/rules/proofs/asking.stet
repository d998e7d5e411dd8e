// Carries what's proved of take-home pay between corners over to both measures.
part of asking

proof fn only_grows(job: Job, measure: Measure, from: Cents, to: Cents) {
  require from <= to <= job.worker.top_salary() and job.worker.is_only_taxed(from, to)
  claim stays_under(job, measure, job.value(measure, to), from, to)

  prove every at: Cents {
    if from <= at <= to { job.value(measure, at) <= job.value(measure, to) }
  } by {
    tax_alone_is_no_trap(job.worker, from, at, to)
  }
}

proof fn hides_no_peak(job: Job, measure: Measure, from: Cents, to: Cents) {
  require from <= to <= job.worker.top_salary()

  spec is_smooth = has_no_corner_between(job.worker, from, to)
  spec high = max(job.value(measure, from), job.value(measure, to)) + value_wobble(job)
  claim if is_smooth { stays_under(job, measure, high, from, to) }

  prove every at: Cents {
    if is_smooth and from < at < to { job.value(measure, at) <= high }
  } by {
    value_is_straight(job, measure, Span { from, at, to })
  }
}

proof fn value_is_straight(job: Job, measure: Measure, span: Span) {
  require span.to <= job.worker.top_salary()
  require has_no_corner_between(job.worker, span.from, span.to)
  claim span.is_straight(salary => job.value(measure, salary), value_wobble(job))

  Span { from, at, to } = span
  worker = job.worker
  own = (worker.pension(from), worker.pension(at), worker.pension(to))
  matched = (job.employer_payment(from), job.employer_payment(at), job.employer_payment(to))
  is_straight_between_corners(worker, span)
  shares_stay_straight(span, (from, at, to), own, worker.pension_rate, 0)
  shares_stay_straight(span, (from, at, to), matched, min(job.match_rate, worker.pension_rate), 0)
}
