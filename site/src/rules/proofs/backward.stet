// Carries what the search finds of whole dollars and corners over to every other salary.
part of backward

proof fn cents_fall_short(worker: Worker, target: Cents, below: Int) {
  require dollars_fall_short(worker, target, below)
  require every corner in corners_for(worker) {
    if corner < below { worker.take_home(corner) < target }
  }

  claim all_fall_short(worker, target, to: below - dollar)

  top = worker.top_salary()
  prove every salary: Cents {
    if salary <= min(below - dollar, top) {
      worker.take_home(salary) < target + wobble_of(worker.system)
    }
  } by {
    // The whole dollars on each side of it fall short.
    (floor, ceiling) = (salary / dollar * dollar, (salary + dollar - 1) / dollar * dollar)
    falls_short_between(worker, target, floor, salary, min(ceiling, top))
  }
}

// Pay is straight from each corner to the next, so if those and both ends fall short, no salary
// between them beats the target by the wobble.
proof fn falls_short_between(worker: Worker, target: Cents, from: Cents, at: Cents, to: Cents) {
  require from <= at <= to <= worker.top_salary()
  require worker.take_home(from) < target and worker.take_home(to) < target
  require every corner in corners_for(worker) {
    if from < corner < to { worker.take_home(corner) < target }
  }

  claim worker.take_home(at) < target + wobble_of(worker.system)
  decreases to - from

  if corners_for(worker).first_where(it => from < it < to) is some(corner) {
    if at <= corner {
      falls_short_between(worker, target, from, at, corner)
    } else {
      falls_short_between(worker, target, corner, at, to)
    }
  } else {
    hides_nothing_between(worker, from, to)
  }
}
