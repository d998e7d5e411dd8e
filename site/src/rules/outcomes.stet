// Weighs job offers against each other.
import fields
import ./goals { Goal }
import ./jobs { Extras, Measure, Terms }
import ./money { Cents, rate_on }
import ./payslip { Worker }
import ./reliefs { Children }
import ./rounding { Rounded, Rounding, is_explained_ask, is_round_ask, round_salary_to_ask }
import ./shortlist { Offer }
import ./system { System }
import ./traps { is_in_trap }

// `behind` is the gap to the best offer, by the measure that they're compared by.
pub data Outcome {
  offer: Offer,
  pension: Cents,
  employer_payment: Cents,
  take_home: Int,
  cash_left: Int,
  total_value: Int,
  is_trapped: Bool,
  behind: Int,
  ask: Rounded?,
}

pub Outcome is fields.Fields

spec fn Outcome.value(self, measure: Measure) -> Int {
  if measure == :cash_left { @cash_left } else { @total_value }
}

spec fn has_own_figures(outcome: Outcome, system: System, children: Children) -> Bool {
  Terms { salary, pension_rate, extras } = outcome.offer.terms.value
  Extras { bonus, match_rate, costs } = extras.value
  hired = Worker { system, pension_rate, children, bonus }
  outcome.take_home == hired.take_home(salary)
    and outcome.is_trapped == is_in_trap(hired, salary)
    and outcome.pension == rate_on(salary, pension_rate)
    and outcome.employer_payment == rate_on(salary, min(pension_rate, match_rate))
    and outcome.cash_left == outcome.take_home - costs
    and outcome.total_value == outcome.cash_left + outcome.pension + outcome.employer_payment
}

// Each offer has its own terms, but they share the tax system and the children.
pub fn outcomes_of(
  offers: [Offer],
  system: System,
  children: Children,
  measure: Measure,
  rounding: Rounding,
) -> List<Outcome> {
  claim never panics
  claim result.size == offers.size
  claim every at, offer in offers {
    result[at].offer == offer and has_own_figures(result[at], system, children)
  }

  // Making up what an offer is behind brings it level with some offer, and leaves none ahead of it.
  claim every outcome in result {
    any leader in result {
      outcome.value(measure) + outcome.behind == leader.value(measure)
    }
  }

  claim every outcome in result {
    every other in result {
      outcome.value(measure) + outcome.behind >= other.value(measure)
    }
  }

  // An offer that's behind is told the lowest salary that makes that up, in the chosen steps if any
  // of them will do. No other is told any.
  claim every outcome in result {
    job = outcome.offer.terms.value.job(system, children)
    goal = Goal { job, measure, target: outcome.value(measure) + outcome.behind }
    if outcome.behind == 0 {
      outcome.ask is none
    } else {
      own = outcome.offer.terms.value.salary
      is_round_ask(outcome.ask?.salary, goal, own, rounding)
        and is_explained_ask(outcome.ask, goal, own, rounding)
    }
  }

  jobs = offers.map(offer => offer.terms.value.job(system, children))
  salaries = offers.map(offer => offer.terms.value.salary)
  values = List.filled_by(offers.size, at => jobs[at].value(measure, salaries[at]))
  best = values.max() else return []
  List.filled_by(offers.size, at => {
    (job, salary) = (jobs[at], salaries[at])
    behind = best - values[at]
    ask = if behind > 0 {
      round_salary_to_ask(Goal { job, measure, target: best }, salary, rounding)
    } else {
      none
    }

    Outcome {
      offer: offers[at],
      pension: job.worker.pension(salary),
      employer_payment: job.employer_payment(salary),
      take_home: job.worker.take_home(salary),
      cash_left: job.value(:cash_left, salary),
      total_value: job.value(:total_value, salary),
      is_trapped: is_in_trap(job.worker, salary),
      behind,
      ask,
    }
  })
}
