// Job offers that are kept to be weighed against each other.
import fields
import format { Flat }
import json { Json }
import ./jobs { Extras, Measure, Terms }
import ./money { Cents, rate_on }
import ./payslip { Worker }
import ./reliefs { Children }
import ./rounding { Rounding, is_explained_ask, is_round_ask, round_salary_to_ask }
import ./system { System }
import ./traps { is_in_trap }

pub data Offer { id: Int, name: Text, terms: Flat<Terms> }

pub type Shortlist { pub readonly offers: List<Offer> = [], last_id: Int = 0 }
  // No two offers share an id, so renaming or removing one never touches another.
  // allow(slow-guard): offers are kept one at a time by hand, and links have none.
  claim every at, offer in @offers {
    offer.id <= @last_id and (every earlier in 0..at { @offers[earlier].id != offer.id })
  }

pub Shortlist is Json

pub fn Shortlist.new() -> Shortlist { Shortlist {} }

pub fn Shortlist.has(self, terms: Terms) -> Bool {
  @offers.any(offer => offer.terms.value == terms)
}

pub fn Shortlist.add(edit self, terms: Terms) {
  spec is_new = every offer in old @offers { offer.terms.value != terms }

  claim @offers.size == old @offers.size + (if is_new { 1 } else { 0 })
  claim @offers[..old @offers.size] == old @offers
  claim any offer in @offers { offer.terms.value == terms }

  if @has(terms) { return }
  @last_id += 1
  @offers.push(Offer { id: @last_id, name: "Offer {@last_id}", terms: Flat(terms) })
}

pub fn Shortlist.rename(edit self, id: Int, name: Str) {
  claim @offers.size == old @offers.size
  claim every at, was in old @offers {
    @offers[at] == (if was.id == id { Offer { ..was, name } } else { was })
  }

  for edit offer in @offers {
    if offer.id == id { offer.name = name }
  }
}

// An offer that was removed, and those that stood on each side of it. Ids alone wouldn't do, since
// a saved list is read even if it isn't in their order.
pub data Removal { offer: Offer, before: List<Offer>, after: List<Offer> }

pub fn Shortlist.remove(edit self, id: Int) -> Removal? {
  claim @offers == (old @offers).filter(offer => offer.id != id)
  claim result?.offer == (old @offers).first_where(offer => offer.id == id)

  at = try @offers.find_where(offer => offer.id == id)
  removed = @offers.remove(at)
  Removal { offer: removed, before: @offers[..at], after: @offers[at..] }
}

// An offer that wasn't in the list at the time is placed by its id, since those count upward.
fn Removal.goes_before(self, other: Offer) -> Bool {
  if @before.any(it => it.id == other.id) { return false }
  @after.any(it => it.id == other.id) or other.id > @offer.id
}

// Whether the other offer has the same terms, and has been kept since the removal.
fn Removal.is_replaced_by(self, other: Offer) -> Bool {
  other.terms == @offer.terms and not @before.has(other) and not @after.has(other)
}

// Returns false if the offer has been replaced.
pub fn Shortlist.put_back(edit self, removal: Removal) -> Bool {
  spec is_kept_again = any other in old @offers {
    other == (Offer { ..removal.offer, id: other.id, name: other.name })
      and not (removal.before + removal.after).has(other)
  }

  claim result == not is_kept_again
  claim result or identical(self, old self)
  claim if result {
    any at, offer in @offers {
      offer == (Offer { ..removal.offer, id: offer.id }) and @offers.without(at) == old @offers
    }
  }

  if @offers.any(other => removal.is_replaced_by(other)) { return false }

  // Ids start again if the browser's storage is cleared, so this one may have been handed out.
  var restored = copy removal.offer
  if @offers.any(other => other.id == restored.id) { restored.id = @last_id + 1 }
  @last_id = max(@last_id, restored.id)
  place = @offers.find_where(other => removal.goes_before(other)) else @offers.size
  @offers.insert(place, restored)
  true
}

pub proof fn undoing_at_once_changes_nothing(list: Shortlist, id: Int) {
  claim identical(removed_and_put_back(list, id), list)
}

spec fn removed_and_put_back(list: Shortlist, id: Int) -> Shortlist {
  var edited = list
  if edited.remove(id) is some(removal) { _ = edited.put_back(removal) }
  edited
}

// `behind` is the gap to the best offer, by the measure that they're compared by. `exact_ask` is
// only there if rounding it up would have fallen short.
pub data Outcome {
  offer: Offer,
  pension: Cents,
  employer_payment: Cents,
  take_home: Int,
  cash_left: Int,
  total_value: Int,
  is_trapped: Bool,
  behind: Int,
  ask: Cents?,
  exact_ask: Cents?,
}

pub Outcome is fields.Fields

spec fn Outcome.value(self, measure: Measure) -> Int {
  if measure == :cash_left { @cash_left } else { @total_value }
}

spec fn has_own_figures(outcome: Outcome, system: System, children: Children) -> Bool {
  Terms { salary, pension_rate, extras } = outcome.offer.terms.value
  Extras { bonus, match_rate, costs } = extras.value
  hired = Worker { system, pension_rate, children, bonus }
  outcome.take_home == hired.take_home(salary)
    and outcome.is_trapped == is_in_trap(hired, salary)
    and outcome.pension == rate_on(salary, pension_rate)
    and outcome.employer_payment == rate_on(salary, min(pension_rate, match_rate))
    and outcome.cash_left == outcome.take_home - costs
    and outcome.total_value == outcome.cash_left + outcome.pension + outcome.employer_payment
}

// Each offer has its own terms, but they share the tax system and the children.
pub fn Shortlist.outcomes(
  self,
  system: System,
  children: Children,
  measure: Measure,
  rounding: Rounding,
) -> List<Outcome> {
  claim never panics
  claim result.size == @offers.size
  claim every at, offer in @offers {
    result[at].offer == offer and has_own_figures(result[at], system, children)
  }

  // Making up what an offer is behind brings it level with some offer, and leaves none ahead of it.
  claim every outcome in result {
    any leader in result {
      outcome.value(measure) + outcome.behind == leader.value(measure)
    }
  }

  claim every outcome in result {
    every other in result {
      outcome.value(measure) + outcome.behind >= other.value(measure)
    }
  }

  // An offer that's behind is told the lowest salary that makes that up, in the chosen steps if any
  // of them will do. No other is told any.
  claim every outcome in result {
    (job, level) =
      (outcome.offer.terms.value.job(system, children), outcome.value(measure) + outcome.behind)
    if outcome.behind == 0 {
      outcome.ask is none and outcome.exact_ask is none
    } else {
      own = outcome.offer.terms.value.salary
      is_round_ask(outcome.ask, job, measure, level, own, rounding)
        and is_explained_ask(outcome.ask, outcome.exact_ask, job, measure, level, own, rounding)
    }
  }

  values = @offers.map(
    offer => offer.terms.value.job(system, children).value(measure, offer.terms.value.salary)
  )
  best = values.max() else return []
  @offers.map(offer => {
    (job, salary) = (offer.terms.value.job(system, children), offer.terms.value.salary)
    behind = best - job.value(measure, salary)
    ask = if behind > 0 { round_salary_to_ask(job, measure, best, salary, rounding) } else { none }
    Outcome {
      offer,
      pension: job.worker.pension(salary),
      employer_payment: job.employer_payment(salary),
      take_home: job.worker.take_home(salary),
      cash_left: job.value(:cash_left, salary),
      total_value: job.value(:total_value, salary),
      is_trapped: is_in_trap(job.worker, salary),
      behind,
      ask: ask?.salary,
      exact_ask: ask?.exact,
    }
  })
}
