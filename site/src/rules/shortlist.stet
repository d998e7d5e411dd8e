// Job offers that are kept to be weighed against each other.
import fields
import json { Json }
import ./money { Cents, Rate }
import ./payslip { Worker }

pub data Offer { id: Int, name: Text, salary: Cents, pension_rate: Rate }

pub type Shortlist { pub readonly offers: List<Offer> = [], last_id: Int = 0 }
  // No two offers share an id, so renaming or removing one never touches another.
  // allow(slow-guard): offers are kept one at a time by hand, and links have none.
  claim every at, offer in @offers {
    offer.id <= @last_id and (every earlier in 0..at { @offers[earlier].id != offer.id })
  }

pub Shortlist is Json

pub fn Shortlist.new() -> Shortlist { Shortlist {} }

pub fn Shortlist.has(self, salary: Cents, pension_rate: Rate) -> Bool {
  @offers.any(offer => offer.salary == salary and offer.pension_rate == pension_rate)
}

pub fn Shortlist.add(edit self, salary: Cents, pension_rate: Rate) {
  spec is_new = every offer in old @offers {
    (offer.salary, offer.pension_rate) != (salary, pension_rate)
  }

  claim @offers.size == old @offers.size + (if is_new { 1 } else { 0 })
  claim @offers[..old @offers.size] == old @offers
  claim any offer in @offers { (offer.salary, offer.pension_rate) == (salary, pension_rate) }

  if @has(salary, pension_rate) { return }
  @last_id += 1
  @offers.push(Offer { id: @last_id, name: "Offer {@last_id}", salary, pension_rate })
}

pub fn Shortlist.rename(edit self, id: Int, name: Str) {
  claim @offers.size == old @offers.size
  claim every at, was in old @offers {
    @offers[at] == (if was.id == id { Offer { ..was, name } } else { was })
  }

  for edit offer in @offers {
    if offer.id == id { offer.name = name }
  }
}

pub fn Shortlist.remove(edit self, id: Int) {
  claim @offers == (old @offers).filter(offer => offer.id != id)

  @offers.retain(offer => offer.id != id)
}

// `behind` is how much less the offer takes home than the best one does.
pub data Outcome { offer: Offer, pension: Cents, take_home: Int, behind: Int = 0 }
pub Outcome is fields.Fields

// Each offer has its own pension, but they share the worker's tax system and children.
pub fn Shortlist.outcomes(self, worker: Worker) -> List<Outcome> {
  claim never panics
  claim result.size == @offers.size
  claim every at, offer in @offers {
    hired = Worker {
      system: worker.system,
      pension_rate: offer.pension_rate,
      children: worker.children,
    }

    result[at].offer == offer
      and result[at].pension == hired.pension(offer.salary)
      and result[at].take_home == hired.take_home(offer.salary)
  }

  // Making up what an offer is behind brings it level with some offer, and leaves none ahead of it.
  claim every outcome in result {
    any best in result { outcome.take_home + outcome.behind == best.take_home }
  }

  claim every outcome in result {
    every other in result { outcome.take_home + outcome.behind >= other.take_home }
  }

  outcomes = @offers.map(offer => {
    hired = Worker { ..worker, pension_rate: offer.pension_rate }
    Outcome {
      offer,
      pension: hired.pension(offer.salary),
      take_home: hired.take_home(offer.salary),
    }
  })

  best = outcomes.map(outcome => outcome.take_home).max() else return []
  outcomes.map(outcome => Outcome { ..outcome, behind: best - outcome.take_home })
}
