// Job offers that are kept to be weighed against each other.
import fields
import json { Json }
import ./money { Cents, Rate }
import ./payslip { Worker }

pub data Offer { id: Int, name: Text, salary: Cents, pension_rate: Rate }
pub data Shortlist { offers: List<Offer> = [], last_id: Int = 0 }
pub Shortlist is Json

pub fn Shortlist.has(self, salary: Cents, pension_rate: Rate) -> Bool {
  @offers.any(offer => offer.salary == salary and offer.pension_rate == pension_rate)
}

pub fn Shortlist.add(edit self, salary: Cents, pension_rate: Rate) {
  if @has(salary, pension_rate) { return }
  @last_id += 1
  @offers.push(Offer { id: @last_id, name: "Offer {@last_id}", salary, pension_rate })
}

pub fn Shortlist.rename(edit self, id: Int, name: Str) {
  for edit offer in @offers {
    if offer.id == id { offer.name = name }
  }
}

pub fn Shortlist.remove(edit self, id: Int) { @offers.retain(offer => offer.id != id) }

// `behind` is how much less the offer takes home than the best one does.
pub data Outcome { offer: Offer, pension: Cents, take_home: Int, behind: Int = 0 }
pub Outcome is fields.Fields

// Each offer has its own pension, but they share the worker's tax system and children.
pub fn Shortlist.outcomes(self, worker: Worker) -> List<Outcome> {
  outcomes = @offers.map(offer => {
    hired = Worker { ..worker, pension_rate: offer.pension_rate }
    Outcome {
      offer,
      pension: hired.pension(offer.salary),
      take_home: hired.take_home(offer.salary),
    }
  })

  best = outcomes.map(outcome => outcome.take_home).max() else return []
  outcomes.map(outcome => Outcome { ..outcome, behind: best - outcome.take_home })
}
