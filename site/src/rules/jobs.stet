// What a job is worth beyond its take-home pay.
import format { Flat }
import json { Json }
import ./money { Cents, Rate, rate_on, room_beside, share }
import ./payslip { Worker }
import ./reliefs { Children }
import ./system { System }

pub table Measure | title: Str    | summary: Str {
  cash_left       | "Cash left"   | "after job costs"
  total_value     | "Total value" | "with the pension"
}

pub Measure is Json

// The match and the costs are kept out of the Worker, so that no payslip can depend on them.
pub data Job { worker: Worker, match_rate: Rate = 0, costs: Cents = 0 }

pub fn Job.employer_payment(self, salary: Cents) -> Cents {
  claim result == min(rate_on(salary, @match_rate), rate_on(salary, @worker.pension_rate))

  share(salary, min(@match_rate, @worker.pension_rate))
}

pub fn Job.value(self, measure: Measure, salary: Cents) -> Int {
  require salary <= @worker.top_salary()
  claim never panics

  spec saved = if measure == :cash_left {
    0
  } else {
    @worker.pension(salary) + @employer_payment(salary)
  }

  claim result + @costs == @worker.take_home(salary) + saved

  cash_left = @worker.take_home(salary) - @costs
  match measure {
    :cash_left => cash_left
    :total_value => cash_left + @worker.pension(salary) + @employer_payment(salary)
  }
}

// These are the terms that a job may not have. A new term goes here, with a default for what was
// saved without it, and then offers, entries and links all carry it.
pub data Extras { bonus: Cents = 0, match_rate: Rate = 0, costs: Cents = 0 }

// Two offers are the same just if their terms are. `Flat` saves a record's fields among its
// owner's, which is where saved offers and links have them.
pub data Terms { salary: Cents, pension_rate: Rate, extras: Flat<Extras> = Flat(Extras {}) }
  where salary <= room_beside(extras.value.bonus)

pub fn Terms.job(self, system: System, children: Children) -> Job {
  Extras { bonus, match_rate, costs } = @extras.value
  Job { worker: Worker { system, pension_rate: @pension_rate, children, bonus }, match_rate, costs }
}
