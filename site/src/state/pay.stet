// What the worker has entered about their own pay, and all that follows from it.
import json { Json }
import storage
import widgets/toasts
import ../rules/corners { corners_for }
import ../rules/cutoffs { cutoffs_for }
import ../rules/jobs { Job, Terms }
import ../rules/money { Cents, Rate, dollar, max_cents, percent }
import ../rules/payslip { Worker }
import ../rules/raises { Raise }
import ../rules/reliefs { Children }
import ../rules/rounding { Rounded, Rounding, round_salary_for }
import ../rules/traps { traps_for }
import ../wording { shared_limit }
import ./law

// The figure that was entered last stays put, and the other is worked out from it.
pub type Given = salary(Cents) | take_home(Cents)

// A target goes with any bonus, since its salary is looked for in what the bonus leaves.
fn Given.goes_with(self, bonus: Cents) -> Bool {
  if self is :salary(entered) { entered + bonus <= max_cents } else { true }
}

pub data Entries {
  given: Given = :salary(59_000 * dollar),
  pension_rate: Rate = 5 * percent,
  children: Children = 2,
  raise: Raise = 2500 * dollar,
  bonus: Cents = 0,
  match_rate: Rate = 0,
  costs: Cents = 0,
  rounding: Rounding = :exact,
} where given.goes_with(bonus)

pub Entries is Json

live saved = storage.slot("entries", Entries {})

pub live entries = @saved.value
pub live children = @entries.children
pub live rounding = @entries.rounding

pub live worker = Worker {
  system: law.rules,
  pension_rate: @entries.pension_rate,
  children: @children,
  bonus: @entries.bonus,
}

pub live job = Job { worker: @worker, match_rate: @entries.match_rate, costs: @entries.costs }
pub live corners = corners_for(@worker)
pub live cutoffs = cutoffs_for(@worker)
pub live traps = traps_for(@worker)

// This is none while the take-home pay that's wanted is out of reach.
pub live rounded: Rounded? = match @entries.given {
  :salary(entered) => Rounded { salary: entered }
  :take_home(target) => round_salary_for(@worker, target, @rounding)
}

pub live salary: Cents? = @rounded?.salary

pub live terms = @salary.map(found => Terms {
  salary: found,
  pension_rate: @entries.pension_rate,
  bonus: @entries.bonus,
  match_rate: @entries.match_rate,
  costs: @entries.costs,
})

// Whether someone has entries of their own that aren't these, even ones that this tab has missed.
pub fn would_be_lost_to(others: Entries) -> Bool {
  @saved.read_again()
  @entries != (Entries {}) and @entries != others
}

// The fields keep to the limit, but another tab may have taken up the room that they counted on.
fn set_pay(given: Given? = none, bonus: Cents? = none) -> ignorable Bool {
  does_fit = @saved.change(it => {
    (next_given, next_bonus) = (given else it.given, bonus else it.bonus)
    if not next_given.goes_with(next_bonus) { return false }
    it = Entries { ..it, given: next_given, bonus: next_bonus }
    true
  })

  if not does_fit { toasts.show("That wasn't done. {shared_limit}") }
  does_fit
}

pub fn set_entries(all: Entries) { @saved.set(all) }
pub fn set_given(given: Given) { set_pay(given: given) }
pub fn set_bonus(cents: Cents) { set_pay(bonus: cents) }
pub fn set_salary(cents: Cents) { set_given(:salary(cents)) }
pub fn set_target(cents: Cents) { set_given(:take_home(cents)) }
pub fn set_pension_rate(rate: Rate) { @saved.change(it => it.pension_rate = rate) }
pub fn set_match_rate(rate: Rate) { @saved.change(it => it.match_rate = rate) }
pub fn set_costs(cents: Cents) { @saved.change(it => it.costs = cents) }
pub fn set_children(count: Children) { @saved.change(it => it.children = count) }
pub fn set_raise(cents: Raise) { @saved.change(it => it.raise = cents) }
pub fn set_rounding(choice: Rounding) { @saved.change(it => it.rounding = choice) }

pub fn set_terms(all: Terms) {
  Terms { pension_rate, bonus, match_rate, costs, .. } = all
  given = Given.salary(all.salary)
  @saved.change(it => it = Entries { ..it, given, pension_rate, bonus, match_rate, costs })
}

pub fn set_salary_and_pension(cents: Cents, pension_rate: Rate) {
  if set_pay(given: :salary(cents)) { set_pension_rate(pension_rate) }
}

pub fn go_to_best_salary() {
  if @corners.max_by(corner => @worker.take_home(corner)) is some(best) { set_salary(best) }
}
