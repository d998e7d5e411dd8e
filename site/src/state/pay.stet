// What the worker has entered about their own pay, and all that follows from it.
import format { Flat }
import json { Json }
import storage
import widgets/toasts
import ../rules/corners { corners_for }
import ../rules/cutoffs { cutoffs_for }
import ../rules/jobs { Extras, Terms }
import ../rules/money { Cents, Rate, dollar, max_cents, percent, room_beside }
import ../rules/raises { Raise }
import ../rules/reliefs { Children }
import ../rules/rounding { Rounded, Rounding, round_salary_for }
import ../rules/traps { traps_for }
import ../wording { shared_limit }
import ./law

// The figure that was entered last stays put, and the other is worked out from it.
pub type Given = salary(Cents) | take_home(Cents)

// A target goes with any bonus, since its salary is looked for in what the bonus leaves.
pub fn Given.top_bonus(self) -> Cents {
  if self is :salary(entered) { room_beside(entered) } else { max_cents }
}

// This can't hold a whole Terms. Its salary may be a target's, and its pension rate has a default,
// which a saved offer's doesn't.
pub data Entries {
  given: Given = :salary(59_000 * dollar),
  pension_rate: Rate = 5 * percent,
  children: Children = 2,
  raise: Raise = 2500 * dollar,
  extras: Flat<Extras> = Flat(Extras {}),
  rounding: Rounding = :exact,
} where extras.value.bonus <= given.top_bonus()

pub Entries is Json

fn Entries.terms_at(self, salary: Cents) -> Terms {
  Terms { salary, pension_rate: @pension_rate, extras: @extras }
}

live saved = storage.slot("entries", Entries {})

pub live entries = @saved.value
pub live children = @entries.children
pub live extras = @entries.extras.value
pub live rounding = @entries.rounding

// A job is the same at any salary, so there's one even while a target is out of reach.
pub live job = @entries.terms_at(0).job(law.rules, @children)
pub live worker = @job.worker
pub live corners = corners_for(@worker)
pub live cutoffs = cutoffs_for(@worker)
pub live traps = traps_for(@worker)

// This is the salary that's found for a target. It's none if that's out of reach, or there isn't
// one.
pub live found: Rounded? = match @entries.given {
  :salary(_) => none
  :take_home(target) => round_salary_for(@worker, target, @rounding)
}

pub live salary: Cents? = if @entries.given is :salary(entered) { entered } else { @found?.salary }
pub live terms = @salary.map(cents => @entries.terms_at(cents))

// Whether someone has entries of their own that aren't these, even ones that this tab has missed.
pub fn would_be_lost_to(others: Entries) -> Bool {
  @saved.read_again()
  @entries != (Entries {}) and @entries != others
}

// The fields keep to the limit, but another tab may have taken up the room that they counted on.
fn set_pay(given: Given? = none, bonus: Cents? = none) -> ignorable Bool {
  does_fit = @saved.change(it => {
    (next_given, next_bonus) = (given else it.given, bonus else it.extras.value.bonus)
    if next_bonus > next_given.top_bonus() { return false }
    it = Entries {
      ..it,
      given: next_given,
      extras: Flat(Extras { ..it.extras.value, bonus: next_bonus }),
    }

    true
  })

  if not does_fit { toasts.show("That wasn't done. {shared_limit}") }
  does_fit
}

pub fn set_entries(all: Entries) { @saved.set(all) }
pub fn set_given(given: Given) { set_pay(given: given) }
pub fn set_bonus(cents: Cents) { set_pay(bonus: cents) }
pub fn set_salary(cents: Cents) { set_given(:salary(cents)) }
pub fn set_target(cents: Cents) { set_given(:take_home(cents)) }
pub fn set_pension_rate(rate: Rate) { @saved.change(it => it.pension_rate = rate) }
pub fn set_match_rate(rate: Rate) { @saved.change(it => it.extras.value.match_rate = rate) }
pub fn set_costs(cents: Cents) { @saved.change(it => it.extras.value.costs = cents) }
pub fn set_children(count: Children) { @saved.change(it => it.children = count) }
pub fn set_raise(cents: Raise) { @saved.change(it => it.raise = cents) }
pub fn set_rounding(choice: Rounding) { @saved.change(it => it.rounding = choice) }

pub fn set_terms(all: Terms) {
  given = Given.salary(all.salary)
  @saved.change(it => it = Entries {
    ..it,
    given,
    pension_rate: all.pension_rate,
    extras: all.extras,
  })
}

pub fn set_salary_and_pension(cents: Cents, pension_rate: Rate) {
  if set_pay(given: :salary(cents)) { set_pension_rate(pension_rate) }
}

pub fn go_to_best_salary() {
  if @corners.max_by(corner => @worker.take_home(corner)) is some(best) { set_salary(best) }
}
