// A relief is an allowance or a credit. The two are worked out in the same way, but an allowance
// comes off taxable income, while a credit is paid in cash.
import json { Json }
import ./money { Cents, Rate, dollar, excess, max_cents, percent, rate_on, share }

pub const max_children = 10
pub const max_relief = max_cents / max_children

pub type Children = Int where 0 <= it <= max_children
pub type ReliefAmount = Int where 0 <= it <= max_relief

// This is what happens to a relief once income is over its limit.
pub type Withdrawal = stays | fades | stops

// `limit` and `fade_rate` are kept while they don't apply, so that someone can try another kind of
// withdrawal and come back.
pub data Relief {
  name: Text,
  amount: ReliefAmount,
  is_per_child: Bool = false,
  withdrawal: Withdrawal = :stays,
  limit: Cents = 50_000 * dollar,
  fade_rate: Rate = 20 * percent,
}

pub Relief is Json

pub fn Relief.in_full(self, children: Children) -> Cents {
  claim result == @amount * (if @is_per_child { children } else { 1 })

  if @is_per_child { @amount * children } else { @amount }
}

pub fn Relief.worth(self, children: Children, income: Cents) -> Cents {
  spec full = @in_full(children)
  claim result <= full
  claim if income <= @limit or @withdrawal == :stays { result == full }
  claim if income > @limit and @withdrawal == :stops { result == 0 }

  // One that fades loses its rate on the income that's over its limit, until nothing is left.
  claim if income > @limit and @withdrawal == :fades {
    full - result == min(rate_on(income - @limit, @fade_rate), full)
  }

  match @withdrawal {
    :stays => @in_full(children)
    :fades => excess(@in_full(children), share(excess(income, @limit), @fade_rate))
    :stops => if income <= @limit { @in_full(children) } else { 0 }
  }
}

// More income never brings more relief, and only a relief that stops can shrink faster than income
// grows.
pub proof fn relief_only_shrinks(relief: Relief, children: Children, less: Cents, more: Cents) {
  require less <= more

  spec lost = relief.worth(children, less) - relief.worth(children, more)
  claim lost >= 0
  claim relief.withdrawal == :stops or lost <= more - less
}

// Wherever a raise starts and ends, a fade takes less than a cent more than its rate on that raise.
pub proof fn fades_no_faster(relief: Relief, children: Children, less: Cents, more: Cents) {
  require less <= more and relief.withdrawal == :fades

  spec lost = relief.worth(children, less) - relief.worth(children, more)
  claim (lost - 1) * 10_000 < (more - less) * relief.fade_rate
}
