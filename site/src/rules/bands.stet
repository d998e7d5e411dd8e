// A band charges a rate on one slice of an amount. Income tax is a schedule of bands.
import json { Json }
import ./money { Cents, Rate, excess, max_cents, rate_on, share }

pub const max_bands = 10

pub data Band { from: Cents, to: Cents, rate: Rate } where from < to
pub Band is Json

pub fn Band.has_top(self) -> Bool { @to < max_cents }

// Returns how much of an amount lies inside the band.
pub fn Band.slice(self, amount: Cents) -> Cents {
  claim if amount <= @from { result == 0 }
  claim if @from <= amount <= @to { result == amount - @from }
  claim if amount >= @to { result == @to - @from }

  excess(min(amount, @to), @from)
}

pub fn Band.charge(self, amount: Cents) -> Cents {
  // This is the rate times the slice, to within half a cent.
  claim -5000 <= result * 10_000 - @slice(amount) * @rate <= 5000
  claim result <= rate_on(@to - @from, @rate)

  share(@slice(amount), @rate)
}

// Moving up into a band never costs more than the raise, and a raise that's wholly outside a band
// doesn't change what it charges.
pub proof fn charges_only_inside(band: Band, less: Cents, more: Cents) {
  require less <= more
  claim 0 <= band.charge(more) - band.charge(less) <= more - less
  claim if more <= band.from or less >= band.to { band.charge(more) == band.charge(less) }
}

// The bands cover every income, with no gap and no overlap.
pub type Schedule { pub readonly bands: List<Band> }
  claim 1 <= @bands.size <= max_bands
  claim @bands[0].from == 0 and @bands[@bands.size - 1].to == max_cents
  claim every i in 1..@bands.size { @bands[i - 1].to == @bands[i].from }

pub Schedule is Json

pub fn Schedule.flat(rate: Rate) -> Schedule {
  Schedule { bands: [Band { from: 0, to: max_cents, rate }] }
}

pub fn Schedule.top(self) -> Band { @bands[@bands.size - 1] }

// Every cent of taxable income is in exactly one band.
pub proof fn slices_add_up(schedule: Schedule, taxable: Cents) {
  claim schedule.bands.sum(band => band.slice(taxable)) == taxable

  bands = schedule.bands
  prove every n in 1..=bands.size {
    bands[..n].sum(band => band.slice(taxable)) == min(taxable, bands[n - 1].to)
  }
}

pub spec fn Schedule.tax(self, taxable: Cents) -> Int { @bands.sum(band => band.charge(taxable)) }

// All the bands together never take more than the rise in taxable income, so crossing into a higher
// one can't leave anybody with less.
pub proof fn tax_keeps_pace(schedule: Schedule, less: Cents, more: Cents) {
  require less <= more
  claim 0 <= schedule.tax(more) - schedule.tax(less) <= more - less

  slices_add_up(schedule, less)
  slices_add_up(schedule, more)
  prove every band in schedule.bands {
    0 <= band.charge(more) - band.charge(less) <= band.slice(more) - band.slice(less)
  }
}

// A band's start and rate are what someone sets, while its top follows from the next one's start.
spec fn is_set_alike(one: Band, other: Band) -> Bool {
  one.from == other.from and one.rate == other.rate
}

// Each edit below returns false, and changes nothing, if the bands would no longer fit together.

pub fn Schedule.add_top(edit self, from: Cents, rate: Rate) -> ignorable Bool {
  spec last = old @bands.size - 1
  claim result == (last + 1 < max_bands and (old @bands)[last].from < from < max_cents)
  claim if result { @top() == Band { from, to: max_cents, rate } } else { self == old self }
  claim if result { @bands.size == last + 2 }
  claim every i, was in old @bands { is_set_alike(@bands[i], was) }

  top = @top()
  if @bands.size == max_bands or not top.from < from < top.to { return false }
  @bands[@bands.size - 1] = Band { ..top, to: from }
  @bands.push(Band { from, to: max_cents, rate })
  true
}

// The band below grows to take the removed one's place.
pub fn Schedule.remove(edit self, at: Int) -> ignorable Bool {
  claim result == (1 <= at < old @bands.size)
  claim if result { @bands.size == old @bands.size - 1 } else { self == old self }
  claim if result {
    every i, band in @bands {
      is_set_alike(band, (old @bands)[if i < at { i } else { i + 1 }])
    }
  }

  if not 1 <= at < @bands.size { return false }
  removed = @bands.remove(at)
  @bands[at - 1] = Band { ..@bands[at - 1], to: removed.to }
  true
}

pub fn Schedule.move_start(edit self, at: Int, from: Cents) -> ignorable Bool {
  spec before = old @bands
  claim result == (1 <= at < before.size and before[at - 1].from < from < before[at].to)
  claim if result { @bands[at].from == from } else { self == old self }
  claim @bands.size == before.size
  claim every i, was in before {
    @bands[i].rate == was.rate and (i == at or @bands[i].from == was.from)
  }

  if not (1 <= at < @bands.size and @bands[at - 1].from < from < @bands[at].to) { return false }
  @bands[at - 1] = Band { ..@bands[at - 1], to: from }
  @bands[at] = Band { ..@bands[at], from }
  true
}

pub fn Schedule.set_rate(edit self, at: Int, rate: Rate) -> ignorable Bool {
  claim result == (0 <= at < old @bands.size)
  claim if result { @bands[at] == Band { ..(old @bands)[at], rate } } else { self == old self }
  claim every i in 0..@bands.size { i == at or @bands[i] == (old @bands)[i] }

  if not 0 <= at < @bands.size { return false }
  @bands[at] = Band { ..@bands[at], rate }
  true
}
