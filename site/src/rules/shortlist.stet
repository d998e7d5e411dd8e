// The list of job offers that someone has kept, and the Undo for removing one.
import format { Flat }
import json { Json }
import ./jobs { Terms }

pub data Offer { id: Int, name: Text, terms: Flat<Terms> }

pub type Shortlist { pub readonly offers: List<Offer> = [], last_id: Int = 0 }
  // No two offers share an id, so renaming or removing one never touches another.
  // allow(slow-guard): offers are kept one at a time by hand, and links have none.
  claim every at, offer in @offers {
    offer.id <= @last_id and (every earlier in 0..at { @offers[earlier].id != offer.id })
  }

pub Shortlist is Json

pub fn Shortlist.new() -> Shortlist { Shortlist {} }

pub fn Shortlist.has(self, terms: Terms) -> Bool {
  @offers.any(offer => offer.terms.value == terms)
}

pub fn Shortlist.add(edit self, terms: Terms) {
  spec is_new = every offer in old @offers { offer.terms.value != terms }

  claim @offers.size == old @offers.size + (if is_new { 1 } else { 0 })
  claim @offers[..old @offers.size] == old @offers
  claim any offer in @offers { offer.terms.value == terms }

  if @has(terms) { return }
  @last_id += 1
  @offers.push(Offer { id: @last_id, name: "Offer {@last_id}", terms: Flat(terms) })
}

pub fn Shortlist.rename(edit self, id: Int, name: Str) {
  claim @offers.size == old @offers.size
  claim every at, was in old @offers {
    @offers[at] == (if was.id == id { Offer { ..was, name } } else { was })
  }

  for edit offer in @offers {
    if offer.id == id { offer.name = name }
  }
}

// An offer that was removed, and those that stood on each side of it. Ids alone wouldn't do, since
// a saved list is read even if it isn't in their order.
pub data Removal { offer: Offer, before: List<Offer>, after: List<Offer> }

pub fn Shortlist.remove(edit self, id: Int) -> Removal? {
  claim @offers == (old @offers).filter(offer => offer.id != id)
  claim result?.offer == (old @offers).first_where(offer => offer.id == id)

  at = try @offers.find_where(offer => offer.id == id)
  removed = @offers.remove(at)
  Removal { offer: removed, before: @offers[..at], after: @offers[at..] }
}

// An offer that wasn't in the list at the time is placed by its id, since those count upward.
fn Removal.goes_before(self, other: Offer) -> Bool {
  if @before.any(it => it.id == other.id) { return false }
  @after.any(it => it.id == other.id) or other.id > @offer.id
}

// Whether the other offer has the same terms, and has been kept since the removal.
fn Removal.is_replaced_by(self, other: Offer) -> Bool {
  other.terms == @offer.terms and not @before.has(other) and not @after.has(other)
}

// Returns false if the offer has been replaced.
pub fn Shortlist.put_back(edit self, removal: Removal) -> Bool {
  spec is_kept_again = any other in old @offers {
    other == (Offer { ..removal.offer, id: other.id, name: other.name })
      and not (removal.before + removal.after).has(other)
  }

  claim result == not is_kept_again
  claim result or identical(self, old self)
  claim if result {
    any at, offer in @offers {
      offer == (Offer { ..removal.offer, id: offer.id }) and @offers.without(at) == old @offers
    }
  }

  if @offers.any(other => removal.is_replaced_by(other)) { return false }

  // Ids start again if the browser's storage is cleared, so this one may have been handed out.
  var restored = copy removal.offer
  if @offers.any(other => other.id == restored.id) { restored.id = @last_id + 1 }
  @last_id = max(@last_id, restored.id)
  place = @offers.find_where(other => removal.goes_before(other)) else @offers.size
  @offers.insert(place, restored)
  true
}

pub proof fn undoing_at_once_changes_nothing(list: Shortlist, id: Int) {
  claim identical(removed_and_put_back(list, id), list)
}

spec fn removed_and_put_back(list: Shortlist, id: Int) -> Shortlist {
  var edited = list
  if edited.remove(id) is some(removal) { _ = edited.put_back(removal) }
  edited
}
