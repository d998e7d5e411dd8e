type SmallId = Int where 0 <= it <= 5

// This is saved as a Shortlist is, but can have any ids.
data Unchecked { offers: List<Offer>, last_id: Int }
Unchecked is Json

test "a saved list is read just if no id can come twice" (ids: List<SmallId>, last_id: SmallId) {
  offers = ids.map(id => Offer { id, name: "Offer", salary: 0, pension_rate: 0 })
  found = json.try_decode<Shortlist>(json.encode(Unchecked { offers, last_id }))
  is_sound = Set.of(ids).size == ids.size and ids.all(id => id <= last_id)
  expect if is_sound { found?.offers == offers } else { found is none }
}
