import ./money { Cents }

type SmallId = Int where 0 <= it <= 5

fn paying(salary: Cents) -> Terms { Terms { salary, pension_rate: 0 } }

// This is saved as a Shortlist is, but can have any ids.
data Unchecked { offers: List<Offer>, last_id: Int }
Unchecked is Json

test "a saved list is read just if no id can come twice" (ids: List<SmallId>, last_id: SmallId) {
  offers = ids.map(id => Offer { id, name: "Offer", terms: Flat(paying(0)) })
  found = json.try_decode<Shortlist>(json.encode(Unchecked { offers, last_id }))
  is_sound = Set.of(ids).size == ids.size and ids.all(id => id <= last_id)
  expect if is_sound { found?.offers == offers } else { found is none }
}

type Use = keep(salary: SmallId) | rename(SmallId) | remove(SmallId) | undo(SmallId)

test "offers come and go as if each kept its row, and Remove only hid it" (uses: [Use; 30]) {
  var list = Shortlist(), removals = List<Removal>()
  var rows = List<Offer>(), hidden = Set<Int>()
  for step, use in uses {
    shown = rows.filter(row => not hidden.has(row.id))
    match use {
      :keep(salary) => {
        list.add(paying(salary))
        id = rows.size + 1
        if shown.all(row => row.terms.value.salary != salary) {
          rows.push(Offer { id, name: "Offer {id}", terms: Flat(paying(salary)) })
        }
      }
      :rename(pick) if not shown.is_empty() => {
        id = shown[pick % shown.size].id
        list.rename(id, "Name {step}")
        rows[id - 1].name = "Name {step}"
      }
      :remove(pick) if not shown.is_empty() => {
        id = shown[pick % shown.size].id
        removals.push(list.remove(id) else panic("nothing was removed"))
        hidden.add(id)
      }
      :undo(pick) if not removals.is_empty() => {
        removal = removals.remove(pick % removals.size)
        is_free = shown.all(row => row.terms.value.salary != removal.offer.terms.value.salary)
        expect list.put_back(removal) == is_free
        if is_free { hidden.swap_remove(removal.offer.id) }
      }
      else => continue
    }

    expect list.offers == rows.filter(row => not hidden.has(row.id))
  }
}

test "an offer is put back even if the list has started afresh, and its id has been taken" {
  var list = Shortlist()
  list.add(paying(100))
  removal = list.remove(1) else panic("nothing was removed")
  list = Shortlist()
  list.add(Terms { salary: 100, pension_rate: 500 })
  expect list.put_back(removal)
  expect list.offers.map(offer => (offer.id, offer.terms.value.pension_rate)) == [(1, 500), (2, 0)]
}

test "a saved offer is read just if its salary and bonus are within the limit" {
  saved =
    `{"offers":[{"id":1,"name":"A","salary":199999999,"pension_rate":0,"bonus":B}],"last_id":1}`
  expect json.try_decode<Shortlist>(saved.replace("B", "1")) is not none
  expect json.try_decode<Shortlist>(saved.replace("B", "2")) is none
}

test "a saved offer that has lost its pension rate isn't given one" {
  expect json.try_decode<Shortlist>(`{"offers":[{"id":1,"name":"A","salary":1}],"last_id":1}`)
    is none
}
