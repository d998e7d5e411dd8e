import ./samples { parent_in }

fn marks(worker: Worker) -> List<(Text, Int)> {
  cutoffs_for(worker).map(cutoff => (cutoff.relief.name, cutoff.salary))
}

test "a pension moves a cutoff to a higher salary" {
  worker = parent_in(:cliffland)
  expect marks(worker) == [("Child credit", 60_000_00), ("Childcare grant", 90_000_00)]
  expect marks(Worker { ..worker, pension_rate: 0 })[0] == ("Child credit", 57_000_00)
  expect marks(Worker { ..worker, pension_rate: 700 })[0] == ("Child credit", 61_290_32)
}

test "nothing is marked that the worker can't lose" {
  expect marks(Worker { ..parent_in(:cliffland), children: 0 }).is_empty()
  expect marks(Worker { ..parent_in(:cliffland), pension_rate: 10_000 }).is_empty()
  expect marks(parent_in(:slopia)).is_empty()
}

test "an allowance that stops is marked too, in its place" {
  var worker = parent_in(:cliffland)
  worker.system.allowances[0].withdrawal = :stops
  worker.system.allowances[0].limit = 76_000_00
  expect marks(worker)[1] == ("Personal allowance", 80_000_00)
}

test "a bonus moves a cutoff to a lower salary, until it stops the credit by itself" {
  expect marks(parent_in(:cliffland, bonus: 3000_00))
    == [("Child credit", 56_842_11), ("Childcare grant", 86_842_11)]
  expect marks(parent_in(:cliffland, bonus: 57_000_00))[0] == ("Child credit", 0)
  expect marks(parent_in(:cliffland, bonus: 57_000_01)) == [("Childcare grant", 29_999_99)]
}

test "a cutoff isn't marked if salary and bonus would have to pass the limit to cross it" {
  // With a bonus of $100,000, income is at most $1,905,000.
  var worker = parent_in(:cliffland, bonus: 100_000_00)
  worker.system.credits[1].limit = 1_905_000_00
  worker.system.credits[2].limit = 1_904_999_99
  expect marks(worker) == [("Childcare grant", 1_899_999_99)]
}
