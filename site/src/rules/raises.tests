import ./samples { Toy, ToyCents }

test "a raise and its effects add up to what's kept" (toy: Toy, salary: ToyCents, raise: Raise) {
  worker = toy.worker()
  effects = effects_of(worker, salary, salary + raise)
  expect kept_of(worker, salary, raise) == raise + effects.sum(effect => effect.change)
}
