import ./samples { parent_in }

test "just past a cutoff, a little more pension wins the credit back" {
  // 8.8% of $62,500 leaves $57,000. That saves $2,375 more, which cuts tax by $950.
  expect pension_escape(parent_in(:cliffland), 62_500_00)
    == Escape { pension_rate: 880, gain: 2175_00 }
}

test "the rate is rounded up, since rounding down would miss the credit" {
  expect pension_escape(parent_in(:cliffland), 60_000_01)?.pension_rate == 510
}

test "nothing is offered where saving more leaves less in hand" {
  expect pension_escape(parent_in(:cliffland), each(0, 60_000_00, 75_000_00)) is none
}

test "the best rate is suggested, even if it only wins by cents" {
  // 10.4% costs $800 more than 8.8% does, and wins the grant back for two children.
  var worker = parent_in(:cliffland)
  (grant, pension_rate, gain) = each((399_75, 880, 2175_00), (400_25, 1040, 2175_50))
  worker.system.credits[2].limit = 56_000_00
  worker.system.credits[2].amount = grant
  expect pension_escape(worker, 62_500_00) == Escape { pension_rate, gain }
}

test "the pension has to make room for the bonus, out of the salary alone" {
  expect pension_escape(parent_in(:cliffland, bonus: 3000_00), 59_000_00)
    == Escape { pension_rate: 850, gain: 2358_00 }
  expect pension_escape(parent_in(:cliffland, bonus: 57_000_00), 1000_00)?.pension_rate == full_rate
  expect pension_escape(parent_in(:cliffland, bonus: 57_000_01), 1000_00) is none
}
