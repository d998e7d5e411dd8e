import ./samples { parent_in }

test "the employer pays the lower rate, on the salary alone, and half a cent rounds up" {
  worker = parent_in(:cliffland, bonus: 3000_00)
  expect Job { worker, match_rate: 400 }.employer_payment(59_000_00) == 2360_00
  expect Job { worker, match_rate: 10_000 }.employer_payment(59_000_09) == 2950_00
  expect Job { worker, match_rate: 10_000 }.employer_payment(59_000_10) == 2950_01
}
