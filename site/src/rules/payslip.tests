import ./samples { parent_in }

fn amounts(lines: [Line]) -> List<Int> { lines.map(line => line.amount) }

test "a middling salary, worked by hand" {
  // Income is $55,100, of which $43,100 is taxable. The health fund has reached its cap.
  slip = parent_in(:cliffland).payslip(58_000_00)
  expect amounts(slip.deductions) == [2900_00, 1000_00, 6620_00, 0, 0, 3840_00, 800_00]
  expect amounts(slip.credits) == [0, 3600_00, 3000_00]
  expect slip.take_home == 49_440_00
}

test "a high salary loses part of its allowance" {
  // Income is $114,000, so $7,000 of the allowance has faded, and $109,000 is taxable.
  slip = parent_in(:cliffland).payslip(120_000_00)
  expect amounts(slip.deductions) == [6000_00, 1000_00, 7000_00, 25_600_00, 0, 4800_00, 800_00]
  expect slip.take_home == 74_800_00
}

test "each line is rounded to the cent by itself" {
  slip = parent_in(:cliffland).payslip(20_000_33)
  expect amounts(slip.deductions) == [1000_02, 700_03, 0, 0, 0, 800_03, 400_01]
  expect amounts(slip.credits) == [2799_94, 3600_00, 3000_00]
  expect slip.take_home == 26_500_18
}

test "credits are paid with no salary, and an unused allowance isn't" {
  expect parent_in(:cliffland).take_home(0) == 9600_00
}

test "contributions are still owed when the whole salary goes to the pension" {
  expect Worker { ..parent_in(:cliffland), pension_rate: 10_000, children: 0 }.take_home(70_000_00)
    == -2600_00
}

test "a bonus is taxed, bears contributions and can stop a credit, but pays no pension" {
  // Income is $59,050, and social insurance is charged on $62,000.
  slip = parent_in(:cliffland, bonus: 3000_00).payslip(59_000_00)
  expect amounts(slip.deductions) == [2950_00, 1000_00, 7000_00, 820_00, 0, 4160_00, 800_00]
  expect amounts(slip.credits) == [0, 0, 3000_00]
  expect slip.take_home == 48_270_00
}
