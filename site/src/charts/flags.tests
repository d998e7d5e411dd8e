import ../rules/reliefs { Relief }

// Returns how many cutoffs each flag stands for.
fn counts(salaries: [Int]) -> List<Int> {
  cutoffs = salaries.map(salary => Cutoff { relief: Relief { name: "Grant", amount: 1 }, salary })
  flags_for(cutoffs).map(flag => flag.to - flag.from)
}

test "the cutoffs that are closest together are the ones that share a flag" {
  expect counts([0, 100, 200, 201, 202, 300, 400, 500, 600, 700, 705]) == [1, 1, 3, 1, 1, 1, 1, 2]
  expect counts(List.filled_by(16, at => at * 100)) == [2; 8]
  expect counts([7; 8]) == [1; 8] and counts([]).is_empty()
}
