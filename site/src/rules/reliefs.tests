const grant = Relief { name: "Grant", amount: 1000, limit: 5000, fade_rate: 2500 }

test "a relief that stays ignores its limit" { expect grant.worth(3, 900_000) == 1000 }

test "a relief that fades loses its rate on income over the limit, down to nothing" {
  fading = Relief { ..grant, withdrawal: :fades }
  expect [5000, 5400, 9000, 20_000].map(income => fading.worth(0, income)) == [1000, 900, 0, 0]
}

test "several children's relief fades as one sum" {
  fading = Relief { ..grant, withdrawal: :fades, is_per_child: true }
  expect fading.worth(3, 5400) == 2900
  expect fading.worth(0, 0) == 0
}

test "a relief that stops is paid at its limit, and gone one cent later" {
  stopping = Relief { ..grant, withdrawal: :stops }
  expect stopping.worth(0, 5000) == 1000 and stopping.worth(0, 5001) == 0
}
