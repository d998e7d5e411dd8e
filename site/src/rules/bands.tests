fn three_bands() -> Schedule {
  var schedule = Schedule.flat(1000)
  schedule.add_top(10_000, 2000)
  schedule.add_top(30_000, 5000)
  schedule
}

fn starts(schedule: Schedule) -> List<Int> { schedule.bands.map(band => band.from) }

test "each band charges only its own slice" {
  bands = three_bands().bands
  expect bands.map(band => band.charge(10_000)) == [1000, 0, 0]
  expect bands.map(band => band.charge(10_100)) == [1000, 20, 0]
  expect bands.map(band => band.charge(36_000)) == [1000, 4000, 3000]
}

test "a band can't start outside its neighbors" {
  var schedule = three_bands()
  expect not schedule.move_start(1, 0) and not schedule.move_start(1, 30_000)
  expect not schedule.move_start(0, 5) and not schedule.add_top(30_000, 0)
  expect schedule.move_start(1, 29_999)
  expect starts(schedule) == [0, 29_999, 30_000]
}

test "a removed band's income goes to the one below" {
  var schedule = three_bands()
  expect not schedule.remove(0)
  expect schedule.remove(1)
  expect schedule.bands[0] == Band { from: 0, to: 30_000, rate: 1000 }
}

test "saved bands that overlap can't be read" {
  saved = json.encode(three_bands())
  expect json.try_decode<Schedule>(saved) == three_bands()
  expect json.try_decode<Schedule>(saved.replace(`"from":10000`, `"from":9000`)) is none
}
