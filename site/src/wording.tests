import ./rules/samples { full_size_worker }
import ./rules/traps { traps_for }

test "every trap is given a cause, and several are listed as “A, B and C”" (seed: u32) {
  worker = Worker { ..full_size_worker(seed), children: seed % 5 }
  for trap in traps_for(worker) {
    blame = blame_for(trap, worker)
    var expected = blame.reliefs.map(relief => "{relief.name} {relief.withdrawal.name}")
    if blame.do_rates_lose { expected.push("the rates add up to over 100%") }
    cause = cause_of(trap, worker)
    expect not cause.is_empty()
    expect cause.replace(" and ", ", ") == expected.join(", ")
    expect cause.split_text(" and ").list().size == min(expected.size, 2)
    expect expected.size == 1 or cause.ends_with(" and {expected[expected.size - 1]}")
  }
}
