import json
import test_tabs { css, open_tab }
import ./rules/samples { Toy }

with test_tabs

test "the page fits a phone, with the largest salary and the rules open" {
  tab = open_tab("/")
  tab.resize(360, 740)
  tab.type("Yearly salary", "1,999,999.99")
  tab.click("Keep this salary as an offer")
  tab.click("Edit the rules")
  expect not tab.overflows_horizontally(css("html"))
  expect not tab.overflows_horizontally(css("#editor"))
}

test "every part is drawn, whatever the rules and the salary" (toy: Toy, salary: Cents) {
  set_time_limit(5m)
  worker = toy.worker()
  entries = pay.Entries {
    given: :salary(salary),
    pension_rate: worker.pension_rate,
    children: worker.children,
  }

  tab = open_tab("/")
  tab.store(:local, "rules", json.encode(worker.system))
  tab.store(:local, "entries", json.encode(entries))
  tab.click("Close-up")
  expect tab.count(css("main h2")) == 6 and tab.count(css(".plot")) == 2
  expect tab.texts(css("#waterfall .amount")).last()
    == notation.exact_dollars(worker.take_home(salary))
}

test "random use never breaks the page" {
  set_time_limit(2m)
  tab = open_tab("/")
  tab.click("Edit the rules")
  tab.run_random_steps(150)
}
