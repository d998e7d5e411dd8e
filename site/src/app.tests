import format { Flat }
import json
import test_tabs { BrowserTab, css, open_tab }
import ./rules/countries { Country }
import ./rules/jobs { Extras, Terms }
import ./rules/money { max_cents }
import ./rules/payslip { Worker }
import ./rules/samples { Toy, full_size_worker }
import ./views/helpers { keep, store_offers }

with test_tabs

fn open_as(worker: Worker, salary: Cents) -> BrowserTab {
  entries = pay.Entries {
    given: :salary(salary),
    pension_rate: worker.pension_rate,
    children: worker.children,
    extras: Flat(Extras { bonus: worker.bonus }),
  }

  tab = open_tab("/")
  tab.store(:local, "rules", json.encode(worker.system))
  tab.store(:local, "entries", json.encode(entries))
  tab
}

// Reads an amount that's shown with its cents, such as "−$1,000.50".
fn cents_in(shown: Str) -> Int {
  digits = shown.replace("−", "-").replace("$", "").replace(",", "").replace(".", "")
  digits.to_int() else panic("that isn't an amount")
}

test "the page fits a phone, with the largest salary and the rules open" {
  tab = open_tab("/")
  tab.resize(360, 740)
  tab.type("Yearly salary", "1,999,999.99")
  tab.click(keep)
  tab.click("Edit the rules")
  expect not tab.overflows_horizontally(css("html"))
  expect not tab.overflows_horizontally(css("#editor"))
}

test "every part is drawn, whatever the rules and the salary" (
  toy: Toy,
  salary: Cents,
  bonus: Cents,
) {
  set_time_limit(5m)
  worker = Worker { ..toy.worker(), bonus: min(bonus, max_cents - salary) }
  tab = open_as(worker, salary)
  tab.click("Close-up")
  expect tab.count(css("main h2")) == 6 and tab.count(css(".plot")) == 2
  expect tab.texts(css("#waterfall .amount")).last()
    == notation.exact_dollars(worker.take_home(salary))
}

test "under full-size rules, the waterfall's figures add up as they're shown" {
  seed = each(0..12)
  (worker, salary) = (full_size_worker(u32(seed)), seed * seed * 15_432_17)
  figures = open_as(worker, salary).texts(css("#waterfall .amount")).map(text => cents_in(text))
  expect figures.first() == salary and figures.last() == worker.take_home(salary)
  expect figures.last() == figures[..figures.size - 1].sum()
}

test "under full-size rules, all that stops is listed and flagged, however far off it is" {
  worker = full_size_worker(u32(each(0..12)))
  lost = (worker.system.credits + worker.system.allowances)
    .filter(
      rule => rule.withdrawal == :stops and worker.worth(rule, 0) > worker.worth(rule, max_cents)
    )
    .sorted_by(rule => rule.limit)
  tab = open_as(worker, 0)
  expect tab.texts(css("#take-home-plot .cutoff")) == lost.map(rule => "{rule.name} stops")
  expect tab.count(css("#kept-plot .cutoff")) == lost.size
  expect tab.count(css("#cutoff-list li")) == lost.size
}

test "each entry applies as it's typed, so leaving it moves nothing, and Escape takes it back" {
  tab = open_tab("/")
  fields = [
    "Yearly salary", "Pension", "Bonus", "Employer match", "Job costs", "Take-home pay",
    "Next raise",
  ]
  expect tab.count(css("main [inputmode]")) == fields.size

  before = tab.texts(css("main"))
  tab.type(fields[each(0..fields.size)], "100")
  typed = tab.texts(css("main"))
  expect typed != before
  (ending, expected) = each(("tab", typed), ("escape", before))
  tab.press(ending)
  expect tab.texts(css("main")) == expected
}

type Use = click(button: Text) | fill(field: Text, ending: Text) | choose(field: Text, option: Text)

test "no control saves over work that its tab hasn't heard of" {
  set_time_limit(5m)
  tab = open_tab("/")
  for button in ["Edit the rules", "Add a band", "Add a credit", "Undo"] { tab.click(button) }
  tab.type("Yearly salary", "62500")
  tab.click(keep)

  var rules = Country.cliffland.system()
  rules.contributions[0].name = "Their fund"
  offers = [
    Terms { salary: 62_500_00, pension_rate: 500 },
    Terms { salary: 70_000_00, pension_rate: 0 },
  ]
  tab.store(:local, "rules", json.encode(rules), is_heard: false)
  store_offers(tab, offers, names: ["Offer 1", "Their offer"], is_heard: false)
  tab.store(:local, "entries", json.encode(pay.Entries { children: 7 }), is_heard: false)

  match each(
    Use.click("Undo"),
    :click("Redo"),
    :click("Add an allowance"),
    :click("Remove Band 2"),
    :click("Child credit for each child"),
    :click("Show Offer 1"),
    :click("Remove Offer 1"),
    :click("Raise the pension to 8.8%"),
    :fill("Health fund rate", "enter"),
    :fill("Rename Offer 1", "enter"),
    :fill("Yearly salary", "escape"),
    :fill("Take-home pay", "escape"),
    :fill("Pension", "escape"),
    :fill("Bonus", "escape"),
    :fill("Employer match", "enter"),
    :fill("Job costs", "enter"),
    :fill("Next raise", "enter"),
    :choose("Round up to", "$500"),
  ) {
    :click(button) => tab.click(button)
    :choose(field, option) => tab.type(field, option)
    :fill(field, ending) => {
      tab.type(field, "100")
      tab.press(ending)
    }
  }

  tab.reload()
  expect tab.is_visible("Rename Their fund") and tab.is_visible("Rename Their offer")
  expect tab.value("Children") == "7"
}

test "the page holds still after a reload at its very end, with a notice showing" {
  tab = open_tab("/")
  tab.click("Copy a link")
  tab.scroll_by(css("html"), 0.0, 9000.0)
  place = tab.bounding_box(css("main"))
  tab.reload()
  expect tab.bounding_box(css("main")) == place
  tab.click("Close-up")
}

test "random use never breaks the page" {
  set_time_limit(2m)
  tab = open_tab("/")
  tab.click("Edit the rules")
  tab.run_random_steps(150)
}
