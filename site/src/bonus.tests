// Follows a bonus through every part of the page.
import test_tabs { BrowserTab, css, open_tab }
import ./views/helpers { enter, slider }

with test_tabs

const reason = "Salary and bonus together are at most $2,000,000."

fn with_bonus(bonus: Str) -> BrowserTab {
  tab = open_tab("/")
  enter(tab, "Bonus", bonus)
  tab
}

test "a bonus has its own bar, and can take a worker over a cliff" {
  tab = with_bonus("3,000")
  expect tab.texts(css("#waterfall .title"))[..3] == ["Salary", "Bonus", "Pension"]
  expect tab.texts(css("#waterfall .amount")) == [
    "$59,000.00", "+$3,000.00", "−$2,950.00", "−$1,000.00", "−$7,000.00", "−$820.00", "−$4,160.00",
    "−$800.00", "$0.00", "$0.00", "+$3,000.00", "$48,270.00",
  ]
  expect ["5% of $59,000", "8% of $52,000", "$3,600 cut off"].all(text => tab.is_visible(text))
  expect tab.value("Take-home pay") == "48,270"
  expect tab.texts(css("#ladder dd")).first() == "$59,050.00"
  expect tab.texts(css("#verdict")) == ["lets you keep $1,225, or 49%."]
  expect tab.texts(css("#raise dt")).first() == "From $59,000 to $61,500"
  expect tab.texts(css("#cutoff-list button")) == ["$56,842.11", "$86,842.11"]
  expect tab.has_text(css("#standing"), "You're in a trap. A salary of $56,842.11")
  expect tab.has_text(css(".way-out"), "take home $2,358 more")
  tab.click("Raise the pension to 8.5%")
  expect tab.value("Take-home pay") == "50,628" and tab.value("Bonus") == "3,000"
}

test "a target's salary leaves out the bonus" {
  tab = with_bonus("3,000")
  (target, salary, in_hand) =
    each(("50,000", "55,648", "$50,000.64"), ("51,000", "64,572", "$51,000.28"))
  tab.type("Take-home pay", target)
  expect tab.value("Yearly salary") == salary
  expect tab.has_text(css("#salary-note"), "It takes home {in_hand}.")
}

test "a credit that the bonus alone has stopped has no cutoff" {
  tab = with_bonus("60,000")
  expect tab.value("Take-home pay") == "75,620"
  expect tab.texts(css("#cutoff-list li")) == ["Childcare grant of $3,000 stops above $26,842.11"]
}

test "an entry that would take salary and bonus past the limit is refused, with the reason" {
  tab = with_bonus("60,000")
  enter(tab, "Yearly salary", "1,940,000")
  before = tab.texts(css("main"))
  (field, text) = each(("Yearly salary", "1,940,000.01"), ("Bonus", "60,001"))
  enter(tab, field, text)
  expect tab.has_text(css(".toast"), reason) and tab.texts(css("main")) == before
  expect ["Yearly salary", "Bonus", "Take-home pay"].map(name => tab.value(name))
    == ["1,940,000", "60,000", "1,057,550"]
}

test "a search, a raise and the arrow keys all end at the limit" {
  tab = with_bonus("60,000")
  tab.type("Take-home pay", "1,057,551")
  expect tab.has_text(css(".empty"), "no salary in whole dollars up to $1,940,000 ")
  tab.click("Show the salary that takes home the most")
  tab.press_in(slider, "right")
  expect tab.value("Yearly salary") == "1,940,000" and tab.count(css(".toast")) == 0
  expect tab.attribute(slider, "aria-valuemax") == "1940000"
  expect tab.has_text(css("#verdict"), "would take salary and bonus past $2,000,000")
}

test "a target goes with any bonus, even one that leaves no salary to drag to" {
  tab = open_tab("/")
  enter(tab, "Take-home pay", "50,000")
  enter(tab, "Bonus", "2,000,000")
  expect tab.value("Yearly salary") == "0"
  tab.click(each("Overview", "Close-up"))
  tab.point_at(slider, tab.bounding_box(slider).width * 0.9, 50.0)
  expect tab.texts(css(".pointed")) == ["$0 takes home $1,110,900"]
  tab.pointer_down()
  expect tab.value("Take-home pay") == "1,110,900" and tab.count(css(".toast")) == 0
}

test "the limit holds against an entry that this tab hasn't heard of" {
  (theirs, field, kept) = each(
    (`{"bonus":194000000}`, "Yearly salary", ["59,000", "1,940,000"]),
    (`{"given":{"salary":200000000}}`, "Bonus", ["2,000,000", "0"]),
  )
  tab = open_tab("/")
  tab.type(field, "")
  tab.store(:local, "entries", theirs, is_heard: false)
  tab.paste(field, "70000")
  expect tab.has_text(css(".toast"), reason)
  tab.reload()
  expect [tab.value("Yearly salary"), tab.value("Bonus")] == kept
}

test "saved entries that pass the limit give way to a fresh page's" {
  tab = open_tab("/")
  tab.store(:local, "entries", `{"given":{"salary":200000000},"bonus":1}`)
  tab.reload()
  expect tab.value("Take-home pay") == "50,120"
}
