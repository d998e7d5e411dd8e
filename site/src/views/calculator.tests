import test_tabs { css, open_tab }
import ./helpers { copy_link, enter }

with test_tabs

test "salary, pension and children each change the take-home pay as they're typed" {
  tab = open_tab("/")
  tab.type("Yearly salary", "58k")
  expect tab.value("Take-home pay") == "49,440"
  expect tab.texts(css("#salary-note")) == ["About $4,833 a month."]
  expect tab.has_text(css("#take-home-note"), "About $4,120 a month.")
  tab.type("Children", "1")
  expect tab.value("Take-home pay") == "46,140" and tab.value("Yearly salary") == "58,000"
  tab.type("Pension", "7.5")
  expect tab.value("Take-home pay") == "44,980"
}

test "the whole salary can go to the pension, and take-home pay below zero is shown as it is" {
  tab = open_tab("/")
  tab.type("Children", "0")
  tab.type("Pension", "100")
  expect tab.value("Take-home pay") == "−1,720"
  expect tab.texts(css("#waterfall .amount")).last() == "−$1,720.00"
}

test "a target finds a salary, which reaches it when it's run forward" {
  tab = open_tab("/")
  tab.type("Take-home pay", "50,000")
  expect tab.value("Yearly salary") == "58,824"
  expect tab.has_text(css("#salary-note"), "It takes home $50,000.32.")
  tab.type("Yearly salary", "58824")
  expect tab.value("Take-home pay") == "50,000.32"
}

test "a target stays put while the rest changes, and through a reload" {
  tab = open_tab("/")
  tab.type("Take-home pay", "46140")
  tab.type("Children", "1")
  tab.reload()
  expect tab.value("Take-home pay") == "46,140" and tab.value("Yearly salary") == "58,000"
}

test "a target that's out of reach shows no salary, and offers the best there is" {
  tab = open_tab("/")
  tab.type("Take-home pay", "1,900,000")
  expect tab.value("Yearly salary") == "" and tab.is_visible("That's out of reach")
  tab.click("Show the salary that takes home the most")
  expect tab.value("Yearly salary") == "2,000,000"
}

test "an entry that can't be used is marked, and then dropped with a reason" {
  tab = open_tab("/")
  tab.type("Pension", each("101", "lots", "-1"))
  expect tab.attribute("Pension", "aria-invalid") == "true"
  tab.press("enter")
  expect tab.value("Pension") == "5" and tab.value("Take-home pay") == "50,120"
  expect tab.has_text(css(".toast"), "Pension takes a number from 0% to 100%")
}

test "a field that's left empty gets its number back" {
  tab = open_tab("/")
  tab.type("Yearly salary", "")
  tab.press("tab")
  expect tab.value("Yearly salary") == "59,000"
}

test "passing through the take-home field doesn't make it a target" {
  tab = open_tab("/")
  tab.press_in("Take-home pay", "enter")
  tab.type("Children", "0")
  expect tab.value("Yearly salary") == "59,000"
}

test "Escape takes back a target that's being typed" {
  tab = open_tab("/")
  tab.type("Take-home pay", "70000")
  tab.press("escape")
  expect tab.value("Yearly salary") == "59,000" and tab.value("Take-home pay") == "50,120"
}

test "Escape takes back its own entry, and no other" {
  (first, second) = (open_tab("/"), open_tab("/"))
  first.type("Pension", "7")
  second.type("Children", "5")
  first.press("escape")
  expect second.value("Pension") == "5" and second.value("Children") == "5"
}

test "the match and job costs change the two measures, and never the take-home pay" {
  tab = open_tab("/")
  expect tab.texts(css("#measures dd")) == ["$0", "$50,120", "$53,070"]
  tab.type("Employer match", "4")
  tab.type("Job costs", "1,200")
  expect tab.value("Take-home pay") == "50,120"
  expect tab.texts(css("#measures dt")) == [
    "Employer pays into your pension",
    "Cash left after job costs",
    "Total value with the pension",
  ]
  expect tab.texts(css("#measures dd")) == ["$2,360", "$48,920", "$54,230"]

  tab.type("Pension", "3")
  linked = open_tab(copy_link(tab), browser: "fresh")
  tab.reload()
  for page in [tab, linked] {
    expect page.value("Take-home pay") == "47,418"
    expect page.texts(css("#measures dd")) == ["$1,770", "$46,218", "$49,758"]
  }
}

test "the measures are those of the salary that's found, and may be negative" {
  tab = open_tab("/")
  tab.type("Job costs", "2,000,000")
  tab.type("Take-home pay", "50,000")
  expect tab.texts(css("#measures dd")) == ["$0", "−$1,949,999.68", "−$1,947,058.48"]
  tab.type("Take-home pay", "1,900,000")
  expect tab.count(css("#measures dd")) == 0
}

test "a match or job costs that can't be used leave the page as it was" {
  tab = open_tab("/")
  before = tab.texts(css("main"))
  (field, text, reason) = each(
    ("Employer match", "101", "from 0% to 100%"),
    ("Job costs", "12,50", "Commas are for thousands"),
    ("Job costs", "2,000,000.01", "from $0 to $2,000,000"),
  )
  enter(tab, field, text)
  expect tab.has_text(css(".toast"), reason)
  expect tab.value(field) == "0" and tab.texts(css("main")) == before
}

test "a longer figure doesn't move what's under the calculator" {
  tab = open_tab("/")
  tab.resize(each(390, 920, 1000, 1360), 800)
  height = tab.bounding_box(css("#calculator")).height
  tab.type("Job costs", "1,999,999.99")
  expect tab.bounding_box(css("#calculator")).height == height
  expect not tab.overflows_horizontally(css("#calculator"))
}
