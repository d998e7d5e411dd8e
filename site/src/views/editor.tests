import json
import test_tabs { BrowserTab, css, open_tab }
import ../rules/countries { Country }
import ./helpers { enter, keep }

with test_tabs

// The page starts with a take-home pay of $50,120, on a taxable income of $44,050.
fn open_editor() -> BrowserTab {
  tab = open_tab("/")
  tab.click("Edit the rules")
  tab
}

test "each field changes the pay as it says, and one Undo takes it back" {
  tab = open_editor()
  for (field, entry, take_home) in [
    ("Personal allowance amount", "13000", "50,320"),
    ("Personal allowance limit", "55050", "50,020"),
    ("Band 1 rate", "12.5", "49,870"),
    ("Band 3 start", "40050", "49,320"),
    ("Social insurance start", "0", "49,320"),
    ("Social insurance cap", "50000", "50,840"),
    ("Health fund rate", "3", "49,720"),
    ("Low-pay credit fade rate", "5", "51,217.50"),
    ("Child credit limit", "56049.99", "46,520"),
  ] {
    enter(tab, field, entry)
    expect tab.value("Take-home pay") == take_home
    tab.click("Undo")
    expect tab.value("Take-home pay") == "50,120" and tab.is_disabled("Undo")
  }
}

test "a new credit that stops is marked, and is still there after a reload" {
  tab = open_editor()
  tab.click("Add a credit")
  enter(tab, "Rename New credit", " Bus pass ")
  tab.type("Bus pass amount", "300")
  tab.click("Bus pass for each child")
  expect tab.value("Take-home pay") == "50,720"
  tab.type("Bus pass as income rises", "It stops")
  enter(tab, "Bus pass limit", "285k")
  tab.reload()
  expect tab.texts(css("#cutoff-list li")).last() == "Bus pass of $600 stops above $300,000"
  expect tab.texts(css("#take-home-plot .cutoff")).last() == "Bus pass stops"
}

test "each kind of rule can be added and removed" {
  tab = open_editor()
  for (button, take_home) in [
    ("Add an allowance", "50,320"),
    ("Remove New allowance", "50,120"),
    ("Add a contribution", "49,620"),
    ("Remove Health fund", "50,420"),
    ("Remove Band 2", "53,825"),
    ("Remove Child credit", "50,225"),
    ("Undo", "53,825"),
    ("Redo", "50,225"),
  ] {
    tab.click(button)
    expect tab.value("Take-home pay") == take_home
  }

  tab.click("Add a band")
  expect tab.value("Band 4 start") == "155,000" and tab.value("Band 4 rate") == "50"
}

test "overlapping bands, a cap below its start and a blank name are all refused" {
  tab = open_editor()
  enter(tab, "Band 2 start", "45000")
  expect tab.has_text(css(".toast"), "from $0.01 to $44,999.99")
  enter(tab, "Social insurance cap", "10000")
  enter(tab, "Rename Health fund", "  ")
  expect tab.value("Band 2 start") == "10,000" and tab.value("Rename Health fund") == "Health fund"
  expect tab.is_disabled("Undo")
}

test "a double click removes one rule, and no more can be added than there's room for" {
  tab = open_editor()
  tab.double_click("Remove Low-pay credit")
  expect tab.value("Take-home pay") == "50,120"
  for _ in 0..6 { tab.click("Add a credit") }
  expect tab.is_disabled("Add a credit")
}

test "someone's own rules are only replaced if they agree" {
  tab = open_editor()
  enter(tab, "Band 1 rate", "0")
  for (answer, take_home) in [("Keep mine", "51,120"), ("Replace", "47,553.50")] {
    tab.click("Tax system")
    tab.click("Flatmark")
    tab.click(answer)
    expect tab.value("Take-home pay") == take_home
  }
}

test "two tabs edit the same rules, and neither can undo the other's work" {
  (first, second) = (open_editor(), open_editor())
  enter(first, "Band 1 rate", "0")
  first.type("Child credit amount", "2000")
  enter(second, "Health fund rate", "0")
  expect first.is_disabled("Undo")
  first.press_in("Child credit amount", "enter")
  expect second.value("Take-home pay") == "52,320"
}

test "a tab that slept through another's edit doesn't save over it" {
  tab = open_editor()
  var theirs = Country.cliffland.system()
  theirs.credits[1].amount = 2000_00
  tab.store(:local, "rules", json.encode(theirs), is_heard: false)
  enter(tab, "Band 1 rate", "3")
  expect tab.has_text(css(".toast"), "The rules were changed in another tab")
  enter(tab, "Band 1 rate", "3")
  tab.reload()
  expect tab.value("Child credit amount") == "2,000" and tab.value("Band 1 rate") == "3"
}

test "the rules can be edited and undone while nothing can be saved" {
  tab = open_editor()
  enter(tab, "Band 1 rate", "0")
  tab.set_storage_full(true)
  tab.click("Remove Child credit")
  tab.click("Remove Childcare grant")
  expect tab.value("Take-home pay") == "44,520"
  tab.click("Undo")
  expect tab.value("Take-home pay") == "47,520"
}

test "a half-typed entry doesn't land on another rule when a second tab removes its own" {
  (first, second) = (open_editor(), open_editor())
  first.type("Child credit amount", "9")
  second.click("Remove Child credit")
  first.press_in("Childcare grant amount", "enter")
  expect second.value("Childcare grant amount") == "1,500"
}

test "a half-typed band's rate or name doesn't land on the next row either" {
  (first, second) = (open_editor(), open_editor())
  (field, rule, next_field, kept) = each(
    ("Band 2 rate", "Band 2", "Band 2 rate", "40"),
    ("Rename Child credit", "Child credit", "Rename Childcare grant", "Childcare grant"),
  )
  first.type(field, "9")
  second.click("Remove {rule}")
  first.press("enter")
  expect second.value(next_field) == kept
}

test "a contribution says what it costs at its cap" {
  expect open_editor().is_visible("It costs $4,800 at most.")
}

test "rates that add up to over 100% make a trap with no end" {
  // Above $10,000 she loses 5% to the pension, 95% to tax and 2% to the health fund, until its cap.
  tab = open_editor()
  for rule in ["Personal allowance", "Band 4", "Band 3", "Social insurance", "Low-pay credit"] {
    tab.click("Remove {rule}")
  }

  tab.type("Children", "0")
  enter(tab, "Band 2 start", "9500")
  enter(tab, "Band 2 rate", "100")
  expect tab.texts(css("#trap-list p")) == [
    "Anywhere above $10,000",
    "You're up to $600 worse off, because the rates add up to over 100%.",
  ]
}

test "in a narrow window, the rules don't hide the field that Tab goes to" {
  tab = open_editor()
  tab.resize(800, 700)
  tab.focus("Take-home pay")
  for _ in 0..3 { tab.press("tab") }
  expect tab.is_focused("Next raise")
  expect not tab.bounding_box("Next raise").overlaps(tab.bounding_box(css("#editor")))
}

test "the middle of every control that Tab reaches is clear of the rules, at any width" {
  set_time_limit(2m)
  tab = open_editor()
  tab.resize(each(390, 890, 900), 700)
  tab.focus("Yearly salary")
  rules = tab.bounding_box(css("#editor"))
  while not tab.is_focused(keep) {
    tab.press("tab")
    control = tab.bounding_box(css("main :focus"))
    expect control.x + control.width / 2.0 < rules.x or control.y + control.height / 2.0 < rules.y
  }
}
