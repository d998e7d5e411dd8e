// Presses buttons while something is still being typed.
import format { Flat }
import json
import test_tabs { BrowserTab, css, open_tab, wait }
import ../rules/jobs { Extras, Terms }
import ../rules/shortlist { Shortlist }
import ../state/pay { Entries, Given }
import ./helpers {
  enter, entered_terms, keep, keep_terms, offer_names, term_fields, with_mill_harbor_and_quay,
  with_offers,
}

with test_tabs

// Offer 2 has to ask for $66,286 to catch up with Offer 1.
fn with_an_offer_behind(browser: Str = "tab") -> BrowserTab {
  with_offers(
    [
      Terms { salary: 59_000_00, pension_rate: 500 },
      Terms {
        salary: 56_000_00,
        pension_rate: 500,
        extras: Flat(Extras { bonus: 2000_00, match_rate: 300, costs: 1200_00 }),
      },
    ],
    browser: browser,
  )
}

fn saved_names(tab: BrowserTab) -> List<Text> {
  saved = tab.stored(:local, "offers") else panic("no offers were saved")
  list = json.try_decode<Shortlist>(saved) else panic("the offers can't be read")
  list.offers.map(offer => offer.name)
}

test "an emptied or refused pension doesn't outlast a salary to ask for, or Show" {
  tab = open_tab("/")
  tab.click(keep)
  tab.type("Yearly salary", "63,000")
  tab.click(keep)
  enter(tab, "Pension", "5.5")
  for _ in 0..3 { tab.press("backspace") }
  tab.click("Ask Offer 2 for $65,960")
  expect tab.value("Pension") == "5" and tab.value("Take-home pay") == "50,120.40"

  enter(tab, "Pension", "8")
  tab.type("Pension", "5,5")
  tab.click("Show Offer 1")
  expect tab.value("Pension") == "5" and tab.value("Take-home pay") == "50,120"
}

test "Show ends a target, even if the salary that it found has just been deleted" {
  tab = open_tab("/")
  tab.type("Round up to", "$500")
  keep_terms(tab, ["75,500", "10", "0", "0", "0"])
  tab.type("Pension", "5")
  enter(tab, "Take-home pay", "55,000")
  tab.type("Yearly salary", "")
  tab.click("Show Offer 1")
  expect entered_terms(tab) == ["75,500", "10", "0", "0", "0"]
  expect tab.value("Take-home pay") == "52,970"
  expect tab.has_text(css("#take-home-note"), "Or type a target.")
}

test "Show and a salary to ask for give just their own terms, whatever any field was left with" {
  set_time_limit(3m)
  tab = with_an_offer_behind()
  (button, salary, take_home) =
    each(("Show Offer 2", "56,000", "49,520"), ("Ask Offer 2 for $66,286", "66,286", "51,320.14"))
  fields = term_fields + ["Take-home pay"]
  chosen: List<Text> = [salary, "5", "2,000", "3", "1,200", take_home]
  before = Entries {
    given: each(Given.salary(40_000_00), :take_home(40_000_00)),
    pension_rate: 900,
  }

  for at, field in fields {
    // The field's last number is the offer's own or another, and is then kept, deleted or spoiled.
    for (number, keys) in [
      (chosen[at], ""),
      (chosen[at], "ctrl+a delete"),
      (chosen[at], "x"),
      ("7", ""),
      ("7", "ctrl+a delete"),
      ("7", "x"),
    ] {
      tab.store(:local, "entries", json.encode(before))
      tab.focus(field)
      tab.press("ctrl+a")
      tab.paste(field, number)
      for key in keys.words() { tab.press(key) }
      tab.click(button)
      expect (field, keys, fields.map(it => tab.value(it))) == (field, keys, chosen)
      expect tab.has_text(css("#take-home-note"), "Or type a target.")
    }
  }
}

test "a salary to ask for is the one that was pressed, even if the rule being typed changes it" {
  tab = with_an_offer_behind()
  tab.click("Edit the rules")
  (field, text) = each(("Child credit amount", "2,000"), ("Child credit limit", "56,000"))
  tab.type(field, text)
  tab.click("Ask Offer 2 for $66,286")
  expect entered_terms(tab) == ["66,286", "5", "2,000", "3", "1,200"]
  expect tab.is_focused(css("#calculator")) and tab.bounding_box("Yearly salary").y >= 0.0
  expect tab.count("Ask Offer 2 for $66,286") == 0
  tab.reload()
  expect tab.value(field) == text
}

test "an offer can be kept straight after typing a raise" {
  tab = open_tab("/")
  tab.resize(390, 2600)
  tab.type("Next raise", "100")
  tab.click(keep)
  expect tab.is_visible("Rename Offer 1")
}

test "one click on Keep refuses a salary that can't be read, and keeps the one from before" {
  tab = open_tab("/")
  tab.type("Yearly salary", "52,5k")
  tab.click(keep)
  expect tab.is_visible("“52,5k” wasn't used. Commas are for thousands, and cents take a point.")
  expect tab.texts(css("#offers .terms > span")) == ["$59,000.00"]
  expect tab.texts(css("#offers .take-home")) == ["$50,120.00"]
}

test "one click on Keep applies a rule that's being typed, and keeps the offer" {
  (width, height, limit, take_home) =
    each((1360, 900, "84,000", "$50,120.00"), (1920, 1080, "55,000", "$46,520.00"))
  tab = open_tab("/")
  tab.resize(width, height)
  tab.click("Edit the rules")
  tab.type("Child credit limit", limit)
  button = tab.bounding_box(keep)
  tab.scroll_by(css("h1"), 0.0, button.y + button.height - F64(height))
  tab.click(keep)
  tab.reload()
  expect tab.value("Child credit limit") == limit
  expect tab.texts(css("#offers .take-home")) == [take_home]
}

test "a new name that sorts its row elsewhere doesn't make a click on that row miss" {
  tab = with_mill_harbor_and_quay()
  tab.click("Offer")
  tab.type("Rename Harbor", "Wharf")
  (button, salary) = each(("Show Harbor", "63,000"), ("Ask Harbor for $67,184", "67,184"))
  tab.click(button)
  expect tab.value("Yearly salary") == salary and offer_names(tab) == ["Mill", "Quay", "Wharf"]
  expect tab.bounding_box("Yearly salary").y >= 0.0
}

test "one click or tap on Remove renames an offer and removes it, however far that sorts its row" {
  count = each(2, 60)
  tab = with_offers(List.filled_by(count, at => Terms {
    salary: 59_000_00 + at * 4000_00,
    pension_rate: 500,
  }))

  tab.click("Offer")
  tab.type("Rename Offer 1", "Zed")
  if each(false, true) { tab.tap("Remove Offer 1") } else { tab.click("Remove Offer 1") }
  expect saved_names(tab) == List.filled_by(count - 1, at => "Offer {at + 2}")
  tab.click("Undo")
  expect saved_names(tab).size == count and saved_names(tab)[0] == "Zed"
}

test "Undo isn't moved from under the pointer by the refusal of what was being typed" {
  // A fourth notice would replace the oldest of these three.
  tab = open_tab("/")
  for button in [keep, "Copy a link", "Copy a link", "Copy a link"] { tab.click(button) }
  tab.press_in("Remove Offer 1", "enter")
  tab.type("Pension", "101")
  tab.click("Undo")
  expect offer_names(tab) == ["Offer 1"]
  tab.press("tab")
  expect tab.value("Pension") == "5"
}

// All that a click or an entry can change.
fn state_of(tab: BrowserTab) -> List<Text> {
  ["rules", "entries", "offers", "measure"].map(key => tab.stored(:local, key) else "")
    + tab.texts(css("main, #editor, .toast [id], [aria-pressed='true'], [role='option']"))
}

test "with any edit open, each kind of button does what it would once the field had been left" {
  set_time_limit(5m)
  (width, is_tap) = each((1360, false), (390, true))

  // The field is given these two texts in turn, so that each is a change.
  (first_field, one, other) = each(
    ("Child credit limit", "84k", "55k"),
    (css("#editor section:first-of-type .name"), "A", "Z"),
    ("Rename Offer 1", "A", "Z"),
    ("Pension", "101", "7x"),
  )

  (hurried, patient) = (with_an_offer_behind(), with_an_offer_behind(browser: "patient"))
  for tab in [hurried, patient] {
    tab.resize(1360, 800)
    for button in ["Offer", "Edit the rules"] { tab.click(button) }
    tab.resize(width, 800)
  }

  var field = first_field
  for turn, button in [
    css(".segmented button", text: "Total value"),
    "Close-up",
    "Show Offer 2",
    "Remove Offer 2",
    keep,
    css(".toast button", text: "Undo"),
    "Add a credit",
    "New credit for each child",
    "Remove New credit",
    "Remove Band 4",
    "Undo",
    "Copy a link",
    "Tax system",
  ] {
    // A notice would cover a button, and doesn't go while the pointer is on it.
    hurried.hover(css("h1"))
    wait(6s)

    text = if turn % 2 == 0 { one } else { other }
    for tab in [hurried, patient] { tab.type(field, text) }
    if field.starts_with("Rename") { field = "Rename {text}" }
    patient.press("tab")
    patient.press_in(button, "space")

    if is_tap {
      hurried.tap(button)
    } else {
      // If the press changes nothing, then no button can move from under it, in any window.
      hurried.hover(button)
      before = state_of(hurried)
      hurried.pointer_down()
      expect (button, state_of(hurried)) == (button, before)
      hurried.pointer_up()
    }

    expect (button, state_of(hurried)) == (button, state_of(patient))
  }
}

test "a link to a salary gives the one that it showed, even if the rule being typed moves it" {
  tab = open_tab("/")
  tab.type("Yearly salary", "62,500")
  tab.click("Edit the rules")
  (field, text) = each(
    ("Child credit limit", "58,000"),
    ("Child credit limit", "95,000"),
    ("Childcare grant amount", "2,000"),
  )
  tab.type(field, text)
  (button, salary, pension) = each(
    ("#cutoff-list li:first-child button", "60,000", "5"),
    ("#cutoff-list li:last-child button", "90,000", "5"),
    ("#trap-list li:first-child button:first-of-type", "60,000", "5"),
    ("#trap-list li:last-child button:last-of-type", "95,263.16", "5"),
    (".way-out button", "62,500", "8.8"),
  )
  tab.click(css(button))
  expect tab.value("Yearly salary") == salary and tab.value("Pension") == pension
  expect tab.is_visible("Your own rules")
}

test "a button beside the rule that's being typed, or one that closes the rules, doesn't lose it" {
  tab = open_tab("/")
  tab.click("Edit the rules")
  (field, text, button, take_home) = each(
    ("Child credit amount", "1,000", "Child credit for each child", "47,520"),
    ("Child credit amount", "1,000", css("label:has([aria-label^='Child credit for'])"), "47,520"),
    ("Band 1 rate", "0", "Remove Band 2", "57,930"),
    ("Band 1 rate", "0", "Close the rules", "51,120"),
    ("Band 1 rate", "0", "Edit the rules", "51,120"),
  )
  _ = tab.bounding_box(button)  // This moves the test to Chromium, where the focus is real.
  tab.type(field, text)
  tab.click(button)
  expect tab.value("Take-home pay") == take_home
  expect tab.is_visible("The rules") == not button.ends_with("the rules")
}
