// Presses buttons while something is still being typed.
import json
import test_tabs { BrowserTab, css, open_tab }
import ../rules/jobs { Terms }
import ../rules/shortlist { Shortlist }
import ../state/pay { Entries, Given }

with test_tabs

const keep = "Keep this salary as an offer"
const term_fields: List<Text> = ["Yearly salary", "Pension", "Bonus", "Employer match", "Job costs"]

fn with_offers(all: [Terms]) -> BrowserTab {
  var list = Shortlist()
  for terms in all { list.add(terms) }
  tab = open_tab("/")
  tab.store(:local, "offers", json.encode(list))
  tab
}

fn with_mill_and_quay() -> BrowserTab {
  with_offers([
    Terms { salary: 59_000_00, pension_rate: 500 },
    Terms { salary: 56_000_00, pension_rate: 500, bonus: 2000_00, match_rate: 300, costs: 1200_00 },
  ])
}

fn saved_names(tab: BrowserTab) -> List<Text> {
  saved = tab.stored(:local, "offers") else panic("no offers were saved")
  list = json.try_decode<Shortlist>(saved) else panic("the offers can't be read")
  list.offers.map(offer => offer.name)
}

test "Show and a salary to ask for give just their own terms, whatever any field was left with" {
  set_time_limit(3m)
  tab = with_mill_and_quay()
  (button, salary, take_home) =
    each(("Show Offer 2", "56,000", "49,520"), ("Ask Offer 2 for $66,286", "66,286", "51,320.14"))
  fields = term_fields + ["Take-home pay"]
  chosen: List<Text> = [salary, "5", "2,000", "3", "1,200", take_home]
  before = Entries {
    given: each(Given.salary(40_000_00), :take_home(40_000_00)),
    pension_rate: 900,
  }

  for at, field in fields {
    // The field's last number is the offer's own or another, and is then kept, deleted or spoiled.
    for (number, keys) in [
      (chosen[at], ""),
      (chosen[at], "ctrl+a delete"),
      (chosen[at], "x"),
      ("7", ""),
      ("7", "ctrl+a delete"),
      ("7", "x"),
    ] {
      tab.store(:local, "entries", json.encode(before))
      tab.focus(field)
      tab.press("ctrl+a")
      tab.paste(field, number)
      for key in keys.words() { tab.press(key) }
      tab.click(button)
      expect (field, keys, fields.map(it => tab.value(it))) == (field, keys, chosen)
      expect tab.has_text(css("#take-home-note"), "Or type a target.")
    }
  }
}

test "a salary to ask for is the one that was pressed, even if the rule being typed changes it" {
  tab = with_mill_and_quay()
  tab.click("Edit the rules")
  (field, text) = each(("Child credit amount", "2,000"), ("Child credit limit", "56,000"))
  tab.type(field, text)
  tab.click("Ask Offer 2 for $66,286")
  expect term_fields.map(it => tab.value(it)) == ["66,286", "5", "2,000", "3", "1,200"]
  expect tab.is_focused(css("#calculator")) and tab.bounding_box("Yearly salary").y >= 0.0
  expect tab.count("Ask Offer 2 for $66,286") == 0
  tab.reload()
  expect tab.value(field) == text
}

test "one click on Keep applies a rule that's being typed, and keeps the offer" {
  (width, height, limit, take_home) =
    each((1360, 900, "84,000", "$50,120.00"), (1920, 1080, "55,000", "$46,520.00"))
  tab = open_tab("/")
  tab.resize(width, height)
  tab.click("Edit the rules")
  tab.type("Child credit limit", limit)
  button = tab.bounding_box(keep)
  tab.scroll_by(css("h1"), 0.0, button.y + button.height - F64(height))
  tab.click(keep)
  tab.reload()
  expect tab.value("Child credit limit") == limit
  expect tab.texts(css("#offers .take-home")) == [take_home]
}

test "one click or tap on Remove renames an offer and removes it, however far that sorts its row" {
  count = each(2, 60)
  tab = with_offers(List.filled_by(count, at => Terms {
    salary: 59_000_00 + at * 4000_00,
    pension_rate: 500,
  }))

  tab.click("Offer")
  tab.type("Rename Offer 1", "Zed")
  if each(false, true) { tab.tap("Remove Offer 1") } else { tab.click("Remove Offer 1") }
  expect saved_names(tab) == List.filled_by(count - 1, at => "Offer {at + 2}")
  tab.click("Undo")
  expect saved_names(tab).size == count and saved_names(tab)[0] == "Zed"
}
