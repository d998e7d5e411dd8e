import json
import test_tabs { BrowserTab, css, in_row, open_tab, wait }
import ../rules/countries { Country }
import ../rules/jobs { Terms }
import ./helpers { copy_link, enter, entered_terms, keep, store_offers, term_fields }

with test_tabs

fn keep_terms(tab: BrowserTab, terms: [Str]) {
  for at, field in term_fields { tab.type(field, terms[at]) }
  tab.click(keep)
}

fn with_two_offers() -> BrowserTab {
  tab = open_tab("/")
  tab.click(keep)
  tab.type("Yearly salary", "62500")
  tab.type("Pension", "4")
  tab.click(keep)
  tab
}

fn with_mill_harbor_and_quay() -> BrowserTab {
  tab = open_tab("/")
  keep_terms(tab, ["59,000", "5", "0", "0", "0"])
  keep_terms(tab, ["63,000", "5", "0", "5", "600"])
  keep_terms(tab, ["56,000", "5", "2,000", "3", "1,200"])
  for at, name in ["Mill", "Harbor", "Quay"] { enter(tab, "Rename Offer {at + 1}", name) }
  tab
}

fn compare_by(tab: BrowserTab, title: Str) { tab.click(css(".segmented button", text: title)) }
fn gaps(tab: BrowserTab) -> List<Text> { tab.texts(css("#offers :is(.success, .loss)")) }
fn asks(tab: BrowserTab) -> List<Text> { tab.texts(css("#offers .ask")) }

fn names(tab: BrowserTab) -> List<Text> {
  List.filled_by(
    tab.count(css("#offers .name")),
    row => tab.value(css("#offers tr[aria-rowindex='{row + 2}'] .name")),
  )
}

test "the higher offer can take home less, and that depends on the children" {
  tab = with_two_offers()
  expect tab.texts(css("#offers .take-home")) == ["$50,120.00", "$48,800.00"]
  expect tab.is_visible("$2,950.00 (5%)") and tab.is_visible("$2,500.00 (4%)")
  expect gaps(tab) == ["Most in hand", "−$1,320.00"]
  tab.type("Children", "0")
  expect gaps(tab) == ["−$2,280.00", "Most in hand"]
}

test "offers that tie are both the best, and the rest are measured against them" {
  // With a 5% pension, $60,000 takes home $50,800, and $67,346.95 has just earned that back.
  tab = open_tab("/")
  for salary in ["58000", "60000", "61000", "67346.95"] {
    tab.type("Yearly salary", salary)
    tab.click(keep)
  }

  expect tab.texts(css("#offers .take-home"))
    == ["$49,440.00", "$50,800.00", "$47,690.00", "$50,800.00"]
  expect gaps(tab) == ["−$1,360.00", "Most in hand", "−$3,110.00", "Most in hand"]
}

test "an offer is kept once, and can be renamed, shown and removed after a reload" {
  tab = with_two_offers()
  expect tab.is_disabled(keep)
  enter(tab, "Rename Offer 1", "Bakery")
  tab.reload()
  tab.click("Show Bakery")
  expect tab.value("Yearly salary") == "59,000" and tab.value("Pension") == "5"
  tab.click("Remove Bakery")
  expect tab.texts(css("#offers .take-home")) == ["$48,800.00"] and not tab.is_disabled(keep)
}

test "two tabs add to the same list" {
  (first, second) = (open_tab("/"), open_tab("/"))
  first.click(keep)
  second.type("Yearly salary", "58000")
  second.click(keep)
  expect first.texts(css("#offers .take-home")) == ["$50,120.00", "$49,440.00"]
}

test "an offer can be kept straight after typing a raise" {
  tab = open_tab("/")
  tab.resize(390, 2600)
  tab.type("Next raise", "100")
  tab.click(keep)
  expect tab.is_visible("Rename Offer 1")
}

test "a saved list that would hand out an id twice is set aside" {
  damaged = `{"offers":[{"id":1,"name":"Bakery","salary":100,"pension_rate":0}]}`
  tab = open_tab("/")
  tab.store(:local, "offers", damaged)
  tab.click(keep)
  enter(tab, "Rename Offer 1", "Dairy")
  expect tab.count("Rename Dairy") == 1
  expect tab.stored(:local, "offers.unread") == damaged
}

test "Undo puts a removed offer back in its place and saves it, and reverses nothing else" {
  tab = open_tab("/")
  for salary in ["59000", "63000", "100000"] {
    tab.type("Yearly salary", salary)
    tab.click(keep)
  }

  enter(tab, "Rename Offer 2", "Harbor")
  tab.click("Remove Harbor")
  expect names(tab) == ["Offer 1", "Offer 3"] and tab.is_visible("“Harbor” was removed.")
  enter(tab, "Rename Offer 1", "Mill")
  tab.click("Undo")
  for is_reloaded in [false, true] {
    if is_reloaded { tab.reload() }
    expect names(tab) == ["Mill", "Harbor", "Offer 3"]
    expect tab.texts(css("#offers .take-home")) == ["$50,120.00", "$48,670.00", "$66,200.00"]
  }
}

test "Undo adds nothing if the same terms have been kept since, and says so" {
  tab = open_tab("/")
  for button in [keep, "Remove Offer 1", keep, "Undo"] { tab.click(button) }
  expect names(tab) == ["Offer 2"]
  expect tab.is_visible("“Offer 1” wasn't put back. Another offer has the same terms.")
}

test "whichever offers are removed, undoing that in any order leaves what's saved as it was" {
  set_time_limit(3m)
  tab = with_two_offers()
  tab.type("Pension", "7")
  tab.click(keep)
  enter(tab, "Rename Offer 2", "Harbor")
  (before, all) = (tab.stored(:local, "offers"), names(tab))
  for first in all {
    for second in all.filter(name => name != first) {
      for undone in [[1, 1], [2, 1]] {
        for name in [first, second] { tab.press_in("Remove {name}", "enter") }
        expect names(tab).size == 1
        for toast in undone {
          tab.click(css(":nth-child({toast} of .toast) button", text: "Undo"))
        }

        expect tab.stored(:local, "offers") == before
      }
    }
  }
}

test "an offer can be put back by keyboard alone, however long that takes" {
  tab = open_tab("/")
  tab.click(keep)
  tab.press_in("Remove Offer 1", "enter")
  wait(10m)
  for key in each("tab tab enter", "f8 enter").words() { tab.press(key) }
  expect names(tab) == ["Offer 1"]
}

test "Undo keeps what other tabs have done, even if this one hasn't heard of it" {
  tab = with_two_offers()
  both = tab.stored(:local, "offers") else panic("no offers were saved")
  tab.store(:local, "offers", both.replace("Offer 1", "Bakery"), is_heard: false)
  tab.click("Remove Offer 1")
  left = tab.stored(:local, "offers") else panic("no offers were saved")
  tab.store(:local, "offers", left.replace("Offer 2", "Dairy"), is_heard: false)
  tab.click("Undo")
  expect names(tab) == ["Bakery", "Dairy"]
}

test "Undo isn't moved from under the pointer by the refusal of what was being typed" {
  // A fourth notice would replace the oldest of these three.
  tab = open_tab("/")
  for button in [keep, "Copy a link", "Copy a link", "Copy a link"] { tab.click(button) }
  tab.press_in("Remove Offer 1", "enter")
  tab.type("Pension", "101")
  tab.click("Undo")
  expect names(tab) == ["Offer 1"]
  tab.press("tab")
  expect tab.value("Pension") == "5"
}

test "the Undos that are waiting don't keep the last offer covered" {
  tab = with_two_offers()
  tab.resize(each(390, 1360), 800)
  tab.type("Pension", "7")
  for button in [keep, "Remove Offer 1", "Remove Offer 2"] { tab.click(button) }
  tab.scroll_by(css("html"), 0.0, 5000.0)
  offers = tab.bounding_box(css("#offers"))
  expect tab.bounding_boxes(css(".toast")).map(toast => toast.overlaps(offers)) == [false, false]
}

test "on a phone, many Undos with long names stay in reach, and leave most of the page clear" {
  set_time_limit(2m)
  long_names = List.filled_by(16, at => "{at + 1}".pad_end(40, fill: 'W'))
  tab = open_tab("/")
  tab.resize(390, 800)
  store_offers(
    tab,
    List.filled_by(16, at => Terms { salary: (at + 1) * 1000_00 }),
    names: long_names,
  )
  for name in long_names { tab.press_in("Remove {name}", "enter") }
  expect not tab.overflows_horizontally(css(".toast"))
  expect tab.bounding_box(css(".toasts")).y > 500.0
  for end in ["child", "last-child"] {
    tab.click(css(":nth-{end}(1 of .toast) button", text: "Undo"))
  }

  expect names(tab) == [long_names[0], long_names[15]]
}

test "any one term makes another offer, for keeping and for Undo, and Show brings back all five" {
  set_time_limit(2m)
  tab = open_tab("/")
  keep_terms(tab, ["56,000", "6", "2,000", "3", "1,200"])
  expect tab.is_disabled(keep)
  tab.type(term_fields[each(0..5)], "9")
  expect not tab.is_disabled(keep)
  for button in ["Remove Offer 1", keep, "Undo"] { tab.click(button) }
  tab.reload()
  expect names(tab) == ["Offer 1", "Offer 2"]
  tab.click("Show Offer 1")
  expect entered_terms(tab) == ["56,000", "6", "2,000", "3", "1,200"]
}

test "Show goes straight from the largest salary to the largest bonus, and back" {
  tab = open_tab("/")
  keep_terms(tab, ["2,000,000", "5", "0", "0", "0"])
  keep_terms(tab, ["0", "5", "2,000,000", "0", "0"])
  tab.click("Show Offer 1")
  expect entered_terms(tab) == ["2,000,000", "5", "0", "0", "0"]
  tab.click("Show Offer 2")
  expect entered_terms(tab) == ["0", "5", "2,000,000", "0", "0"]
}

test "each offer has its terms, both pension payments and both measures, and a trap is marked" {
  tab = with_mill_harbor_and_quay()
  expect tab.texts(css("#offers .terms > *")) == [
    "$59,000.00", "Bonus $0", "Costs $0", "$63,000.00", "Bonus $0", "Costs $600", "$56,000.00",
    "Bonus $2,000", "Costs $1,200",
  ]
  expect tab.texts(css("#offers .pension > *")) == [
    "$2,950.00 (5%)", "Employer $0", "Match 0%", "$3,150.00 (5%)", "Employer $3,150", "Match 5%",
    "$2,800.00 (5%)", "Employer $1,680", "Match 3%",
  ]
  expect tab.texts(css("#offers .take-home")) == ["$50,120.00", "$48,670.00", "$49,520.00"]
  expect tab.texts(css("#offers .compared")) == ["$50,120.00", "$48,070.00", "$48,320.00"]
  expect gaps(tab) == ["Most in hand", "−$2,050.00", "−$1,800.00"]
  expect tab.count(css("#offers .danger")) == 1
  expect tab.texts(css("#offers tr[aria-rowindex='3'] .danger")) == ["In a trap"]
}

test "an offer is in a trap by its own bonus and pension, whatever the calculator has" {
  tab = open_tab("/")
  keep_terms(tab, ["59,000", "5", "3,000", "0", "0"])
  keep_terms(tab, ["63,000", "10", "0", "0", "0"])
  tab.type("Pension", "5")
  expect tab.count(css("#offers .danger")) == 1
  expect tab.texts(css("#offers tr[aria-rowindex='2'] .danger")) == ["In a trap"]
  tab.type("Children", "0")
  expect tab.count(css("#offers .danger")) == 0
}

test "by total value another offer is best, and still is after Remove, Undo and a reload" {
  tab = with_mill_harbor_and_quay()
  compare_by(tab, "Total value")
  expect tab.texts(css("#offers .compared")) == ["$53,070.00", "$54,370.00", "$52,800.00"]
  expect gaps(tab) == ["−$1,300.00", "Most value", "−$1,570.00"]
  expect asks(tab) == ["$67,723", "Nothing to ask", "$64,439"]
  before = tab.texts(css("#offers td"))
  for button in ["Remove Quay", "Undo"] { tab.click(button) }
  tab.reload()
  expect tab.texts(css("#offers td")) == before and names(tab) == ["Mill", "Harbor", "Quay"]
  expect tab.texts(css("#offers [aria-pressed='true']")) == ["Total value"]
}

test "the measure isn't in a link, and a link leaves it alone" {
  tab = with_two_offers()
  link = copy_link(tab)
  compare_by(tab, "Total value")
  expect copy_link(tab) == link
  tab.visit(link)
  expect tab.texts(css("#offers [aria-pressed='true']")) == ["Total value"]
}

test "twenty offers with the longest figures need no sideways scrolling, and none is cut off" {
  set_time_limit(2m)
  var offers: List<Terms> = [Terms { salary: 1_999_999_99, costs: 1 }, Terms { salary: 1 }]
  for cents in 1..=9 {
    most = 2_000_000_00 - cents
    offers.push(Terms { salary: most, pension_rate: 9999, match_rate: 9999, costs: most })
    offers.push(Terms { salary: cents, bonus: most, costs: most })
  }

  tab = open_tab("/")
  tab.resize(each(1360, 800, 390), 800)
  store_offers(tab, offers)
  if each(false, true) { tab.click("Edit the rules") }
  tab.focus("Rename Offer 1")
  for part in ["html", "#offers .in-pane", "#offers td"] {
    expect (part, tab.overflows_horizontally(css(part))) == (part, false)
  }

  tab.scroll_by(css("#offers .in-pane"), 0.0, 20_000.0)
  expect tab.is_visible("Rename Offer 20")
}

test "choosing a salary to ask for fills in the calculator, and leaves the offer alone" {
  tab = with_mill_harbor_and_quay()
  expect asks(tab) == ["Nothing to ask", "$67,184", "$66,286"]
  before = (tab.stored(:local, "offers"), tab.texts(css("#offers td")))
  tab.click("Show Harbor")
  tab.type("Pension", "9")
  tab.type("Take-home pay", "40,000")
  tab.click("Ask Quay for $66,286")
  expect entered_terms(tab) == ["66,286", "5", "2,000", "3", "1,200"]
  expect tab.value("Take-home pay") == "51,320.14"
  expect tab.texts(css("#measures dd"))[1] == "$50,120.14"
  expect (tab.stored(:local, "offers"), tab.texts(css("#offers td"))) == before
}

test "with a step, the salaries to ask for are rounded up, and one can be chosen" {
  tab = with_mill_harbor_and_quay()
  others = css("#offers td:not(:has(.ask))")
  before = (tab.stored(:local, "offers"), tab.texts(others))
  tab.type("Round up to", "$500")
  expect gaps(tab) == ["Most in hand", "−$2,050.00", "−$1,800.00"]
  expect asks(tab) == ["Nothing to ask", "$67,500", "$66,500"]
  tab.click("Ask Quay for $66,500")
  expect entered_terms(tab) == ["66,500", "5", "2,000", "3", "1,200"]
  expect tab.value("Take-home pay") == "51,425" and tab.texts(css("#measures dd"))[1] == "$50,225"
  expect (tab.stored(:local, "offers"), tab.texts(others)) == before
  tab.type("Round up to", "Exact")
  expect asks(tab) == ["Nothing to ask", "$67,184", "$66,286"]
  expect tab.value("Yearly salary") == "66,500"
}

test "the salaries to ask for are rounded up by total value too" {
  tab = with_mill_harbor_and_quay()
  compare_by(tab, "Total value")
  tab.type("Round up to", "$100")
  expect gaps(tab) == ["−$1,300.00", "Most value", "−$1,570.00"]
  expect asks(tab) == ["$67,800", "Nothing to ask", "$64,500"]
  tab.type("Round up to", "$1,000")
  expect asks(tab) == ["$68,000", "Nothing to ask", "$65,000"]
}

test "a rounded salary to ask for is never over a cliff and still behind" {
  // The second offer's child credit stops above $56,842.11.
  tab = open_tab("/")
  keep_terms(tab, ["60,000", "5", "0", "0", "0"])
  keep_terms(tab, ["55,000", "5", "3,000", "0", "0"])
  expect asks(tab) == ["Nothing to ask", "$56,824"]
  tab.type("Round up to", "$1,000")
  expect asks(tab) == ["Nothing to ask", "$65,000 $56,824 would do, but rounding it up falls short"]
}

test "a salary to ask for that can't be rounded within the limit is exact, and says so" {
  tab = open_tab("/")
  keep_terms(tab, ["400", "5", "1,999,500", "0", "0"])
  keep_terms(tab, ["0", "5", "1,999,500", "0", "0"])
  keep_terms(tab, ["0", "100", "0", "0", "0"])
  tab.type("Round up to", "$1,000")
  expect asks(tab) == ["Nothing to ask", "$400 Not rounded", "No salary would do"]
  tab.type("Round up to", "$500")
  expect asks(tab) == ["Nothing to ask", "$500", "No salary would do"]
}

test "the salaries to ask for follow the children and the rules" {
  // With no children, Mill earns $680 of its $1,550 at 68%, and the rest at 49%.
  tab = with_mill_harbor_and_quay()
  tab.type("Children", "0")
  expect gaps(tab) == ["−$1,550.00", "Most in hand", "−$3,350.00"]
  expect asks(tab) == ["$61,776", "Nothing to ask", "$62,103"]

  // In Flatmark, 63.65% of any raise is kept.
  for button in ["Tax system", "Flatmark"] { tab.click(button) }
  expect gaps(tab) == ["−$1,946.00", "Most in hand", "−$3,715.50"]
  expect asks(tab) == ["$62,058", "Nothing to ask", "$61,838"]
}

test "offers that tie have nothing to ask for, and one that can't catch up says so" {
  tab = open_tab("/")
  tab.click(keep)
  keep_terms(tab, ["59,000", "5", "0", "4", "0"])
  keep_terms(tab, ["59,000", "100", "0", "0", "0"])
  expect tab.texts(css("#offers .compared")) == ["$50,120.00", "$50,120.00", "$4,880.00"]
  expect gaps(tab) == ["Most in hand", "Most in hand", "−$45,240.00"]
  expect asks(tab) == ["Nothing to ask", "Nothing to ask", "No salary would do"]
}

test "entries and offers that were saved with no bonus, match or costs open with those at zero" {
  tab = open_tab("/")
  tab.store(
    :local,
    "offers",
    `{"offers":[{"id":1,"name":"Mill","salary":5900000,"pension_rate":500},`
      + `{"id":2,"name":"Harbor","salary":6300000,"pension_rate":500},`
      + `{"id":4,"name":"Offer 4","salary":10000000,"pension_rate":500}],"last_id":4}`,
  )
  tab.store(
    :local,
    "entries",
    `{"given":{"salary":200000000},"pension_rate":700,"children":2,"raise":10000}`,
  )
  tab.reload()
  expect entered_terms(tab) == ["2,000,000", "7", "0", "0", "0"]
    and tab.value("Next raise") == "100"
  expect names(tab) == ["Mill", "Harbor", "Offer 4"]
  expect tab.texts(css("#offers .take-home")) == ["$50,120.00", "$48,670.00", "$66,200.00"]
  expect gaps(tab) == ["−$16,080.00", "−$17,530.00", "Most in hand"]
  expect asks(tab) == ["$100,000", "$100,000", "Nothing to ask"]
  tab.click("Show Harbor")
  expect entered_terms(tab) == ["63,000", "5", "0", "0", "0"]
}

test "a new name that sorts its row elsewhere doesn't make a click on that row miss" {
  tab = with_mill_harbor_and_quay()
  tab.click("Offer")
  tab.type("Rename Harbor", "Wharf")
  (button, salary) = each(("Show Harbor", "63,000"), ("Ask Harbor for $67,184", "67,184"))
  tab.click(button)
  expect tab.value("Yearly salary") == salary and names(tab) == ["Mill", "Quay", "Wharf"]
  expect tab.bounding_box("Yearly salary").y >= 0.0
}

test "an emptied or refused pension doesn't outlast a salary to ask for, or Show" {
  tab = open_tab("/")
  tab.click(keep)
  tab.type("Yearly salary", "63,000")
  tab.click(keep)
  enter(tab, "Pension", "5.5")
  for _ in 0..3 { tab.press("backspace") }
  tab.click("Ask Offer 2 for $65,960")
  expect tab.value("Pension") == "5" and tab.value("Take-home pay") == "50,120.40"

  enter(tab, "Pension", "8")
  tab.type("Pension", "5,5")
  tab.click("Show Offer 1")
  expect tab.value("Pension") == "5" and tab.value("Take-home pay") == "50,120"
}

test "Show ends a target, even if the salary that it found has just been deleted" {
  tab = open_tab("/")
  tab.type("Round up to", "$500")
  keep_terms(tab, ["75,500", "10", "0", "0", "0"])
  tab.type("Pension", "5")
  enter(tab, "Take-home pay", "55,000")
  tab.type("Yearly salary", "")
  tab.click("Show Offer 1")
  expect entered_terms(tab) == ["75,500", "10", "0", "0", "0"]
  expect tab.value("Take-home pay") == "52,970"
  expect tab.has_text(css("#take-home-note"), "Or type a target.")
}

fn with_an_offer_at_a_cutoff() -> BrowserTab {
  tab = open_tab("/")
  tab.type("Pension", "6")
  for button in [keep, css("#cutoff-list button", text: "$60,638.30"), keep] { tab.click(button) }
  tab
}

test "a cutoff with cents is asked for if it draws level, by either measure" {
  tab = with_an_offer_at_a_cutoff()
  compare_by(tab, each("Cash left", "Total value"))
  expect asks(tab) == ["$60,638.30", "Nothing to ask"]
  tab.type("Yearly salary", "1")
  tab.click("Ask Offer 1 for $60,638.30")
  expect tab.value("Yearly salary") == "60,638.30" and tab.value("Take-home pay") == "50,748.94"
}

test "the exact salary is named beside a salary to ask for where rounding it up would fall short" {
  tab = open_tab("/")
  keep_terms(tab, ["55,000", "4", "0", "0", "0"])
  keep_terms(tab, ["59,853", "5", "0", "0", "0"])
  tab.type("Round up to", "$500")
  expect asks(tab) == ["$66,500 $59,158 would do, but rounding it up falls short", "Nothing to ask"]
  tab.type("Round up to", "$100")
  expect asks(tab) == ["$59,200", "Nothing to ask"]
}

test "a cutoff is named with its cents beside a rounded salary to ask for" {
  tab = with_an_offer_at_a_cutoff()
  tab.type("Round up to", "$500")
  expect asks(tab)[0] == "$68,500 $60,638.30 would do, but rounding it up falls short"
  tab.click("Ask Offer 1 for $68,500")
  expect tab.value("Yearly salary") == "68,500"
}

test "twenty offers that each name a long exact salary need no sideways scrolling, nor does the note" {
  set_time_limit(2m)
  var rules = Country.cliffland.system()
  rules.credits[1].limit = 1_800_000_00
  var offers: List<Terms> = [Terms { salary: 1_894_736_84, pension_rate: 500 }]
  for cents in 1..=19 {
    offers.push(Terms { salary: 1_888_888_00 + cents, pension_rate: 500 })
  }

  tab = open_tab("/")
  tab.resize(each(1360, 800, 390), 800)
  tab.store(:local, "rules", json.encode(rules))
  store_offers(tab, offers)
  tab.type("Round up to", "$1,000")
  tab.type("Take-home pay", "1,004,500")
  if each(false, true) { tab.click("Edit the rules") }
  tab.focus("Rename Offer 2")
  expect tab.has_text(css(".ask small"), "$1,894,736.84")
  expect tab.has_text(css("#salary-note"), "The exact salary")
  for part in ["html", "#calculator", ".salary", "#offers .in-pane", "#offers td"] {
    expect (part, tab.overflows_horizontally(css(part))) == (part, false)
  }
}
