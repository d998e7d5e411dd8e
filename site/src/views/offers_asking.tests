// Reads the salaries to ask for, at Exact and then in steps.
import test_tabs { BrowserTab, css, open_tab }
import ./helpers {
  asks, compare_by, entered_terms, gaps, keep, keep_terms, with_mill_harbor_and_quay,
}

with test_tabs

fn with_an_offer_at_a_cutoff() -> BrowserTab {
  tab = open_tab("/")
  tab.type("Pension", "6")
  for button in [keep, css("#cutoff-list button", text: "$60,638.30"), keep] { tab.click(button) }
  tab
}

test "choosing a salary to ask for fills in the calculator, and leaves the offer alone" {
  tab = with_mill_harbor_and_quay()
  expect asks(tab) == ["Nothing to ask", "$67,184", "$66,286"]
  before = (tab.stored(:local, "offers"), tab.texts(css("#offers td")))
  tab.click("Show Harbor")
  tab.type("Pension", "9")
  tab.type("Take-home pay", "40,000")
  tab.click("Ask Quay for $66,286")
  expect entered_terms(tab) == ["66,286", "5", "2,000", "3", "1,200"]
  expect tab.value("Take-home pay") == "51,320.14"
  expect tab.texts(css("#measures dd"))[1] == "$50,120.14"
  expect (tab.stored(:local, "offers"), tab.texts(css("#offers td"))) == before
}

test "the salaries to ask for follow the children and the rules" {
  // With no children, Mill earns $680 of its $1,550 at 68%, and the rest at 49%.
  tab = with_mill_harbor_and_quay()
  tab.type("Children", "0")
  expect gaps(tab) == ["−$1,550.00", "Most in hand", "−$3,350.00"]
  expect asks(tab) == ["$61,776", "Nothing to ask", "$62,103"]

  // In Flatmark, 63.65% of any raise is kept.
  for button in ["Tax system", "Flatmark"] { tab.click(button) }
  expect gaps(tab) == ["−$1,946.00", "Most in hand", "−$3,715.50"]
  expect asks(tab) == ["$62,058", "Nothing to ask", "$61,838"]
}

test "offers that tie have nothing to ask for, and one that can't catch up says so" {
  tab = open_tab("/")
  tab.click(keep)
  keep_terms(tab, ["59,000", "5", "0", "4", "0"])
  keep_terms(tab, ["59,000", "100", "0", "0", "0"])
  expect tab.texts(css("#offers .compared")) == ["$50,120.00", "$50,120.00", "$4,880.00"]
  expect gaps(tab) == ["Most in hand", "Most in hand", "−$45,240.00"]
  expect asks(tab) == ["Nothing to ask", "Nothing to ask", "No salary would do"]
}

test "a cutoff with cents is asked for if it draws level, by either measure" {
  tab = with_an_offer_at_a_cutoff()
  compare_by(tab, each("Cash left", "Total value"))
  expect asks(tab) == ["$60,638.30", "Nothing to ask"]
  tab.type("Yearly salary", "1")
  tab.click("Ask Offer 1 for $60,638.30")
  expect tab.value("Yearly salary") == "60,638.30" and tab.value("Take-home pay") == "50,748.94"
}

test "with a step, the salaries to ask for are rounded up, and one can be chosen" {
  tab = with_mill_harbor_and_quay()
  others = css("#offers td:not(:has(.ask))")
  before = (tab.stored(:local, "offers"), tab.texts(others))
  tab.type("Round up to", "$500")
  expect gaps(tab) == ["Most in hand", "−$2,050.00", "−$1,800.00"]
  expect asks(tab) == ["Nothing to ask", "$67,500", "$66,500"]
  tab.click("Ask Quay for $66,500")
  expect entered_terms(tab) == ["66,500", "5", "2,000", "3", "1,200"]
  expect tab.value("Take-home pay") == "51,425" and tab.texts(css("#measures dd"))[1] == "$50,225"
  expect (tab.stored(:local, "offers"), tab.texts(others)) == before
  tab.type("Round up to", "Exact")
  expect asks(tab) == ["Nothing to ask", "$67,184", "$66,286"]
  expect tab.value("Yearly salary") == "66,500"
}

test "the salaries to ask for are rounded up by total value too" {
  tab = with_mill_harbor_and_quay()
  compare_by(tab, "Total value")
  tab.type("Round up to", "$100")
  expect gaps(tab) == ["−$1,300.00", "Most value", "−$1,570.00"]
  expect asks(tab) == ["$67,800", "Nothing to ask", "$64,500"]
  tab.type("Round up to", "$1,000")
  expect asks(tab) == ["$68,000", "Nothing to ask", "$65,000"]
}

test "a rounded salary to ask for is never over a cliff and still behind" {
  // The second offer's child credit stops above $56,842.11.
  tab = open_tab("/")
  keep_terms(tab, ["60,000", "5", "0", "0", "0"])
  keep_terms(tab, ["55,000", "5", "3,000", "0", "0"])
  expect asks(tab) == ["Nothing to ask", "$56,824"]
  tab.type("Round up to", "$1,000")
  expect asks(tab) == ["Nothing to ask", "$65,000 $56,824 would do, but rounding it up falls short"]
}

test "the exact salary is named beside a salary to ask for where rounding it up would fall short" {
  tab = open_tab("/")
  keep_terms(tab, ["55,000", "4", "0", "0", "0"])
  keep_terms(tab, ["59,853", "5", "0", "0", "0"])
  tab.type("Round up to", "$500")
  expect asks(tab) == ["$66,500 $59,158 would do, but rounding it up falls short", "Nothing to ask"]
  tab.type("Round up to", "$100")
  expect asks(tab) == ["$59,200", "Nothing to ask"]
}

test "a cutoff is named with its cents beside a rounded salary to ask for" {
  tab = with_an_offer_at_a_cutoff()
  tab.type("Round up to", "$500")
  expect asks(tab)[0] == "$68,500 $60,638.30 would do, but rounding it up falls short"
  tab.click("Ask Offer 1 for $68,500")
  expect tab.value("Yearly salary") == "68,500"
}

test "a cutoff is named beside a rounded salary to ask for by total value too" {
  tab = with_an_offer_at_a_cutoff()
  compare_by(tab, "Total value")
  for (step, salary) in [("$100", "$67,300"), ("$500", "$67,500")] {
    tab.type("Round up to", step)
    expect asks(tab)[0] == "{salary} $60,638.30 would do, but rounding it up falls short"
  }
}

test "an allowance's cutoff is asked for, or named, as a credit's is" {
  tab = open_tab("/")
  tab.click("Edit the rules")
  tab.type("Personal allowance as income rises", "It stops")
  tab.type("Yearly salary", "100,000")
  for button in [keep, css("#cutoff-list button", text: "$105,263.16"), keep] { tab.click(button) }
  expect tab.texts(css("#offers .take-home")) == ["$66,200.00", "$69,200.00"]
  expect asks(tab) == ["$105,263.16", "Nothing to ask"]
  tab.type("Round up to", "$1,000")
  expect asks(tab)[0] == "$114,000 $105,263.16 would do, but rounding it up falls short"
}

test "an offer in a trap that fades have dug asks for the far side, which rounds with no jump" {
  tab = open_tab("/")
  for button in ["Tax system", "Slopia"] { tab.click(button) }
  keep_terms(tab, ["26,000", "0", "0", "0", "0"])
  keep_terms(tab, ["30,000", "0", "0", "0", "0"])
  expect gaps(tab) == ["Most in hand", "−$1,000.00"]
  expect tab.texts(css("#offers tr[aria-rowindex='3'] .danger")) == ["In a trap"]
  expect asks(tab) == ["Nothing to ask", "$50,286"]
  tab.type("Round up to", "$500")
  expect asks(tab) == ["Nothing to ask", "$50,500"]
}

test "a salary to ask for that can't be rounded within the limit is exact, and says so" {
  tab = open_tab("/")
  keep_terms(tab, ["400", "5", "1,999,500", "0", "0"])
  keep_terms(tab, ["0", "5", "1,999,500", "0", "0"])
  keep_terms(tab, ["0", "100", "0", "0", "0"])
  tab.type("Round up to", "$1,000")
  expect asks(tab) == ["Nothing to ask", "$400 Not rounded", "No salary would do"]
  tab.type("Round up to", "$500")
  expect asks(tab) == ["Nothing to ask", "$500", "No salary would do"]
}
