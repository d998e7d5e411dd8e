// Keeps, shows and saves offers. The offers_ files beside this one test the rest of the table.
import test_tabs { css, open_tab }
import ./helpers {
  enter, entered_terms, keep, keep_terms, offer_names, term_fields, with_two_offers,
}

with test_tabs

test "an offer is kept once, and can be renamed, shown and removed after a reload" {
  tab = with_two_offers()
  expect tab.is_disabled(keep)
  enter(tab, "Rename Offer 1", "Bakery")
  tab.reload()
  tab.click("Show Bakery")
  expect tab.value("Yearly salary") == "59,000" and tab.value("Pension") == "5"
  tab.click("Remove Bakery")
  expect tab.texts(css("#offers .take-home")) == ["$48,800.00"] and not tab.is_disabled(keep)
}

test "any one term makes another offer, for keeping and for Undo, and Show brings back all five" {
  set_time_limit(2m)
  tab = open_tab("/")
  keep_terms(tab, ["56,000", "6", "2,000", "3", "1,200"])
  expect tab.is_disabled(keep)
  tab.type(term_fields[each(0..5)], "9")
  expect not tab.is_disabled(keep)
  for button in ["Remove Offer 1", keep, "Undo"] { tab.click(button) }
  tab.reload()
  expect offer_names(tab) == ["Offer 1", "Offer 2"]
  tab.click("Show Offer 1")
  expect entered_terms(tab) == ["56,000", "6", "2,000", "3", "1,200"]
}

test "Show goes straight from the largest salary to the largest bonus, and back" {
  tab = open_tab("/")
  keep_terms(tab, ["2,000,000", "5", "0", "0", "0"])
  keep_terms(tab, ["0", "5", "2,000,000", "0", "0"])
  tab.click("Show Offer 1")
  expect entered_terms(tab) == ["2,000,000", "5", "0", "0", "0"]
  tab.click("Show Offer 2")
  expect entered_terms(tab) == ["0", "5", "2,000,000", "0", "0"]
}

test "two tabs add to the same list" {
  (first, second) = (open_tab("/"), open_tab("/"))
  first.click(keep)
  second.type("Yearly salary", "58000")
  second.click(keep)
  expect first.texts(css("#offers .take-home")) == ["$50,120.00", "$49,440.00"]
}

test "a saved list that would hand out an id twice is set aside" {
  damaged = `{"offers":[{"id":1,"name":"Bakery","salary":100,"pension_rate":0}]}`
  tab = open_tab("/")
  tab.store(:local, "offers", damaged)
  tab.click(keep)
  enter(tab, "Rename Offer 1", "Dairy")
  expect tab.count("Rename Dairy") == 1
  expect tab.stored(:local, "offers.unread") == damaged
}
