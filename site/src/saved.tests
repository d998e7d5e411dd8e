// Opens entries, offers and links that are spelled out as the page has always saved them.
import codec
import json
import test_tabs { BrowserTab, css, open_tab }
import ./rules/countries { Country }
import ./views/helpers { asks, compare_by, enter, entered_terms, gaps, keep, offer_names }

with test_tabs

const entries = `{"given":{"take_home":5500000},"pension_rate":500,"children":2,"raise":250000,`
  + `"bonus":200000,"match_rate":300,"costs":120000,"rounding":"five_hundred"}`

const offers = `{"offers":[`
  + `{"id":1,"name":"Mill","salary":5900000,"pension_rate":500,"bonus":0,"match_rate":0,"costs":0},`
  + `{"id":3,"name":"Quay","salary":5600000,"pension_rate":500,`
  + `"bonus":200000,"match_rate":300,"costs":120000}],"last_id":3}`

fn with_saved_work() -> BrowserTab {
  tab = open_tab("/")
  tab.store(:local, "entries", entries)
  tab.store(:local, "offers", offers)
  tab.reload()
  tab
}

test "entries open with all their terms, whether they were saved or sent in a link" {
  link = codec.base64_url(
    `{"rules":` + json.encode(Country.cliffland.system()) + `,"entries":` + entries + `}`
  )
  for page in [with_saved_work(), open_tab("/#{link}", browser: "fresh")] {
    expect page.value("Yearly salary") == "73,000"
    expect page.has_text(css("#salary-note"), "It takes home $55,010.00.")
    expect page.texts(css("#measures dd")) == ["$2,190", "$53,810", "$59,650"]
  }
}

test "saved offers open with all their terms, and the next one's number follows on" {
  tab = with_saved_work()
  expect tab.texts(css("#offers .take-home")) == ["$50,120.00", "$49,520.00"]
  expect asks(tab) == ["Nothing to ask", "$66,500"]
  compare_by(tab, "Total value")
  expect asks(tab) == ["Nothing to ask", "$56,500"]
  tab.click(keep)
  expect offer_names(tab) == ["Mill", "Quay", "Offer 4"]
}

test "entries and offers are saved again in the same words, which an older tab can read" {
  tab = with_saved_work()
  tab.type("Children", "3")
  expect tab.stored(:local, "entries") == entries.replace(`"children":2`, `"children":3`)
  enter(tab, "Rename Mill", "Forge")
  expect tab.stored(:local, "offers") == offers.replace("Mill", "Forge")
}

test "entries and offers that were saved with no bonus, match or costs open with those at zero" {
  tab = open_tab("/")
  tab.store(
    :local,
    "offers",
    `{"offers":[{"id":1,"name":"Mill","salary":5900000,"pension_rate":500},`
      + `{"id":2,"name":"Harbor","salary":6300000,"pension_rate":500},`
      + `{"id":4,"name":"Offer 4","salary":10000000,"pension_rate":500}],"last_id":4}`,
  )
  tab.store(
    :local,
    "entries",
    `{"given":{"salary":200000000},"pension_rate":700,"children":2,"raise":10000}`,
  )
  tab.reload()
  expect entered_terms(tab) == ["2,000,000", "7", "0", "0", "0"]
    and tab.value("Next raise") == "100"
  expect offer_names(tab) == ["Mill", "Harbor", "Offer 4"]
  expect tab.texts(css("#offers .take-home")) == ["$50,120.00", "$48,670.00", "$66,200.00"]
  expect gaps(tab) == ["−$16,080.00", "−$17,530.00", "Most in hand"]
  expect asks(tab) == ["$100,000", "$100,000", "Nothing to ask"]
  tab.click("Show Harbor")
  expect entered_terms(tab) == ["63,000", "5", "0", "0", "0"]
}
