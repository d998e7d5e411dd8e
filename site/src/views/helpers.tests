// What the page's tests share.
import json
import test_tabs { BrowserTab, css, open_tab }
import ../rules/jobs { Terms }
import ../rules/shortlist { Shortlist }

pub const keep = "Keep this salary as an offer"
pub const slider = "Salary on the curves"

pub const term_fields: List<Text> = [
  "Yearly salary", "Pension", "Bonus", "Employer match", "Job costs",
]

// Returns some of an element's own styles, which the browser keeps in no fixed order.
pub fn styles(tab: BrowserTab, selector: Str, names: [Str]) -> List<Text> {
  var found = Map<Text, Text>()
  for declaration in (tab.attribute(css(selector), "style") else "").split(';') {
    if declaration.cut(':') is (name, some(setting)) { found[name.trim()] = setting.trim() }
  }

  names.map(name => found.get(name) else "")
}

pub fn enter(tab: BrowserTab, field: Str, text: Str) {
  tab.type(field, text)
  tab.press("enter")
}

pub fn copy_link(tab: BrowserTab) -> Text {
  tab.click("Copy a link")
  copied = tab.copied() else panic("nothing was copied")
  "/#{copied.cut('#').1 else panic("the link has no fragment")}"
}

pub fn entered_terms(tab: BrowserTab) -> List<Text> { term_fields.map(field => tab.value(field)) }

// Saves these offers as another tab would. Those past the end of `names` are "Offer 1" and so on.
pub fn store_offers(tab: BrowserTab, all: [Terms], names: List<Text> = [], is_heard: Bool = true) {
  var list = Shortlist()
  for terms in all { list.add(terms) }
  for at, name in names { list.rename(at + 1, name) }
  tab.store(:local, "offers", json.encode(list), is_heard: is_heard)
}

pub fn with_offers(all: [Terms], browser: Str = "tab") -> BrowserTab {
  tab = open_tab("/", browser: browser)
  store_offers(tab, all)
  tab
}

pub fn keep_terms(tab: BrowserTab, terms: [Str]) {
  for at, field in term_fields { tab.type(field, terms[at]) }
  tab.click(keep)
}

pub fn with_two_offers() -> BrowserTab {
  tab = open_tab("/")
  tab.click(keep)
  tab.type("Yearly salary", "62500")
  tab.type("Pension", "4")
  tab.click(keep)
  tab
}

pub fn with_mill_harbor_and_quay() -> BrowserTab {
  tab = open_tab("/")
  keep_terms(tab, ["59,000", "5", "0", "0", "0"])
  keep_terms(tab, ["63,000", "5", "0", "5", "600"])
  keep_terms(tab, ["56,000", "5", "2,000", "3", "1,200"])
  for at, name in ["Mill", "Harbor", "Quay"] { enter(tab, "Rename Offer {at + 1}", name) }
  tab
}

pub fn compare_by(tab: BrowserTab, title: Str) { tab.click(css(".segmented button", text: title)) }
pub fn gaps(tab: BrowserTab) -> List<Text> { tab.texts(css("#offers :is(.success, .loss)")) }
pub fn asks(tab: BrowserTab) -> List<Text> { tab.texts(css("#offers .ask")) }

pub fn offer_names(tab: BrowserTab) -> List<Text> {
  List.filled_by(
    tab.count(css("#offers .name")),
    row => tab.value(css("#offers tr[aria-rowindex='{row + 2}'] .name")),
  )
}
