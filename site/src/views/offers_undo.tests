// Removes offers, and puts them back.
import test_tabs { css, open_tab, wait }
import ./helpers { enter, keep, offer_names, with_two_offers }

with test_tabs

test "Undo puts a removed offer back in its place and saves it, and reverses nothing else" {
  tab = open_tab("/")
  for salary in ["59000", "63000", "100000"] {
    tab.type("Yearly salary", salary)
    tab.click(keep)
  }

  enter(tab, "Rename Offer 2", "Harbor")
  tab.click("Remove Harbor")
  expect offer_names(tab) == ["Offer 1", "Offer 3"] and tab.is_visible("“Harbor” was removed.")
  enter(tab, "Rename Offer 1", "Mill")
  tab.click("Undo")
  for is_reloaded in [false, true] {
    if is_reloaded { tab.reload() }
    expect offer_names(tab) == ["Mill", "Harbor", "Offer 3"]
    expect tab.texts(css("#offers .take-home")) == ["$50,120.00", "$48,670.00", "$66,200.00"]
  }
}

test "Undo adds nothing if the same terms have been kept since, and says so" {
  tab = open_tab("/")
  for button in [keep, "Remove Offer 1", keep, "Undo"] { tab.click(button) }
  expect offer_names(tab) == ["Offer 2"]
  expect tab.is_visible("“Offer 1” wasn't put back. Another offer has the same terms.")
}

test "whichever offers are removed, undoing that in any order leaves what's saved as it was" {
  set_time_limit(3m)
  tab = with_two_offers()
  tab.type("Pension", "7")
  tab.click(keep)
  enter(tab, "Rename Offer 2", "Harbor")
  (before, all) = (tab.stored(:local, "offers"), offer_names(tab))
  for first in all {
    for second in all.filter(name => name != first) {
      for undone in [[1, 1], [2, 1]] {
        for name in [first, second] { tab.press_in("Remove {name}", "enter") }
        expect offer_names(tab).size == 1
        for toast in undone {
          tab.click(css(":nth-child({toast} of .toast) button", text: "Undo"))
        }

        expect tab.stored(:local, "offers") == before
      }
    }
  }
}

test "an offer can be put back by keyboard alone, however long that takes" {
  tab = open_tab("/")
  tab.click(keep)
  tab.press_in("Remove Offer 1", "enter")
  wait(10m)
  for key in each("tab tab enter", "f8 enter").words() { tab.press(key) }
  expect offer_names(tab) == ["Offer 1"]
}

test "Undo keeps what other tabs have done, even if this one hasn't heard of it" {
  tab = with_two_offers()
  both = tab.stored(:local, "offers") else panic("no offers were saved")
  tab.store(:local, "offers", both.replace("Offer 1", "Bakery"), is_heard: false)
  tab.click("Remove Offer 1")
  left = tab.stored(:local, "offers") else panic("no offers were saved")
  tab.store(:local, "offers", left.replace("Offer 2", "Dairy"), is_heard: false)
  tab.click("Undo")
  expect offer_names(tab) == ["Bakery", "Dairy"]
}
