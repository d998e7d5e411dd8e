// Checks that the offers and their Undos fit the window.
import format { Flat }
import json
import test_tabs { css, open_tab }
import ../rules/countries { Country }
import ../rules/jobs { Extras, Terms }
import ./helpers { keep, offer_names, store_offers, with_two_offers }

with test_tabs

test "twenty offers with the longest figures need no sideways scrolling, and none is cut off" {
  set_time_limit(2m)
  var offers: List<Terms> = [
    Terms { salary: 1_999_999_99, pension_rate: 0, extras: Flat(Extras { costs: 1 }) },
    Terms { salary: 1, pension_rate: 0 },
  ]
  for cents in 1..=9 {
    most = 2_000_000_00 - cents
    offers.push(Terms {
      salary: most,
      pension_rate: 9999,
      extras: Flat(Extras { match_rate: 9999, costs: most }),
    })

    offers.push(Terms {
      salary: cents,
      pension_rate: 0,
      extras: Flat(Extras { bonus: most, costs: most }),
    })
  }

  tab = open_tab("/")
  tab.resize(each(1360, 800, 390), 800)
  store_offers(tab, offers)
  if each(false, true) { tab.click("Edit the rules") }
  tab.focus("Rename Offer 1")
  for part in ["html", "#offers .in-pane", "#offers td"] {
    expect (part, tab.overflows_horizontally(css(part))) == (part, false)
  }

  tab.scroll_by(css("#offers .in-pane"), 0.0, 20_000.0)
  expect tab.is_visible("Rename Offer 20")
}

test "twenty offers that each name a long exact salary need no sideways scrolling, nor does the note" {
  set_time_limit(2m)
  var rules = Country.cliffland.system()
  rules.credits[1].limit = 1_800_000_00
  var offers: List<Terms> = [Terms { salary: 1_894_736_84, pension_rate: 500 }]
  for cents in 1..=19 {
    offers.push(Terms { salary: 1_888_888_00 + cents, pension_rate: 500 })
  }

  tab = open_tab("/")
  tab.resize(each(1360, 800, 390), 800)
  tab.store(:local, "rules", json.encode(rules))
  store_offers(tab, offers)
  tab.type("Round up to", "$1,000")
  tab.type("Take-home pay", "1,004,500")
  if each(false, true) { tab.click("Edit the rules") }
  tab.focus("Rename Offer 2")
  expect tab.has_text(css(".ask small"), "$1,894,736.84")
  expect tab.has_text(css("#salary-note"), "The exact salary")
  for part in ["html", "#calculator", ".salary", "#offers .in-pane", "#offers td"] {
    expect (part, tab.overflows_horizontally(css(part))) == (part, false)
  }
}

test "the Undos that are waiting don't keep the last offer covered" {
  tab = with_two_offers()
  tab.resize(each(390, 1360), 800)
  tab.type("Pension", "7")
  for button in [keep, "Remove Offer 1", "Remove Offer 2"] { tab.click(button) }
  tab.scroll_by(css("html"), 0.0, 5000.0)
  offers = tab.bounding_box(css("#offers"))
  expect tab.bounding_boxes(css(".toast")).map(toast => toast.overlaps(offers)) == [false, false]
}

test "on a phone, many Undos with long names stay in reach, and leave most of the page clear" {
  set_time_limit(2m)
  long_names = List.filled_by(16, at => "{at + 1}".pad_end(40, fill: 'W'))
  tab = open_tab("/")
  tab.resize(390, 800)
  store_offers(
    tab,
    List.filled_by(16, at => Terms { salary: (at + 1) * 1000_00, pension_rate: 0 }),
    names: long_names,
  )
  for name in long_names { tab.press_in("Remove {name}", "enter") }
  expect not tab.overflows_horizontally(css(".toast"))
  expect tab.bounding_box(css(".toasts")).y > 500.0
  for end in ["child", "last-child"] {
    tab.click(css(":nth-{end}(1 of .toast) button", text: "Undo"))
  }

  expect offer_names(tab) == [long_names[0], long_names[15]]
}
