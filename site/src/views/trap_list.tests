import json
import test_tabs { css, open_tab }
import ../rules/countries { Country }

with test_tabs

test "each trap and cutoff is listed, with its cost" {
  tab = open_tab("/")
  expect tab.texts(css("#trap-list .note")) == [
    "You're up to $3,599.99 worse off, because Child credit stops.",
    "You're up to $2,999.99 worse off, because Childcare grant stops.",
  ]
  expect tab.texts(css("#cutoff-list li")) == [
    "Child credit of $3,600 stops above $60,000",
    "Childcare grant of $3,000 stops above $90,000",
  ]
  tab.type("Children", "0")
  expect tab.count(css("#traps li")) == 0 and tab.is_visible("These rules have no traps for you.")
}

test "a trap's two ends take home the same" {
  tab = open_tab("/")
  tab.click(css("#trap-list li:first-child button:{each("first", "last")}-of-type"))
  expect tab.value("Take-home pay") == "50,800"
}

test "a salary can lose a cent more than its trap names, and the list allows for that" {
  tab = open_tab("/")
  tab.store(:local, "rules", json.encode(Country.slopia.system()))
  tab.type("Pension", "0")
  tab.type("Yearly salary", "41999.99")
  expect tab.texts(css("#standing"))
    == ["You're in a trap. A salary of $26,000 takes home $4,000.01 more than yours."]
  expect tab.texts(css("#traps .note")) == [
    "You're up to $4,000 worse off, because Housing credit fades and Child credit fades.",
    "Rounding each line to the cent adds at most $0.14 to a loss.",
  ]
}

test "a trap is given both ends, unless it has no way out" {
  tab = open_tab("/")
  spans = css("#trap-list p:first-child")
  expect tab.texts(spans) == ["Between $60,000 and $67,346.95", "Between $90,000 and $95,263.16"]

  // Both credits go, which is $6,600, and social insurance takes $800 more on the way to its cap.
  // Then the $12,000 allowance fades, and all of that is taxed away.
  var rules = Country.cliffland.system()
  rules.schedule.set_rate(2, 10_000)
  rules.schedule.set_rate(3, 10_000)
  tab.store(:local, "rules", json.encode(rules))
  expect tab.texts(spans) == ["Anywhere above $60,000"]
  expect tab.has_text(css("#trap-list .note"), "You're up to $19,400 worse off")
}

test "a small credit isn't blamed for all of a trap that the rates dig" {
  // The credit is only worth $3,000.
  var rules = Country.cliffland.system()
  rules.contributions[0].band.rate = 10_000
  tab = open_tab("/")
  tab.store(:local, "rules", json.encode(rules))
  tab.type("Children", "0")
  expect tab.texts(css("#trap-list .note")) == [
    "You're up to $18,400 worse off, because Low-pay credit fades and the rates add up to over 100%.",
  ]
}

test "an allowance isn't blamed if losing it brings no tax" {
  var rules = Country.cliffland.system()
  rules.schedule.set_rate(1, 0)
  rules.schedule.set_rate(2, 0)
  rules.allowances[0].withdrawal = :stops
  rules.allowances[0].limit = rules.credits[1].limit
  tab = open_tab("/")
  tab.store(:local, "rules", json.encode(rules))
  expect tab.texts(css("#trap-list .note")).first()
    == "You're up to $3,599.99 worse off, because Child credit stops."
}

test "a trap names every cutoff inside it, and none that's outside" {
  tab = open_tab("/")
  traps = css("#trap-list p")
  tab.type("Children", "10")
  expect tab.texts(traps) == [
    "Between $60,000 and $126,315.79",
    "You're up to $17,999.99 worse off, because Child credit stops and Childcare grant stops.",
  ]
  tab.type("Children", "9")
  expect tab.texts(css("#trap-list .note")) == [
    "You're up to $16,199.99 worse off, because Child credit stops.",
    "You're up to $13,499.99 worse off, because Childcare grant stops.",
  ]

  var rules = Country.cliffland.system()
  rules.credits[2].limit = 63_000_00
  tab.store(:local, "rules", json.encode(rules))
  tab.type("Children", "2")
  expect tab.texts(traps) == [
    "Between $60,000 and $72,982.45",
    "You're up to $3,599.99 worse off, because Child credit stops and Childcare grant stops.",
  ]
}

test "three causes are listed with commas, and an allowance can be one of them" {
  var rules = Country.cliffland.system()
  rules.allowances[0].withdrawal = :stops
  rules.allowances[0].limit = 110_000_00
  tab = open_tab("/")
  tab.store(:local, "rules", json.encode(rules))
  tab.type("Children", "10")
  expect tab.texts(css("#trap-list .note")) == [
    "You're up to $17,999.99 worse off, because Child credit stops, Childcare grant stops and Personal allowance stops.",
  ]
}
