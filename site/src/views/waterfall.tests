import test_tabs { css, open_tab }
import ./helpers { styles }

with test_tabs

test "the waterfall has each deduction and credit, with its working" {
  tab = open_tab("/")
  tab.type("Yearly salary", "80000")
  expect tab.texts(css("#waterfall .title")) == [
    "Salary", "Pension", "Tax at 10%", "Tax at 20%", "Tax at 40%", "Social insurance",
    "Health fund", "Low-pay credit", "Child credit", "Childcare grant", "Take-home",
  ]
  expect tab.texts(css("#waterfall .amount")) == [
    "$80,000.00", "−$4,000.00", "−$1,000.00", "−$7,000.00", "−$7,600.00", "−$4,800.00", "−$800.00",
    "$0.00", "$0.00", "+$3,000.00", "$57,800.00",
  ]
  expect tab.texts(css("#waterfall small")) == [
    "5% of $80,000",
    "on $10,000",
    "on $35,000",
    "on $19,000",
    "8% of $60,000, capped",
    "2% of $40,000, capped",
    "$3,000 faded away",
    "$3,600 cut off",
    "2 × $1,500",
  ]
}

test "a deduction's bar hangs from the level before it, and a credit's stands on it" {
  tab = open_tab("/")
  tab.type("Yearly salary", "80000")
  places = [1, 2, 10, 11].map(
    row => styles(tab, "#waterfall li:nth-child({row}) .bar", ["left", "width"]).join(" ")
  )
  expect places == ["0% 100%", "95% 5%", "68.5% 3.75%", "0% 72.25%"]
}

test "a low salary shows a fading credit, and no bands that it doesn't reach" {
  tab = open_tab("/")
  tab.type("Children", "0")
  tab.type("Yearly salary", "20000")
  expect tab.texts(css("#waterfall small"))
    == ["5% of $20,000", "on $7,000", "8% of $10,000", "2% of $20,000", "fading from $3,000"]
  tab.type("Yearly salary", "0")
  expect tab.texts(css("#waterfall .amount")) == ["$0.00", "+$3,000.00", "$3,000.00"]
}
