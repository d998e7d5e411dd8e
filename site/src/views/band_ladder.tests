import test_tabs { css, open_tab }

with test_tabs

test "taxable income is what the allowances leave, and it fills the bands from the bottom" {
  tab = open_tab("/")
  tab.type("Yearly salary", "120000")
  expect tab.texts(css("#ladder dd")) == ["$114,000.00", "−$5,000.00", "$109,000.00"]
  expect tab.texts(css("#ladder .charge"))
    == ["10% of $10,000", "20% of $35,000", "40% of $64,000", "45% of $0"]
  third = css("[aria-label='$45,000 to $130,000']")
  expect tab.attribute(third, "value") == "6400000"
  expect tab.attribute(third, "max") == "8500000"
}

test "the ledger still adds up when the allowance is more than the income" {
  tab = open_tab("/")
  tab.type("Yearly salary", "10000")
  expect tab.texts(css("#ladder dd")) == ["$9,500.00", "−$12,000.00", "+$2,500.00", "$0.00"]
}
