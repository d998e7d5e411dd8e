import test_tabs { css, open_tab }

test "the raise is followed through each line that it changes" with test_tabs {
  tab = open_tab("/")
  expect tab.texts(css("#raise dt")) == [
    "From $59,000 to $61,500",
    "Pension",
    "Tax at 20%",
    "Tax at 40%",
    "Social insurance",
    "Child credit",
    "Change in take-home pay",
  ]
  expect tab.texts(css("#raise dd"))
    == ["+$2,500.00", "−$125.00", "−$190.00", "−$570.00", "−$200.00", "−$3,600.00", "−$2,185.00"]
}
