// Follows README.md's example, as it's written there.
import test_tabs { css, open_tab }
import ./views/helpers { asks, compare_by, gaps, keep }

with test_tabs

test "the example runs as shown" {
  set_time_limit(2m)
  tab = open_tab("/")
  tab.type("Yearly salary", "58,000")
  expect tab.value("Take-home pay") == "49,440"

  tab.type("Take-home pay", "55,000")
  expect tab.value("Yearly salary") == "75,088"
  expect tab.has_text(css("#salary-note"), "It takes home $55,000.16.")

  tab.type("Yearly salary", "59,000")
  expect tab.value("Take-home pay") == "50,120"
  tab.click(keep)
  tab.type("Yearly salary", "63,000")
  expect tab.value("Take-home pay") == "48,670"
  expect tab.texts(css("#standing"))
    == ["You're in a trap. A salary of $60,000 takes home $2,130 more than yours."]
  expect tab.texts(css("#cutoff-list li"))[0] == "Child credit of $3,600 stops above $60,000"
  expect tab.texts(css("#trap-list p"))[0] == "Between $60,000 and $67,346.95"

  tab.type("Employer match", "5")
  tab.type("Job costs", "600")
  tab.click(keep)
  expect gaps(tab) == ["Most in hand", "−$2,050.00"] and asks(tab) == ["Nothing to ask", "$67,184"]
  compare_by(tab, "Total value")
  expect gaps(tab) == ["−$1,300.00", "Most value"]
}
