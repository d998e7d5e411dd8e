import test_tabs { css, open_tab }
import ./helpers { enter }

with test_tabs

test "the page says where the salary stands" {
  tab = open_tab("/")
  for (salary, standing) in [
    ("59000", "The next trap starts $1,000 above your salary."),
    ("60000", "You're at the very edge of a trap."),
    ("61000", "You're in a trap. A salary of $60,000 takes home $3,110 more than yours."),
    ("70000", "The next trap starts $20,000 above your salary."),
    ("99000", "No trap starts above your salary."),
  ] {
    tab.type("Yearly salary", salary)
    expect tab.texts(css("#standing")) == [standing]
  }
}

test "the way out of a trap delivers what it promised" {
  tab = open_tab("/")
  tab.type("Yearly salary", "62500")
  expect tab.value("Take-home pay") == "48,425"
  expect tab.has_text(css(".way-out"), "take home $2,175 more")
  tab.click("Raise the pension to 8.8%")
  expect tab.value("Take-home pay") == "50,600" and tab.count(css(".way-out")) == 0
}

test "of two ways out, the one that leaves more in hand is suggested" {
  tab = open_tab("/")
  tab.click("Edit the rules")
  enter(tab, "Childcare grant limit", "56,000")
  tab.type("Yearly salary", "62,500")
  expect tab.value("Take-home pay") == "45,425"
  expect tab.has_text(css(".way-out"), "take home $4,375 more")
  tab.click("Raise the pension to 10.4%")
  expect tab.value("Take-home pay") == "49,800"
}
