import test_tabs { css, open_tab }

with test_tabs

test "each trap and cutoff is listed, with its cost" {
  tab = open_tab("/")
  expect tab.texts(css("#trap-list .note")) == [
    "You're up to $3,599.99 worse off, because Child credit stops.",
    "You're up to $2,999.99 worse off, because Childcare grant stops.",
  ]
  expect tab.texts(css("#cutoff-list li")) == [
    "Child credit of $3,600 stops above $60,000",
    "Childcare grant of $3,000 stops above $90,000",
  ]
  tab.type("Children", "0")
  expect tab.count(css("#traps li")) == 0 and tab.is_visible("These rules have no traps for you.")
}

test "a trap's two ends take home the same" {
  tab = open_tab("/")
  tab.click(css("#trap-list li:first-child button:{each("first", "last")}-of-type"))
  expect tab.value("Take-home pay") == "50,800"
}

test "the page says where the salary stands" {
  tab = open_tab("/")
  for (salary, standing) in [
    ("59000", "The next trap starts $1,000 above your salary."),
    ("60000", "You're at the very edge of a trap."),
    ("61000", "You're in a trap. A salary of $60,000 takes home $3,110 more than yours."),
    ("70000", "The next trap starts $20,000 above your salary."),
    ("99000", "No trap starts above your salary."),
  ] {
    tab.type("Yearly salary", salary)
    expect tab.texts(css("#standing")) == [standing]
  }
}

test "the way out of a trap delivers what it promised" {
  tab = open_tab("/")
  tab.type("Yearly salary", "62500")
  expect tab.value("Take-home pay") == "48,425"
  expect tab.has_text(css(".way-out"), "take home $2,175 more")
  tab.click("Raise the pension to 8.8%")
  expect tab.value("Take-home pay") == "50,600" and tab.count(css(".way-out")) == 0
}
