import test_tabs { css, open_tab }

with test_tabs

test "each trap and cutoff is listed, with its cost" {
  tab = open_tab("/")
  expect tab.texts(css("#trap-list .note")) == [
    "You're up to $3,599.99 worse off, because Child credit stops.",
    "You're up to $2,999.99 worse off, because Childcare grant stops.",
  ]
  expect tab.texts(css("#cutoff-list li")) == [
    "Child credit of $3,600 stops above $60,000",
    "Childcare grant of $3,000 stops above $90,000",
  ]
  tab.type("Children", "0")
  expect tab.count(css("#traps li")) == 0 and tab.is_visible("These rules have no traps for you.")
}

test "a trap's two ends take home the same" {
  tab = open_tab("/")
  tab.click(css("#trap-list li:first-child button:{each("first", "last")}-of-type"))
  expect tab.value("Take-home pay") == "50,800"
}
