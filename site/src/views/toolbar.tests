import test_tabs { css, open_tab }

with test_tabs

test "Slopia has a trap but no cutoff, and is still chosen after a reload" {
  tab = open_tab("/")
  tab.type("Pension", "0")
  tab.click("Tax system")
  tab.click("Slopia")
  tab.reload()
  expect tab.texts(css("#trap-list .note"))
    == ["You're up to $4,000 worse off, because Housing credit fades and Child credit fades."]
  expect tab.count(css("#kept-plot .trap")) == 1 and tab.count(css(".cutoff")) == 0
}

test "saved rules that can't be read give way to Cliffland's" {
  tab = open_tab("/")
  tab.store(:local, "rules", `{"schedule":{"bands":[]}}`)
  tab.reload()
  expect tab.value("Take-home pay") == "50,120"
}
