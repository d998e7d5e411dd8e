import test_tabs { css, open_tab }
import ./helpers { enter }

with test_tabs

test "a field shows a change that comes while it's being typed in, and keeps it however it's left" {
  set_time_limit(2m)
  (typist, other) = (open_tab("/"), open_tab("/"))
  typist.click("Edit the rules")
  other.click("Edit the rules")
  (text, ending) = (each("100", "100x", ""), each("enter", "tab", "escape"))
  for (field, change) in [
    ("Yearly salary", "30,500"),
    ("Take-home pay", "41,000"),
    ("Pension", "9"),
    ("Next raise", "700"),
    ("Band 2 start", "11,000"),
    ("Health fund rate", "3"),
    ("Child credit amount", "900"),
  ] {
    typist.type(field, text)
    enter(other, field, change)
    expect typist.value(field) == change
    typist.press(ending)
    expect other.value(field) == change
  }
}

test "a decimal comma is refused with its reason, and the page goes back to how it was" {
  set_time_limit(2m)
  tab = open_tab("/")
  tab.click("Edit the rules")
  ending = each("enter", "tab")
  for (field, text) in [
    ("Yearly salary", "52,5k"),
    ("Yearly salary", "59,00"),
    ("Yearly salary", "59000,"),
    ("Yearly salary", "1.2,500k"),
    ("Take-home pay", "4000,50"),
    ("Bonus", "3000,50"),
    ("Next raise", "100,50"),
    ("Child credit amount", "1800,50"),
  ] {
    tab.type(field, text)
    tab.press(ending)
    expect tab.value("Yearly salary") == "59,000" and tab.value("Take-home pay") == "50,120"
    expect tab.value("Next raise") == "2,500" and tab.value("Child credit amount") == "1,800"
    expect tab.is_visible("“{text}” wasn't used. Commas are for thousands, and cents take a point.")
  }
}

test "commas for thousands can be typed with no message, even out of place" {
  tab = open_tab("/")
  for (text, salary, take_home) in [
    ("52,500", "52,500", "45,700"),
    ("59,0000", "590,000", "319,175"),
    ("52.5k", "52,500", "45,700"),
    ("1,00,000", "100,000", "66,200"),
  ] {
    always(() => tab.count(css(".toast")) == 0, () => enter(tab, "Yearly salary", text))
    expect tab.value("Yearly salary") == salary and tab.value("Take-home pay") == take_home
  }
}
