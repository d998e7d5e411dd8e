import test_tabs { open_tab }
import ./helpers { enter }

with test_tabs

test "a field shows a change that comes while it's being typed in, and keeps it however it's left" {
  set_time_limit(2m)
  (typist, other) = (open_tab("/"), open_tab("/"))
  typist.click("Edit the rules")
  other.click("Edit the rules")
  (text, ending) = (each("100", "100x", ""), each("enter", "tab", "escape"))
  for (field, change) in [
    ("Yearly salary", "30,500"),
    ("Take-home pay", "41,000"),
    ("Pension", "9"),
    ("Next raise", "700"),
    ("Band 2 start", "11,000"),
    ("Health fund rate", "3"),
    ("Child credit amount", "900"),
  ] {
    typist.type(field, text)
    enter(other, field, change)
    expect typist.value(field) == change
    typist.press(ending)
    expect other.value(field) == change
  }
}
