// Presses buttons while something is still being typed.
import json
import test_tabs { BrowserTab, css, open_tab }
import ../rules/jobs { Terms }
import ../rules/shortlist { Shortlist }
import ./helpers { enter }

with test_tabs

const term_fields: List<Text> = ["Yearly salary", "Pension", "Bonus", "Employer match", "Job costs"]

fn with_offers(all: [Terms]) -> BrowserTab {
  var list = Shortlist()
  for terms in all { list.add(terms) }
  tab = open_tab("/")
  tab.store(:local, "offers", json.encode(list))
  tab
}

fn with_mill_and_quay() -> BrowserTab {
  with_offers([
    Terms { salary: 59_000_00, pension_rate: 500 },
    Terms { salary: 56_000_00, pension_rate: 500, bonus: 2000_00, match_rate: 300, costs: 1200_00 },
  ])
}

test "Show and a salary to ask for give just their own terms, whatever any field was left with" {
  set_time_limit(3m)
  tab = with_mill_and_quay()
  (button, salary, take_home) =
    each(("Show Offer 2", "56,000", "49,520"), ("Ask Offer 2 for $66,286", "66,286", "51,320.14"))
  fields = term_fields + ["Take-home pay"]
  chosen: List<Text> = [salary, "5", "2,000", "3", "1,200", take_home]
  given = each("Yearly salary", "Take-home pay")
  tab.click(button)
  for at, field in fields {
    // The field's last number is the offer's own or another, and is then kept, deleted or spoiled.
    for number in [chosen[at], "7"] {
      for left in [number, "", "{number}x"] {
        enter(tab, field, "9")
        enter(tab, given, "40k")
        tab.type(field, number)
        tab.type(field, left)
        tab.click(button)
        expect (field, left, fields.map(it => tab.value(it))) == (field, left, chosen)
        expect tab.has_text(css("#take-home-note"), "Or type a target.")
      }
    }
  }
}
