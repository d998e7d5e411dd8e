// Weighs offers against each other, by cash left and by total value.
import test_tabs { css, open_tab }
import ./helpers {
  asks, compare_by, copy_link, gaps, keep, keep_terms, offer_names, with_mill_harbor_and_quay,
  with_two_offers,
}

with test_tabs

test "each offer has its terms, both pension payments and both measures, and a trap is marked" {
  tab = with_mill_harbor_and_quay()
  expect tab.texts(css("#offers .terms > *")) == [
    "$59,000.00", "Bonus $0", "Costs $0", "$63,000.00", "Bonus $0", "Costs $600", "$56,000.00",
    "Bonus $2,000", "Costs $1,200",
  ]
  expect tab.texts(css("#offers .pension > *")) == [
    "$2,950.00 (5%)", "Employer $0", "Match 0%", "$3,150.00 (5%)", "Employer $3,150", "Match 5%",
    "$2,800.00 (5%)", "Employer $1,680", "Match 3%",
  ]
  expect tab.texts(css("#offers .take-home")) == ["$50,120.00", "$48,670.00", "$49,520.00"]
  expect tab.texts(css("#offers .compared")) == ["$50,120.00", "$48,070.00", "$48,320.00"]
  expect gaps(tab) == ["Most in hand", "−$2,050.00", "−$1,800.00"]
  expect tab.count(css("#offers .danger")) == 1
  expect tab.texts(css("#offers tr[aria-rowindex='3'] .danger")) == ["In a trap"]
}

test "the higher offer can take home less, and that depends on the children" {
  tab = with_two_offers()
  expect tab.texts(css("#offers .take-home")) == ["$50,120.00", "$48,800.00"]
  expect tab.is_visible("$2,950.00 (5%)") and tab.is_visible("$2,500.00 (4%)")
  expect gaps(tab) == ["Most in hand", "−$1,320.00"]
  tab.type("Children", "0")
  expect gaps(tab) == ["−$2,280.00", "Most in hand"]
}

test "offers that tie are both the best, and the rest are measured against them" {
  // With a 5% pension, $60,000 takes home $50,800, and $67,346.95 has just earned that back.
  tab = open_tab("/")
  for salary in ["58000", "60000", "61000", "67346.95"] {
    tab.type("Yearly salary", salary)
    tab.click(keep)
  }

  expect tab.texts(css("#offers .take-home"))
    == ["$49,440.00", "$50,800.00", "$47,690.00", "$50,800.00"]
  expect gaps(tab) == ["−$1,360.00", "Most in hand", "−$3,110.00", "Most in hand"]
}

test "an offer is in a trap by its own bonus and pension, whatever the calculator has" {
  tab = open_tab("/")
  keep_terms(tab, ["59,000", "5", "3,000", "0", "0"])
  keep_terms(tab, ["63,000", "10", "0", "0", "0"])
  tab.type("Pension", "5")
  expect tab.count(css("#offers .danger")) == 1
  expect tab.texts(css("#offers tr[aria-rowindex='2'] .danger")) == ["In a trap"]
  tab.type("Children", "0")
  expect tab.count(css("#offers .danger")) == 0
}

test "by total value another offer is best, and still is after Remove, Undo and a reload" {
  tab = with_mill_harbor_and_quay()
  compare_by(tab, "Total value")
  expect tab.texts(css("#offers .compared")) == ["$53,070.00", "$54,370.00", "$52,800.00"]
  expect gaps(tab) == ["−$1,300.00", "Most value", "−$1,570.00"]
  expect asks(tab) == ["$67,723", "Nothing to ask", "$64,439"]
  before = tab.texts(css("#offers td"))
  for button in ["Remove Quay", "Undo"] { tab.click(button) }
  tab.reload()
  expect tab.texts(css("#offers td")) == before and offer_names(tab) == ["Mill", "Harbor", "Quay"]
  expect tab.texts(css("#offers [aria-pressed='true']")) == ["Total value"]
}

test "the measure isn't in a link, and a link leaves it alone" {
  tab = with_two_offers()
  link = copy_link(tab)
  compare_by(tab, "Total value")
  expect copy_link(tab) == link
  tab.visit(link)
  expect tab.texts(css("#offers [aria-pressed='true']")) == ["Total value"]
}

test "a column sorts by its figures, and offers with no salary to ask for stay last" {
  tab = with_mill_harbor_and_quay()
  keep_terms(tab, ["59,000", "100", "0", "0", "0"])
  tab.click("Salary to ask for")
  expect asks(tab) == ["$66,286", "$67,184", "Nothing to ask", "No salary would do"]
  tab.click("Salary to ask for")
  expect asks(tab) == ["$67,184", "$66,286", "Nothing to ask", "No salary would do"]
  tab.click("Salary")
  expect tab.texts(css("#offers .terms > span"))
    == ["$56,000.00", "$59,000.00", "$59,000.00", "$63,000.00"]
  tab.click("Against the best")
  expect tab.texts(css("#offers .take-home"))
    == ["$50,120.00", "$49,520.00", "$48,670.00", "$4,880.00"]
}
