import test_tabs { css, open_tab }
import ../rules/countries { Country }
import ../rules/samples { full_size_worker }
import ../views/helpers { enter }

with test_tabs

// Returns the address of a page whose take-home pay is $50,440.
fn shared_link() -> Text {
  tab = open_tab("/", browser: "sender")
  tab.click("Edit the rules")
  enter(tab, "Band 1 rate", "0")
  enter(tab, "Yearly salary", "58000")
  helpers.copy_link(tab)
}

test "a link brings the rules and the pay to another browser, once" {
  tab = open_tab(shared_link())
  expect tab.value("Take-home pay") == "50,440"
  enter(tab, "Yearly salary", "59000")
  tab.reload()
  expect tab.value("Take-home pay") == "51,120"
}

test "a link asks before it replaces someone's own rules" {
  link = shared_link()
  tab = open_tab("/")
  tab.click("Edit the rules")
  enter(tab, "Band 1 rate", "20")
  tab.visit(link)
  (answer, take_home) = each(("Keep mine", "49,120"), ("Replace", "50,440"))
  tab.click(answer)
  expect tab.value("Take-home pay") == take_home
}

test "a link asks before it replaces someone's own entries" {
  link = shared_link()
  tab = open_tab("/")
  enter(tab, "Yearly salary", "83,250")
  tab.visit(link)
  expect tab.is_visible("Replace your own entries with the link's?")
  tab.click("Keep mine")
  expect tab.value("Yearly salary") == "83,250"
}

test "whatever someone has made their own, a link names it and saves nothing until they agree" {
  link = shared_link()
  tab = open_tab("/")
  tab.click("Edit the rules")
  (fields, at_stake) = each<(List<Text>, Text)>(
    (["Yearly salary"], "entries"),
    (["Take-home pay"], "entries"),
    (["Pension"], "entries"),
    (["Bonus"], "entries"),
    (["Employer match"], "entries"),
    (["Job costs"], "entries"),
    (["Children"], "entries"),
    (["Next raise"], "entries"),
    (["Health fund rate"], "rules"),
    (["Rename Health fund", "Pension"], "rules and entries"),
  )
  for field in fields {
    enter(tab, field, if field == "Children" { "4" } else { "100" })
  }

  saved = ["rules", "entries"].map(key => tab.stored(:local, key))
  opened = open_tab(link)
  expect ["rules", "entries"].map(key => tab.stored(:local, key)) == saved
  expect opened.is_visible("Replace your own {at_stake} with the link's?")
  opened.click("Replace")
  expect opened.value("Take-home pay") == "50,440"
}

test "a link that has already been sent still opens" {
  sent = `{"rules":{"allowances":[],"schedule":{"bands":[{"from":0,"to":200000000,"rate":2500}]},`
    + `"contributions":[{"name":"Fund","band":{"from":0,"to":1000000,"rate":100}}],`
    + `"credits":[{"name":"Crèche???","amount":50000,"is_per_child":true,"withdrawal":"stops",`
    + `"limit":5000000,"fade_rate":2000}]},`
    + `"entries":{"given":{"take_home":3140000},"pension_rate":0,"children":3,"raise":250000}}`
  tab = open_tab("/#{codec.base64_url(sent)}")
  expect tab.value("Yearly salary") == "40,000" and tab.is_visible("Crèche??? stops")
  expect ["Bonus", "Employer match", "Job costs"].map(field => tab.value(field)) == ["0", "0", "0"]
}

test "a link brings the bonus" {
  sender = open_tab("/", browser: "sender")
  enter(sender, "Bonus", "3000")
  tab = open_tab(helpers.copy_link(sender))
  expect tab.value("Bonus") == "3,000" and tab.value("Take-home pay") == "48,270"
}

test "a link that's cut short changes nothing, and says so" {
  tab = open_tab(shared_link()[..90])
  expect tab.is_visible("That link is damaged, so nothing was changed.")
  expect tab.value("Take-home pay") == "50,120"
}

fn link_to(rules: System) -> Text {
  "/#{codec.base64_url(json.encode(Shared { rules, entries: Entries {} }))}"
}

test "a long name in a link is cut to 40 characters, wherever it's shown" {
  var rules = Country.cliffland.system()
  rules.credits[1].name = "W".repeat(300)
  tab = open_tab(link_to(rules))
  tab.click("Edit the rules")
  name = "W".repeat(40)
  expect tab.texts(css("#waterfall .title")).has(name) and tab.is_visible("{name} stops")
  expect tab.value("Rename {name}") == name and not tab.screen().contains("{name}W")
  expect tab.value("Take-home pay") == "50,120"
}

// Each name starts with its rule's position, so that no two of a kind are alike.
fn with_names(take rules: System, letter: Str, length: Int) -> System {
  rest = letter.repeat(length - 1)
  for at, edit rule in rules.allowances { rule.name = "{at}{rest}" }
  for at, edit rule in rules.contributions { rule.name = "{at}{rest}" }
  for at, edit rule in rules.credits { rule.name = "{at}{rest}" }
  rules
}

test "a link's rules arrive with the first 40 characters of every name, and no other change" {
  set_time_limit(2m)
  (letter, length) = (each("W", "é", "𝒲"), each(39, 40, 41, 500))
  rules = full_size_worker(u32(length + letter.size)).system
  tab = open_tab(link_to(with_names(rules, letter, length)))
  expect tab.stored(:local, "rules") == json.encode(with_names(rules, letter, min(length, 40)))
}
