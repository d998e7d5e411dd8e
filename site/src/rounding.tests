// Follows a rounded salary through every part of the page.
import codec
import json
import test_tabs { BrowserTab, css, open_tab }
import ./notation { Unit }
import ./rules/countries { Country }
import ./rules/cutoffs { cutoffs_for }
import ./rules/jobs { Terms }
import ./rules/payslip { Worker }
import ./rules/samples { parent_in }
import ./state/pay { Entries }
import ./views/helpers { copy_link, enter, keep, slider, store_offers }

with test_tabs

const choice = "Round up to"

fn with_step(step: Str) -> BrowserTab {
  tab = open_tab("/")
  tab.type(choice, step)
  tab
}

fn note(tab: BrowserTab) -> Text { tab.texts(css("#salary-note")).join("") }

fn waterfall_ends(tab: BrowserTab) -> List<Text> {
  amounts = tab.texts(css("#waterfall .amount"))
  [amounts[0], amounts[amounts.size - 1]]
}

test "a target's salary follows the step at once, and the target stays as it was typed" {
  tab = open_tab("/")
  expect tab.texts(css(".rounding option")) == ["Exact", "$100", "$500", "$1,000"]
  expect tab.value(choice) == "exact"
  tab.type("Take-home pay", "55,000")
  expect tab.value("Yearly salary") == "75,088"
  exact = tab.texts(css("main"))
  for (step, salary, in_hand) in [
    ("$100", "75,100", "$55,007"), ("$500", "75,500", "$55,235"), ("$1,000", "76,000", "$55,520"),
  ] {
    tab.type(choice, step)
    expect tab.value("Yearly salary") == salary and tab.value("Take-home pay") == "55,000"
    expect note(tab) == "The lowest, in steps of {step}. It takes home {in_hand}.00."
    expect waterfall_ends(tab) == ["${salary}.00", "{in_hand}.00"]
    expect tab.texts(css(".marker.you")) == ["${salary}"]
    expect tab.texts(css("#measures dd"))[1] == in_hand
  }

  tab.type(choice, "Exact")
  expect tab.value("Yearly salary") == "75,088" and tab.texts(css("main")) == exact
  expect note(tab) == "The lowest, to the dollar. It takes home $55,000.16."
}

test "a salary that's already a multiple stays as it is" {
  tab = with_step("$1,000")
  tab.type("Take-home pay", "50,120")
  expect tab.value("Yearly salary") == "59,000"
  expect note(tab) == "The lowest, in steps of $1,000. It takes home $50,120.00."
}

test "Keep takes the rounded salary, which the offer still has at Exact" {
  tab = with_step("$500")
  enter(tab, "Bonus", "3,000")
  tab.type("Take-home pay", "51,000")
  expect tab.value("Yearly salary") == "65,000"
  expect waterfall_ends(tab) == ["$65,000.00", "$51,210.00"]
  tab.click(keep)
  expect tab.texts(css("#offers .terms > span")) == ["$65,000.00"]
  tab.type(choice, "Exact")
  expect tab.texts(css("#offers .terms > span")) == ["$65,000.00"]
  expect tab.value("Yearly salary") == "64,572"
}

test "a salary that's typed, kept or shown isn't rounded, and nor is a cutoff" {
  tab = with_step("$1,000")
  enter(tab, "Yearly salary", "59,123.45")
  expect tab.value("Yearly salary") == "59,123.45" and tab.value("Take-home pay") == "50,203.94"
  expect note(tab) == "About $4,927 a month."
  expect tab.texts(css("#cutoff-list button")) == ["$60,000", "$90,000"]
  tab.click(keep)
  expect tab.texts(css("#offers .terms > span")) == ["$59,123.45"]
  tab.type("Take-home pay", "55,000")
  tab.click("Show Offer 1")
  expect tab.value("Yearly salary") == "59,123.45" and tab.value(choice) == "thousand"
}

test "a salary that's dragged to isn't rounded, and nothing else on the page depends on the step" {
  tab = with_step("$1,000")
  enter(tab, "Bonus", "3,000")
  tab.click("Close-up")
  tab.point_at(slider, tab.bounding_box(slider).width * 0.53, 50.0)
  tab.pointer_down()
  tab.pointer_up()
  tab.hover("Bonus")
  figures = css("#calculator small, #measures, .results, .details")
  (salary, page) = (tab.value("Yearly salary"), tab.texts(figures))
  expect not salary.ends_with(",000") and tab.has_text(css(".way-out"), "Raise the pension")
  tab.type(choice, "Exact")
  expect tab.value("Yearly salary") == salary and tab.texts(figures) == page
}

test "rounding never takes a worker over a cliff and under their target" {
  // $57,000 would take home $47,290.
  tab = with_step("$1,000")
  enter(tab, "Bonus", "3,000")
  tab.type("Take-home pay", "50,800")
  expect tab.value("Yearly salary") == "65,000"
  expect note(tab)
    == "The lowest, in steps of $1,000. It takes home $51,210.00. "
      + "The exact salary is $56,824, but rounding that up would fall short."
}

test "if no multiple within the limit would do, the salary is exact, and the note says so" {
  tab = with_step("$1,000")
  enter(tab, "Take-home pay", "1,110,834")
  enter(tab, "Bonus", "1,999,500")
  expect tab.value("Yearly salary") == "400"
  expect note(tab)
    == "Not rounded, since no multiple of $1,000 would do. It takes home $1,110,834.00."
  tab.type("Take-home pay", "1,900,000")
  expect note(tab) == "No salary was found." and tab.is_visible("That's out of reach")
}

test "the step is saved, and goes into a link" {
  tab = with_step("$1,000")
  tab.type("Take-home pay", "45,000")
  linked = open_tab(copy_link(tab), browser: "fresh")
  tab.reload()
  for page in [tab, linked] {
    expect [choice, "Yearly salary", "Take-home pay"].map(field => page.value(field))
      == ["thousand", "52,000", "45,000"]
    expect note(page) == "The lowest, in steps of $1,000. It takes home $45,360.00."
  }
}

test "entries and links from before there was a step open at Exact" {
  entries = `{"given":{"take_home":4500000},"pension_rate":500,"children":2,"raise":250000,`
    + `"bonus":0,"match_rate":0,"costs":0}`
  saved = open_tab("/", browser: "saved")
  saved.store(:local, "entries", entries)
  saved.reload()

  link = codec.base64_url(
    `{"rules":` + json.encode(Country.cliffland.system()) + `,"entries":` + entries + `}`
  )
  stepped = with_step("$500")
  stepped.visit("/#{link}")
  stepped.click("Replace")
  for page in [saved, stepped, open_tab("/#{link}", browser: "fresh")] {
    expect page.value(choice) == "exact" and page.value("Yearly salary") == "51,471"
  }
}

test "the step and the longest note need no sideways scrolling" {
  tab = with_step("$1,000")
  tab.resize(each(390, 760, 1360), 800)
  enter(tab, "Bonus", "1")
  enter(tab, "Take-home pay", "1,055,800")
  expect tab.has_text(css("#salary-note"), "Not rounded")
  for part in ["html", "#calculator", ".salary", ".rounding"] {
    expect (part, tab.overflows_horizontally(css(part))) == (part, false)
  }
}

test "the note names the exact salary where rounding that up would fall short, and only there" {
  tab = with_step("$1,000")
  tab.type("Pension", "6")
  tab.type("Take-home pay", "50,500")
  expect tab.value("Yearly salary") == "68,000"
  expect note(tab)
    == "The lowest, in steps of $1,000. It takes home $50,712.00. "
      + "The exact salary is $60,268, but rounding that up would fall short."
  tab.type(choice, "$500")
  expect tab.value("Yearly salary") == "60,500"
  expect note(tab) == "The lowest, in steps of $500. It takes home $50,656.00."
}

test "the note names an exact salary with its cents, if that's the top of a cliff" {
  tab = open_tab("/")
  tab.type("Pension", "6")
  tab.type("Take-home pay", "50,748.94")
  expect tab.value("Yearly salary") == "60,638.30"
  tab.type(choice, "$1,000")
  expect tab.value("Yearly salary") == "69,000"
  expect note(tab)
    == "The lowest, in steps of $1,000. It takes home $51,196.00. "
      + "The exact salary is $60,638.30, but rounding that up would fall short."
}

fn amounts_in(text: Str) -> List<Int> {
  text.words()
    .list()
    .filter(word => word.starts_with("$"))
    .filter_map(word => Unit.dollars.read(word.strip_suffix(",") else word))
}

// The target's salary and the one to ask for, each with what's said of it.
fn salaries_and_notes(tab: BrowserTab) -> List<(Int, Text)> {
  [
    (amounts_in("${tab.value("Yearly salary")}")[0], note(tab)),
    (amounts_in(tab.texts(css(".ask button"))[0])[0], tab.texts(css(".ask small")).join("")),
  ]
}

test "wherever a step takes a salary past its next multiple, the page names the exact one" {
  set_time_limit(3m)
  tab = open_tab("/")
  var named = 0, unnamed = 0
  for seed in 0..8 {
    // The target and the best offer are each up to $400 short of the top of a cliff.
    worker = Worker { ..parent_in(:cliffland), pension_rate: seed * 137 }
    enough = cutoffs_for(worker)[seed % 2].salary - seed * 57_00
    offers =
      [enough - 900_00, enough].map(salary => Terms { salary, pension_rate: worker.pension_rate })
    entries = Entries {
      given: :take_home(worker.take_home(enough)),
      pension_rate: worker.pension_rate,
    }

    store_offers(tab, offers)
    tab.store(:local, "entries", json.encode(entries))

    exact = salaries_and_notes(tab).map(shown => shown.0)
    for (title, step) in [("$100", 100_00), ("$500", 500_00), ("$1,000", 1000_00)] {
      tab.type(choice, title)
      for at, (salary, words) in salaries_and_notes(tab) {
        is_past = salary > exact[at].ceil_div(step) * step
        expect (seed, title, words.contains(" short")) == (seed, title, is_past)
        expect (seed, title, amounts_in(words).has(exact[at])) == (seed, title, is_past)
        if is_past { named += 1 } else { unnamed += 1 }
      }
    }
  }

  expect named >= 10 and unnamed >= 10
}
