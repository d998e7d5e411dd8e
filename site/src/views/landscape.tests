import json
import test_tabs { BrowserTab, css, open_blank_tab, open_tab }
import ../rules/countries { Country }
import ../rules/reliefs { Relief }
import ./helpers { enter, slider, styles }

with test_tabs

fn open_phone() -> BrowserTab {
  tab = open_blank_tab()
  tab.add_touch_screen()
  tab.resize(390, 700)
  tab.visit("/")
  tab
}

test "the verdict says what a raise keeps or costs" {
  tab = open_tab("/")
  expect tab.texts(css("#verdict")) == ["leaves you $2,185 worse off."]
  enter(tab, "Next raise", "1000")
  expect tab.texts(css("#verdict")) == ["lets you keep $680, or 68%."]
  tab.type("Yearly salary", "2000000")
  expect tab.texts(css("#verdict")) == ["would go past $2,000,000, which is this page's limit."]
}

test "each cutoff and trap is marked at its salary, for those who have something to lose" {
  tab = open_tab("/")
  expect tab.texts(css("#take-home-plot .cutoff"))
    == ["Child credit stops", "Childcare grant stops"]
  expect styles(tab, "#kept-plot .cutoff + .cutoff", ["left"]) == ["64.29%"]
  tab.click("Close-up")
  expect styles(tab, "#kept-plot .trap", ["left", "width"]) == ["50%", "24.49%"]
  tab.type("Children", "0")
  expect tab.count(css("#landscape .cutoff, #landscape .trap")) == 0
}

test "the curves pass through the right points" {
  tab = open_tab("/")
  tab.click("Close-up")

  // From $45,000 to $75,000, take-home pay goes 40,600, 50,800, 47,200, 52,100 and 54,950.
  expect tab.texts(css("#take-home-plot .rule")) == ["$40k", "$45k", "$50k", "$55k"]
  expect tab.attribute(css("#take-home-plot .above polyline"), "points")
    == "0,96.25 50,32.5 50,55 83.33,24.38 100,6.56"

  // The share that's kept goes 68%, −76%, −95%, 49% and 57%.
  expect tab.texts(css("#kept-plot .rule")) == ["−100%", "−50%", "0%", "50%", "100%"]
  expect tab.attribute(css("#kept-plot .below polyline"), "points")
    == "0,16 41.67,16 41.67,88 50,97.5 50,25.5 75,25.5 83.33,21.5 100,21.5"
  expect styles(tab, "#take-home-plot .dot", ["left", "top"]) == ["46.67%", "36.75%"]
  expect styles(tab, "#kept-plot .dot", ["left", "top"]) == ["46.67%", "93.7%"]
}

test "a drag sets the salary on an axis that holds still, and hovering only reads it" {
  tab = open_tab("/")
  tab.click("Close-up")
  width = tab.bounding_box(slider).width
  tab.point_at(slider, width * 0.9, 50.0)
  expect tab.texts(css(".pointed")) == ["$72,000 takes home $53,240"]
  expect tab.value("Yearly salary") == "59,000"
  tab.pointer_down()
  tab.point_at(slider, width * 0.1, 50.0)
  tab.pointer_up()
  tab.point_at(slider, width * 0.5, 50.0)
  expect tab.value("Yearly salary") == "48,000"
}

test "a finger that scrolls past the curves leaves the salary alone" {
  tab = open_phone()
  tab.finger_down(slider, 30.0, 150.0)
  tab.finger_move(slider, 30.0, 20.0)
  tab.finger_up()
  expect tab.value("Yearly salary") == "59,000"
}

test "a touch with two fingers that's canceled leaves the salary alone" {
  tab = open_phone()
  tab.finger_down(slider, 30.0, 150.0)
  tab.finger_down(slider, 130.0, 150.0, finger: 2)
  tab.cancel_touch()
  expect tab.value("Yearly salary") == "59,000"
}

test "no scroll or pinch on the curves changes the salary, with any number of fingers" {
  tab = open_phone()
  (fingers, is_pinch) = each((2, false), (3, false), (2, true), (3, true))
  for finger in 1..=fingers {
    tab.finger_down(slider, 80.0 + 30.0 * F64(finger), 150.0, finger: finger)
  }

  for finger in 1..=fingers {
    (x, y) = if is_pinch {
      (130.0 * F64(finger) - 110.0, 150.0)
    } else {
      (80.0 + 30.0 * F64(finger), 20.0)
    }

    tab.finger_move(slider, x, y, finger: finger)
  }

  for finger in 1..=fingers { tab.finger_up(finger: finger) }
  expect tab.value("Yearly salary") == "59,000"
}

test "the arrow keys move the salary, and stop at zero" {
  tab = open_tab("/")
  tab.press_in(slider, "right")
  expect tab.value("Yearly salary") == "59,500"
  tab.type("Yearly salary", "100")
  tab.press_in(slider, "left")
  expect tab.value("Yearly salary") == "0"
}

test "the axis and the salary's marker are in their places" {
  tab = open_tab("/")
  tab.click("Close-up")
  expect tab.texts(css(".axis span"))[3] == "$60k"
  expect styles(tab, ".axis span:nth-child(4)", ["left"]) == ["50%"]
  expect tab.texts(css(".you")) == ["$59,000"] and styles(tab, ".you", ["left"]) == ["46.67%"]
}

test "a close-up's axes are right above a million dollars" {
  tab = open_tab("/")
  tab.type("Yearly salary", "1,950,000")
  tab.click("Close-up")
  expect tab.texts(css("#take-home-plot .rule")) == ["$1.02m", "$1.025m", "$1.03m", "$1.035m"]
  expect tab.texts(css(".axis span"))[..3] == ["$1.935m", "$1.94m", "$1.945m"]
}

test "a finger on the curves takes over from a salary that was being typed" {
  tab = open_phone()
  tab.type("Yearly salary", "70000")
  tab.finger_down(slider, 30.0, 150.0)
  tab.finger_move(slider, 60.0, 150.0)
  tab.finger_up()
  expect tab.value("Take-home pay") == "31,735"
  expect tab.value("Yearly salary") == "30,500"
  tab.press("tab")
  expect tab.value("Yearly salary") == "30,500"
}

fn stopping(name: Str, limit: Cents) -> Relief {
  Relief { name, amount: 500_00, withdrawal: :stops, limit }
}

fn expect_clear_labels(tab: BrowserTab) {
  labels = tab.bounding_boxes(css(".cutoff span, #take-home-plot h3"))
  plot = tab.bounding_box(css("#take-home-plot"))
  for at, label in labels {
    expect labels[..at].filter(other => other.overlaps(label)).is_empty()
    expect label.y >= plot.y and plot.x <= label.x <= plot.x + plot.width - label.width + 1.0
  }
}

test "nine close cutoffs are all named or counted, and no label covers another" {
  var rules = Country.cliffland.system()
  rules.credits = List.filled_by(8, at => stopping("Credit {at + 1}", 50_000_00 + at * 500_00))
  rules.allowances[0].withdrawal = :stops
  rules.allowances[0].limit = 54_000_00
  tab = open_tab("/")
  tab.resize(each(1360, 390), 800)
  tab.store(:local, "rules", json.encode(rules))
  tab.type("Pension", "0")
  expect tab.count(css("#cutoff-list li")) == 9 and tab.value("Take-home pay") == "40,680"
  expect_clear_labels(tab)
  expect tab.texts(css(".cutoff span")) == [
    "2 cutoffs", "Credit 3 stops", "Credit 4 stops", "Credit 5 stops", "Credit 6 stops",
    "Credit 7 stops", "Credit 8 stops", "Personal allowance stops",
  ]
}

test "any number of cutoffs each have a line, and a label in the clear that names or counts them" {
  set_time_limit(5m)
  tab = open_tab("/")
  (width, zoom, highest) =
    each((1360, "Overview", max_cents), (390, "Overview", max_cents), (390, "Close-up", 75_000_00))
  tab.resize(width, 800)
  tab.type("Pension", "0")
  tab.click(zoom)
  for count in 1..=16 {
    gap = [2500_00, 0, 1, 90_000_00][count % 4]
    reliefs =
      List.filled_by(count, at => stopping("{"W".repeat(at % 3 * 19)}{at}", 50_000_00 + at * gap))
    var rules = Country.cliffland.system()
    rules.credits = reliefs[..min(count, 8)]
    rules.allowances = reliefs[min(count, 8)..]
    tab.store(:local, "rules", json.encode(rules))
    expect_clear_labels(tab)

    in_range = reliefs.count(relief => relief.limit <= highest)
    lines = tab.texts(css("#take-home-plot .cutoff"))
    expect lines.size == in_range and tab.count(css("#kept-plot .cutoff")) == in_range
    expect tab.count(css("#cutoff-list li")) == count

    var marked = 0
    for at, label in lines {
      if label.is_empty() { continue }
      expect at == marked
      counted = label.strip_suffix(" cutoffs")?.to_int()
      expect counted is not none or label == "{reliefs[at].name} stops"
      marked += counted else 1
    }

    expect marked == in_range
  }
}
