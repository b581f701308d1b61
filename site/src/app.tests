// The page as a whole: what it draws, its examples, its files, and random use.
import test_tabs { css, open_tab, wait }
import ./tests/helpers/page_steps { open_example, open_file, part_names, remove_part, start_from }

with test_tabs

test "the first screen draws both paths through the holes that they pass" {
  tab = open_tab("/")
  expect tab.attribute(css(".compared.side-a"), "points")
    == "112.5,362.5 562.5,362.5 562.5,237.5 687.5,237.5"
  expect tab.attribute(css(".compared.side-b"), "points")
    == "112.5,362.5 237.5,362.5 237.5,62.5 517.5,62.5 517.5,112.5 337.5,112.5 337.5,237.5 687.5,237.5"
  expect tab.count(css(".beams polyline")) == 4 and tab.count(css(".end-mark")) == 2
}

test "beams that escape or reach the bounce limit are marked in words" {
  tab = open_example(:cavity)
  expect tab.texts(css(".flag")).sorted() == ["bounce limit", "escapes"]
  expect tab.attribute(css(".end-mark:has(.escaped)"), "transform")
    == "translate(750 237.5) rotate(0)"
}

test "opening an example can be undone, and outlasts a reload" {
  tab = open_example(:michelson)
  start_from(tab, :blank)
  expect part_names(tab) == "LD1"
  tab.click("Undo")
  expect part_names(tab) == "LD1 BS1 MR1 GL1 ST1 PD1"
  tab.click("Redo")
  tab.reload()
  expect part_names(tab) == "LD1" and tab.is_disabled("Undo")
}

test "one tab shows another's work, and can't undo it" {
  first = open_example(:michelson)
  expect not first.is_disabled("Undo")
  _ = open_example(:blank)
  expect part_names(first) == "LD1" and first.is_disabled("Undo")
}

test "a pulse splits in two, and has gone once the long path's half arrives" {
  tab = open_tab("/")
  tab.set_frame_rate(10)
  tab.click("Fire a pulse")
  wait(1s)
  expect tab.count(css(".pulse")) == 2
  wait(1.5s)
  expect tab.count(css(".pulse")) == 1
  wait(2s)
  expect tab.count(css(".pulse")) == 0
}

// The scale runs from 20 at the laser to 310 at the target, which is 739.827 + 749.481 mm.
test "the arrivals are drawn to scale, and solving brings B to the target" {
  tab = open_tab("/")
  expect tab.attribute(css(".peak.side-a"), "transform") == "translate(164.1)"
  expect tab.attribute(css(".peak.side-b"), "transform") == "translate(298.7)"
  tab.click("Slide to 58.952 mm")
  expect tab.attribute(css(".peak.side-b"), "transform") == "translate(310)"
  expect tab.attribute(css(".wanted"), "transform") == "translate(310)"
}

test "a plan that's saved as a file opens in another browser" {
  tab = open_example(:michelson)
  tab.click("Save")
  other = open_tab("/", browser: "other")
  open_file(other, tab.downloads()[0].body)
  expect part_names(other) == "LD1 BS1 MR1 GL1 ST1 PD1" and other.value("Target") == "300.000"
}

test "a file that isn't a plan leaves the bench alone" {
  tab = open_example(:blank)
  open_file(tab, `{"title": "Lunch"}`)
  expect tab.is_visible("That file isn't a bench plan, or its parts don't fit the table.")
  expect part_names(tab) == "LD1"
}

test "the page says so if what it kept can't be read" {
  tab = open_tab("/")
  tab.store(:local, "plan", "[]")
  tab.reload()
  expect tab.has_text(css(".alert"), "couldn't be read")
}

test "a file may name its parts as it likes" {
  tab = open_example(:cavity)
  tab.click("Save")
  open_file(tab, tab.downloads()[0].body.replace("MR1", "反射镜 <1>"))
  remove_part(tab, "Mirror 反射镜 <1>")
  expect part_names(tab) == "LD1 BS1 MR2"
}

test "nothing that someone does at random breaks the page" {
  set_time_limit(3m)
  open_tab("/").run_random_steps(80)
}
