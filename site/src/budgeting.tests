// The ± figure and the list of parts, as the page shows them. The figures are the ticket's.
import test_tabs { BrowserTab, css, open_tab }
import ./steps { add_part, difference, enter, open_example, open_file, set_own_placing, start_from }

with test_tabs

const earlier_michelson: Str = embed "old_plans/michelson_before_tolerances.json"

fn figure(tab: BrowserTab) -> Text { tab.texts(css(".uncertainty > *")).join(", ") }

fn shares(tab: BrowserTab) -> List<Text> {
  tab.texts(css(".shares li > *")).chunks(2).map(share => share.join(" "))
}

test "the delay line's budget follows the parts that are added" {
  set_time_limit(2m)
  tab = open_tab("/")
  expect difference(tab).starts_with("691.560 mm") and figure(tab) == "± 7.049 mm, ± 23.511 ps"
  expect shares(tab) == [
    "BS1 1.000 mm", "BS2 1.000 mm", "MR1 1.000 mm", "MR2 1.000 mm", "MR3 1.000 mm", "MR4 1.000 mm",
    "ST1 1.000 mm", "GL1 0.047 mm",
  ]

  add_part(tab, "splitter", "O13")
  add_part(tab, "detector", "L13")
  expect shares(tab)[7..] == ["BS3 0.053 mm", "GL1 0.047 mm"]
  expect figure(tab).starts_with("± 7.101 mm")

  add_part(tab, "dump", "O19")
  expect figure(tab) == "" and shares(tab) == []
}

fn expect_tighter_budget(tab: BrowserTab) {
  expect figure(tab).starts_with("± 2.147 mm") and tab.value("Placing") == "0.200"
  expect shares(tab) == [
    "BS2 0.400 mm", "MR1 0.400 mm", "MR2 0.400 mm", "MR3 0.400 mm", "MR4 0.400 mm", "ST1 0.100 mm",
    "GL1 0.047 mm",
  ]
}

test "a part's own placing counts in place of the plan's, and both are kept" {
  set_time_limit(2m)
  tab = open_tab("/")
  enter(tab, "Placing", "0.2")
  set_own_placing(tab, "Stage ST1", "0.05")
  set_own_placing(tab, "Splitter BS1", "0")
  expect_tighter_budget(tab)
  tab.reload()
  expect_tighter_budget(tab)
  tab.click("Save")
  start_from(tab, :michelson)
  open_file(tab, tab.downloads()[0].body)
  for refused in ["5.001", "−1"] {
    enter(tab, "Placing", refused)
    expect tab.is_visible("Placing has to be from 0.000 to 5.000 mm.")
    tab.click("Dismiss")
  }

  expect_tighter_budget(tab)
  set_own_placing(tab, "Splitter BS1", "")
  expect shares(tab)[0] == "BS1 0.400 mm"
}

test "the Michelson's splitter counts for both arms, also in a file from before tolerances" {
  set_time_limit(2m)
  tab = open_tab("/")
  if each(true, false) { open_file(tab, earlier_michelson) } else { start_from(tab, :michelson) }
  expect figure(tab) == "± 4.106 mm, ± 13.696 ps"
  expect shares(tab) == ["BS1 2.001 mm", "MR1 1.000 mm", "ST1 1.000 mm", "GL1 0.105 mm"]
}

test "with no tolerances, no part is listed" {
  tab = open_example(:michelson)
  enter(tab, "Placing", "0")
  enter(tab, "Glass", "0")
  expect figure(tab) == "± 0.000 mm, ± 0.000 ps" and shares(tab) == []
}

test "two detectors each count" {
  tab = open_example(:walk_off)
  expect figure(tab).starts_with("± 5.001 mm")
  expect shares(tab)[4..] == ["PD1 0.500 mm", "PD2 0.500 mm"]
}

test "the slider stays where it is when sliding loses the figure" {
  set_time_limit(2m)
  tab = open_example(:walk_off)
  tab.resize(each(390, 1440), 1600)
  top = tab.bounding_box("Slide the stage").y
  tab.type("Slide the stage", "29000")
  expect figure(tab) == "" and tab.bounding_box("Slide the stage").y == top
}
