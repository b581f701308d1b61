// The ± figure, the list of parts and the search range, as the page shows them.
//
// The figures follow from README.md's rules. A mirror that's met once in one path has a share of
// twice its placing, times 1.000274 for air. Each crossing of glass has the glass tolerance, times
// 0.525034 for N-BK7 or 0.465852 for silica, which is its index less air's.
import test_tabs { BrowserTab, css, open_tab }
import ../helpers/page_steps {
  add_part, covered, difference, enter, figure, open_example, open_file, remove_part, search_advice,
  set_own_placing, shares, start_from,
}
import ../helpers/saved_plans { earlier_michelson }

with test_tabs

fn only(clear: Str, cause: Str) -> Text {
  "The search range isn't covered. Only {clear} is clear, because of {cause}."
}

test "the delay line's budget follows the parts that are added" {
  set_time_limit(2m)
  tab = open_tab("/")
  expect difference(tab).starts_with("691.560 mm") and figure(tab) == "± 7.049 mm, ± 23.511 ps"
  expect shares(tab) == [
    "BS1 1.000 mm", "BS2 1.000 mm", "MR1 1.000 mm", "MR2 1.000 mm", "MR3 1.000 mm", "MR4 1.000 mm",
    "ST1 1.000 mm", "GL1 0.047 mm",
  ]

  expect tab.is_visible("Slide to 58.952 mm")
  expect search_advice(tab) == ["Search 55.428 to 62.476 mm", covered]

  add_part(tab, "splitter", "O13")
  add_part(tab, "detector", "L13")
  expect shares(tab)[7..] == ["BS3 0.053 mm", "GL1 0.047 mm"]
  expect figure(tab).starts_with("± 7.101 mm")
  expect search_advice(tab)[0] == "Search 60.651 to 67.751 mm"

  add_part(tab, "dump", "O19")
  expect figure(tab) == "" and shares(tab) == [] and search_advice(tab) == []
  expect tab.count(css(".marks")) == 0
}

fn expect_tighter_budget(tab: BrowserTab) {
  expect figure(tab).starts_with("± 2.147 mm") and tab.value("Placing") == "0.200"
  expect search_advice(tab) == ["Search 57.878 to 60.026 mm", covered]
  expect shares(tab) == [
    "BS2 0.400 mm", "MR1 0.400 mm", "MR2 0.400 mm", "MR3 0.400 mm", "MR4 0.400 mm", "ST1 0.100 mm",
    "GL1 0.047 mm",
  ]
}

test "a part's own placing counts in place of the plan's, and both are kept" {
  set_time_limit(2m)
  tab = open_tab("/")
  enter(tab, "Placing", "0.2")
  set_own_placing(tab, "Stage ST1", "0.05")
  set_own_placing(tab, "Splitter BS1", "0")
  expect_tighter_budget(tab)
  tab.reload()
  expect_tighter_budget(tab)
  tab.click("Save")
  start_from(tab, :michelson)
  open_file(tab, tab.downloads()[0].body)
  for refused in ["5.001", "−1"] {
    enter(tab, "Placing", refused)
    expect tab.is_visible("Placing has to be from 0.000 to 5.000 mm.")
    tab.click("Dismiss")
  }

  expect_tighter_budget(tab)
  set_own_placing(tab, "Splitter BS1", "")
  expect shares(tab)[0] == "BS1 0.400 mm"
}

test "the Michelson's splitter counts for both arms, also in a file from before tolerances" {
  set_time_limit(2m)
  tab = open_tab("/")
  if each(true, false) { open_file(tab, earlier_michelson) } else { start_from(tab, :michelson) }
  expect figure(tab) == "± 4.106 mm, ± 13.696 ps"
  expect shares(tab) == ["BS1 2.001 mm", "MR1 1.000 mm", "ST1 1.000 mm", "GL1 0.105 mm"]
  expect search_advice(tab) == ["Search 33.404 to 37.510 mm", covered]
}

test "with no tolerances, no part is listed and there's one reading to try" {
  tab = open_example(:michelson)
  enter(tab, "Placing", "0")
  enter(tab, "Glass", "0")
  enter(tab, "Target", "329.094")
  expect figure(tab) == "± 0.000 mm, ± 0.000 ps" and shares(tab) == []
  expect search_advice(tab) == ["Search 50.000 mm alone", covered]
}

test "two detectors each count, and the beam cuts the range short" {
  set_time_limit(2m)
  tab = open_example(:walk_off)
  expect figure(tab).starts_with("± 5.001 mm")
  expect shares(tab)[4..] == ["PD1 0.500 mm", "PD2 0.500 mm"] and search_advice(tab) == []
  enter(tab, "Target", "0")
  expect search_advice(tab)
    == ["Search 20.000 to 30.000 mm", only("21.500 to 28.500 mm", "the beam")]
  enter(tab, "Stage reading", "40")
  expect figure(tab) == "" and search_advice(tab)[0] == "Search 20.000 to 30.000 mm"
  enter(tab, "Beam diameter", "10")
  expect search_advice(tab)[1] == only("25.000 mm", "the beam")
}

test "a range that runs out of travel is covered from other holes" {
  set_time_limit(2m)
  tab = open_example(:michelson)
  set_own_placing(tab, "Stage ST1", "0.5")
  enter(tab, "Target", "328")
  expect tab.is_visible("Slide to 49.453 mm")
  warning = [
    "Search 47.400 to 51.506 mm",
    only("47.400 to 50.000 mm", "the travel"),
    "Bolt it 1 hole east, and solve",
  ]
  expect search_advice(tab) == warning
  tab.click("Bolt it 1 hole east, and solve")
  expect tab.texts(css(".advice strong")) == ["On target"]
    and tab.value("Stage reading") == "24.453"
  expect search_advice(tab) == ["Search 22.400 to 26.506 mm", covered]
  expect tab.is_visible("Stage ST1 at J25") and tab.value("Own placing") == "0.500"
  tab.click("Undo")
  expect search_advice(tab) == warning
  add_part(tab, "dump", "J27")
  expect search_advice(tab) == warning[..2]
}

test "a beam that crosses the stage cuts the range short, though both its ends are clear" {
  set_time_limit(2m)
  tab = open_tab("/")
  remove_part(tab, "Dump BD1")
  add_part(tab, "mirror", "A23")
  tab.click("Turn back")
  enter(tab, "Placing", "5")
  expect figure(tab).starts_with("± 70.066 mm") and tab.is_visible("Slide to 58.952 mm")

  // The mirror sends light back the way it came, and some goes through BS1.
  loose =
    "A beam leaves the south edge at column 10 during the search. Block it before you switch on."
  expect search_advice(tab)
    == ["Search 23.928 to 93.976 mm", only("23.928 to 61.500 mm", "the beam"), loose]
  enter(tab, "Target", "2306.797")
  expect search_advice(tab) == [
    "Search −5.024 to 65.024 mm",
    only("0.000 to 61.500 mm", "the travel at one end and the beam at the other"),
    loose,
  ]
}

// The reading that the slider gives for a press this far from the left of the page.
fn reading_at(tab: BrowserTab, x: F64) -> F64 {
  slider = tab.bounding_box("Slide the stage")
  tab.point_at("Slide the stage", x - slider.x, slider.height / 2.0)
  tab.pointer_down()
  tab.pointer_up()
  tab.value("Stage reading").to_float() else panic("a reading is a number")
}

// A pixel is 0.15 mm.
test "the slider's marks are where the range and its clear part begin and end" {
  set_time_limit(2m)
  tab = open_example(:walk_off)
  tab.resize(1440, 1200)
  enter(tab, "Target", "0")
  expect tab.attribute(css(".marks"), "aria-label") == "Search range, 20.000 to 30.000 mm"
  for (mark, from, to) in [(".range", 20.0, 30.0), (".clear", 21.5, 28.5)] {
    box = tab.bounding_box(css(".marks {mark}"))
    expect (reading_at(tab, box.x) - from).abs() < 0.2
    expect (reading_at(tab, box.x + box.width) - to).abs() < 0.2
  }
}

test "the slider stays where it is when sliding loses the figure" {
  set_time_limit(2m)
  tab = open_example(:walk_off)
  tab.resize(each(390, 1440), 1600)
  top = tab.bounding_box("Slide the stage").y
  tab.type("Slide the stage", "29000")
  expect figure(tab) == "" and tab.bounding_box("Slide the stage").y == top
}
