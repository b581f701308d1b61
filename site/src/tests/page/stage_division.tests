// The stage's division, as the page shows it.
//
// The figures follow from README.md's rules. The exact answer is 35.4567 mm in the Michelson and
// 58.9524 mm in the delay line, and in both a micrometre of travel adds two of air to B − A.
import test_tabs { BrowserTab, css, open_tab }
import ../../examples { Example }
import ../helpers/page_steps {
  add_part, advice, drag, enter, open_example, open_file, remove_part, search_advice, start_from,
}
import ../helpers/saved_plans { earlier_michelson }

with test_tabs

fn open_at(example: Example, division: Str) -> BrowserTab {
  tab = open_example(example)
  tab.type("Division", division)
  tab
}

fn setting(tab: BrowserTab) -> Text { "{tab.value("Division")} {tab.value("Stage reading")}" }

fn expect_advice(tab: BrowserTab, verdict: Str, reading: Str, error: Str) {
  expect advice(tab)[..2] == [verdict, "At {reading} mm, the difference is {error} the target."]
}

fn expect_covered(tab: BrowserTab, range: Str) {
  expect search_advice(tab)[0] == "Search {range} mm"
  expect search_advice(tab)[1].starts_with("It's covered")
}

test "the examples, older plans and a new stage have 1 µm" {
  set_time_limit(2m)
  tab = open_at(:delay_line, "100 µm")
  expect tab.texts(css(".division option"))
    == ["1 µm", "2 µm", "5 µm", "10 µm", "20 µm", "50 µm", "100 µm"]
  remove_part(tab, "Stage ST1")
  add_part(tab, "stage", "D22")
  expect setting(tab) == "um1 25.000"
  tab.type("Division", "100 µm")
  open_file(tab, earlier_michelson)
  expect setting(tab) == "um1 25.000"
  for example in [Example.delay_line, Example.michelson, Example.walk_off] {
    tab.type("Division", "100 µm")
    start_from(tab, example)
    expect tab.value("Division") == "um1"
  }
}

test "the Michelson is solved to a mark, with the same ± figure" {
  set_time_limit(2m)
  tab = open_at(:michelson, "10 µm")
  expect setting(tab) == "um10 25.000" and tab.texts(css(".uncertainty b")) == ["± 4.106 mm"]
  expect_advice(tab, "The stage can reach it", "35.460", "6.6 µm over")
  expect_covered(tab, "33.400 to 37.510")
  tab.click("Slide to 35.460 mm")
  expect_advice(tab, "On target", "35.460", "6.6 µm over")
  enter(tab, "Placing", "0")
  enter(tab, "Glass", "0")
  expect_covered(tab, "35.450 to 35.460")
}

test "the delay line's proposal and range follow the division" {
  tab = open_tab("/")
  for (division, reading, error, range) in [
    ("10 µm", "58.950", "4.8 µm short of", "55.420 to 62.480"),
    ("100 µm", "59.000", "95.2 µm over", "55.400 to 62.500"),
    ("1 µm", "58.952", "0.8 µm short of", "55.428 to 62.476"),
  ] {
    tab.type("Division", division)
    expect_advice(tab, "The stage can reach it", reading, error)
    expect_covered(tab, range)
  }
}

test "a typed reading goes to the nearest mark, and the slider goes by marks" {
  set_time_limit(2m)
  tab = open_at(:michelson, "10 µm")
  for (typed, reading) in [("12.344", "12.340"), ("12.341", "12.340"), ("12.345", "12.350")] {
    enter(tab, "Stage reading", typed)
    expect tab.value("Stage reading") == reading
  }

  for (key, reading) in [("right", "12.360"), ("left", "12.350"), ("left", "12.340")] {
    tab.press_in("Slide the stage", key)
    expect tab.value("Stage reading") == reading
  }

  enter(tab, "Stage reading", each("50.001", "-0.001"))
  expect tab.is_visible("Stage reading has to be from 0.000 to 50.000 mm.")
  expect tab.value("Stage reading") == "12.340"
}

test "a new division moves the reading in one step of Undo, and is kept" {
  set_time_limit(2m)
  tab = open_example(:michelson)
  tab.click("Slide to 35.457 mm")
  tab.type("Division", "50 µm")
  expect setting(tab) == "um50 35.450"
  expect_advice(tab, "On target", "35.450", "13.4 µm short of")
  tab.click("Undo")
  expect setting(tab) == "um1 35.457" and tab.value("Slide the stage") == "35457"
  tab.click("Redo")
  tab.reload()
  expect setting(tab) == "um50 35.450" and tab.value("Slide the stage") == "35450"
  tab.click("Save")
  start_from(tab, :walk_off)
  open_file(tab, tab.downloads()[0].body)
  expect setting(tab) == "um50 35.450"
  tab.click("Stage ST1")
  tab.type("Travel", "100 mm of travel")
  expect setting(tab) == "um50 60.450"
}

test "the division stays with a stage that's moved, turned or given another load" {
  set_time_limit(2m)
  tab = open_at(:michelson, "20 µm")
  drag(tab, "J24", "L22")
  tab.click("Turn")
  tab.type("Carries", "Mirror pair")
  expect tab.is_visible("Stage ST1 at L22") and tab.is_visible("Faces north")
  expect tab.value("Carries") == "pair" and setting(tab) == "um20 25.000"
}

test "the offer that covers a range goes by marks" {
  set_time_limit(2m)
  tab = open_at(:michelson, "20 µm")
  enter(tab, "Target", "328")
  expect tab.is_visible("Slide to 49.460 mm")
  expect search_advice(tab)[..2] == [
    "Search 47.400 to 51.520 mm",
    "The search range isn't covered. Only 47.400 to 50.000 mm is clear, because of the travel.",
  ]
  tab.click("Bolt it 1 hole east, and solve")
  expect setting(tab) == "um20 24.460" and tab.texts(css(".advice strong")) == ["On target"]
  expect_covered(tab, "22.400 to 26.520")
}

test "so does the advice for a target that's out of travel" {
  set_time_limit(2m)
  tab = open_at(:michelson, "10 µm")
  enter(tab, "Target", "400")
  expect tab.is_visible("The stage runs out of travel") and tab.is_visible("Slide to 50.000 mm")
  tab.click("Bolt it 2 holes east, and solve")
  expect setting(tab) == "um10 35.440"
  expect_advice(tab, "On target", "35.440", "6.0 µm short of")
  expect_covered(tab, "33.390 to 37.500")
}

test "of two marks that are as near, it takes the one that's nearer the stage's own" {
  set_time_limit(2m)
  tab = open_at(:walk_off, "100 µm")
  tab.type("Surroundings", "Vacuum")
  enter(tab, "Target", "0.05")
  expect_advice(tab, "On target", "25.000", "50.0 µm short of")
  expect search_advice(tab)[0] == "Search 20.000 to 30.100 mm"
  enter(tab, "Stage reading", "26")
  expect_advice(tab, "The stage can reach it", "25.100", "50.0 µm over")
  expect search_advice(tab)[0] == "Search 20.000 to 30.100 mm"
}
