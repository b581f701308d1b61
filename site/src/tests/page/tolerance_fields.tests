// Tolerances are entered, undone and saved as other lengths are.
import json
import test_tabs { BrowserTab, css, open_tab }
import ../../examples { Example }
import ../../parts { Part }
import ../../plan { Plan }
import ../../tolerances { Tolerances }
import ../helpers/page_steps {
  add_part, drag, enter, open_example, open_file, remove_part, set_own_placing, start_from,
}
import ../helpers/saved_plans { earlier_michelson }

with test_tabs

fn shown(tab: BrowserTab) -> List<Text> { [tab.value("Placing"), tab.value("Glass")] }

fn own_placing(tab: BrowserTab, part: Str) -> Text {
  tab.click(part)
  tab.value("Own placing")
}

test "an example and an older plan open with the first values" {
  tab = open_tab("/")
  enter(tab, "Placing", "1")
  enter(tab, "Glass", "2")
  expect shown(tab) == ["1.000", "2.000"]
  if each(true, false) { open_file(tab, earlier_michelson) } else { start_from(tab, :michelson) }
  expect shown(tab) == ["0.500", "0.100"] and own_placing(tab, "Stage ST1") == ""
}

expect json.try_decode<Plan>(earlier_michelson) == Example.michelson.plan()

test "a file with a tolerance that's out of range is refused" {
  var plan = Example.michelson.plan()
  mirror = plan.bench.parts.get("MR1") else panic("it has a mirror")
  plan.bench.put("MR1", Part { ..mirror, placing: 4321 })
  plan.tolerances = Tolerances { placing: 4322, glass: 4323 }
  saved = json.encode(plan)
  expect json.try_decode<Plan>(saved) == plan
  expect json.try_decode<Plan>(saved.replace(each("4321", "4322", "4323"), each("5001", "-1")))
    is none
}

test "only a mirror, a splitter, a detector or a stage has its own placing" {
  tab = open_tab("/")
  for part in ["Mirror MR1", "Splitter BS1", "Detector PD1", "Stage ST1"] {
    expect own_placing(tab, part) == "" and tab.attribute("Own placing", "placeholder") == "0.500"
  }

  for part in ["Laser LD1", "Glass GL1", "Iris IR1", "Dump BD1"] {
    tab.click(part)
    expect not tab.is_visible("Own placing")
  }
}

test "a part's own placing is refused, cleared and undone" {
  set_time_limit(2m)
  tab = open_tab("/")
  tab.click("Mirror MR1")
  for text in ["5.001", "-1", "abc", "0.0001"] {
    for kept in ["", "0.000"] {
      enter(tab, "Own placing", kept)
      enter(tab, "Own placing", text)
      [warning] = tab.texts(css("[data-kind=warning]")) else panic("there's one warning")
      expect warning.starts_with("Own placing has to be")
      expect warning.contains("from 0.000 to 5.000 mm") and tab.value("Own placing") == kept
      tab.click("Dismiss")
    }
  }

  enter(tab, "Own placing", "5")
  enter(tab, "Own placing", " ")
  tab.press("backspace")
  expect tab.value("Own placing") == "" and tab.count(css("[data-kind=warning]")) == 0
  tab.click("Undo")
  expect tab.value("Own placing") == "5.000"
}

test "a press on another part clears the placing of the one that was being edited" {
  tab = open_tab("/")
  for part in ["Mirror MR2", "Mirror MR1"] { set_own_placing(tab, part, "2") }

  tab.type("Own placing", "")
  drag(tab, "E14", "E14")
  expect tab.value("Own placing") == "2.000" and own_placing(tab, "Mirror MR1") == ""
}

test "its own placing stays with a part that's moved, turned, refitted or rebolted" {
  set_time_limit(2m)
  tab = open_example(:michelson)
  for part in ["Mirror MR1", "Stage ST1"] { set_own_placing(tab, part, "0.05") }

  tab.type("Travel", "25 mm of travel")
  enter(tab, "Target", "400")
  tab.click("Bolt it 2 holes east, and solve")
  drag(tab, "D12", "C12")
  tab.click("Turn")
  tab.click("Swing foot")
  tab.press_in("Mirror MR1", "left")
  expect tab.is_visible("Mirror MR1 at C11")
  tab.reload()
  expect own_placing(tab, "Mirror MR1") == "0.050" and own_placing(tab, "Stage ST1") == "0.050"
}

test "a new part has none, though it has the name and the hole of one that did" {
  set_time_limit(2m)
  tab = open_example(:michelson)
  set_own_placing(tab, "Mirror MR1", "0.05")
  remove_part(tab, "Mirror MR1")
  add_part(tab, "mirror", "D12")
  expect own_placing(tab, "Mirror MR1") == ""
}
