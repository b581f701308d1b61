// Adding, moving, turning, refitting and removing parts.
import test_tabs { BrowserTab, css, open_tab, wait }
import ../helpers/page_steps {
  add_part, difference, drag, enter, mount_rows, open_example, part_names, point_at_hole,
  remove_part,
}

with test_tabs

fn selection(tab: BrowserTab) -> Text { tab.texts(css(".inspector hgroup > *")).join(". ") }

fn endings(tab: BrowserTab) -> List<Text> { tab.texts(css(".branches .status")) }

test "turning a mirror away loses its path, and Undo brings it back" {
  tab = open_tab("/")
  tab.click("Mirror MR4")
  expect selection(tab) == "Mirror MR4 at O23. Faces northwest"
  tab.click("Turn")
  expect selection(tab) == "Mirror MR4 at O23. Faces north" and endings(tab)[0] == "Stopped by MR4"
  expect difference(tab) == "" and tab.is_visible("No light goes this way now")
  tab.click("Remove")
  expect selection(tab) == "" and endings(tab)[0] == "Escapes east"
  tab.click("Undo")
  tab.click("Undo")
  expect difference(tab) == "691.560 mm, 2306.797 ps"
}

// 710 mm × 1.000274, less 10 mm × (1.525308 − 1.000274).
test "a block's material and thickness change the difference" {
  tab = open_tab("/")
  tab.click("Glass GL1")
  tab.type("Material", "N-BK7")
  tab.type("Thickness", "10")
  tab.click("Iris IR1")
  expect difference(tab).starts_with("704.944 mm") and tab.value("Opening") == "6.000"
}

test "a Michelson is built on an empty table and solved" {
  tab = open_example(:blank)
  tab.type("Surroundings", "Vacuum")
  add_part(tab, "splitter", "J10")
  add_part(tab, "stage", "J17")
  add_part(tab, "mirror", "E10")
  tab.click("Turn")
  add_part(tab, "detector", "M10")
  expect part_names(tab) == "LD1 BS1 ST1 MR1 PD1" and tab.is_disabled("Add stage")
  expect difference(tab) == "100.000 mm, 333.564 ps"
  enter(tab, "Target", "123.456")
  tab.click("Slide to 36.728 mm")
  expect difference(tab).starts_with("123.456 mm")
}

test "a stage that's dragged by its corner moves as far as the pointer" {
  tab = open_tab("/")
  drag(tab, "C25", "C27")
  expect selection(tab) == "Stage ST1 at D24. Faces west"
    and difference(tab).starts_with("791.588 mm")
}

test "a part that's dropped on another's screw goes back" {
  tab = open_tab("/")
  drag(tab, "C10", "O24")
  expect tab.is_visible("MR4 already has one of those holes.")
  expect selection(tab) == "Mirror MR1 at C10. Faces southeast" and tab.is_disabled("Undo")
}

test "a part that's dropped off the table goes back" {
  tab = open_tab("/")
  drag(tab, "C10", "C31")
  expect selection(tab) == "Mirror MR1 at C10. Faces southeast" and tab.is_disabled("Undo")
}

test "a new part that's refused stays in hand" {
  tab = open_example(:blank)
  add_part(tab, "glass", "J30")
  expect tab.is_visible("That would hang over the edge of the table.") and part_names(tab) == "LD1"
  drag(tab, "J20", "J20")
  expect selection(tab) == "Glass GL1 at J20. Open east to west"
}

test "a part is dragged from the shelf, and its beam shows before it's let go" {
  tab = open_example(:blank)
  tab.hover("Add splitter")
  tab.pointer_down()
  point_at_hole(tab, "J9")
  expect tab.texts(css(".flag")) == ["escapes", "escapes"] and endings(tab) == ["Escapes east"]
  tab.pointer_up()
  expect endings(tab) == ["Escapes east", "Escapes north"]
}

test "a part is added, moved, turned and removed with the keys alone" {
  tab = open_example(:blank)
  tab.press_in("Add mirror", "enter")
  for key in ["left", "r", "enter"] { tab.press(key) }
  expect selection(tab) == "Mirror MR1 at J15. Faces north"
  for key in ["up", "r"] { tab.press(key) }
  expect selection(tab) == "Mirror MR1 at I15. Faces northeast"
  tab.press("delete")
  expect part_names(tab) == "LD1"
  tab.press("ctrl+z")
  expect part_names(tab) == "LD1 MR1"
}

test "the keys also turn a part back, redo that, and swing its foot" {
  set_time_limit(2m)
  tab = open_example(:michelson)
  tab.click("Bolting plan")
  expect mount_rows(tab).has("Mirror MR1|D12|C12, D12|Faces south|")
  tab.click("Bench")
  tab.click("Mirror MR1")
  for (key, facing) in [
    ("shift+r", "southeast"), ("ctrl+z", "south"), ("ctrl+shift+z", "southeast"), ("r", "south"),
  ] {
    tab.press(key)
    expect selection(tab) == "Mirror MR1 at D12. Faces {facing}"
  }

  tab.press("f")
  expect difference(tab).starts_with("279.081 mm")
  tab.click("Bolting plan")
  expect mount_rows(tab).has("Mirror MR1|D12|D12, D13|Faces south|")
}

test "a part that has no room for a quarter turn turns by a half" {
  tab = open_example(:blank)
  drag(tab, "J5", "A5")
  tab.click("Turn")
  expect selection(tab) == "Laser LD1 at A5. Faces west" and endings(tab) == ["Escapes west"]
  tab.click("Bolting plan")
  expect mount_rows(tab) == ["Laser LD1|A5|A5, A8|Faces west|"]
}

test "Escape in the middle of a drag puts the part back" {
  tab = open_tab("/")
  point_at_hole(tab, "C10")
  tab.pointer_down()
  point_at_hole(tab, "G4")
  tab.press("escape")
  point_at_hole(tab, "G5")
  tab.pointer_up()
  expect selection(tab) == "Mirror MR1 at C10. Faces southeast" and tab.is_disabled("Undo")
}

test "the arrows in a slider or a select don't move the selected part" {
  tab = open_tab("/")
  tab.click("Glass GL1")
  tab.press_in("Slide the stage", "right")
  tab.press_in("Material", "down")
  expect selection(tab) == "Glass GL1 at O16. Open east to west"
  expect tab.value("Stage reading") == "30.001" and tab.value("Material") == "sf11"
}

// The cube adds 20 mm × (1.525308 − 1.000274) to path B.
test "the same two paths are compared after a splitter is put in one, and taken out" {
  tab = open_tab("/")
  add_part(tab, "splitter", "H10")
  expect difference(tab).starts_with("702.061 mm")
  tab.click("Remove")
  expect difference(tab).starts_with("691.560 mm")
}

test "and after a monitor is put in, while one of them has no detector" {
  tab = open_example(:walk_off)
  drag(tab, "D19", "B22")
  add_part(tab, "splitter", "N8")
  add_part(tab, "detector", "F8")
  drag(tab, "B22", "D19")
  expect tab.texts(css(".path small")) == ["BS2 › BS1 › MR2 › PD2", "BS2 › BS1 › ST1 › MR1 › PD1"]
}

test "if the detector is moved to the other port, the page offers the paths that reach it" {
  tab = open_tab("/")
  drag(tab, "J28", "F23")
  tab.click("Turn back")
  remove_part(tab, "Dump BD1")
  expect difference(tab) == ""
  tab.click("Compare two that do")
  expect tab.texts(css(".path span")) == ["714.820 mm", "1406.381 mm"]
}

test "a part lands under the pointer when the table is zoomed in" {
  tab = open_tab("/")
  tab.click("Zoom in")
  wait(1s)
  drag(tab, "J14", "H17")
  expect selection(tab) == "Mirror MR3 at H17. Faces northeast"
}

test "a foot swings to the next hole, and a stage can't grow over a neighbor" {
  tab = open_example(:michelson)
  add_part(tab, "dump", "I27")
  tab.click("Swing foot")
  tab.click("Stage ST1")
  tab.type("Travel", "100 mm of travel")
  expect tab.is_visible("BD1 already has one of those holes.") and tab.value("Travel") == "medium"
  tab.click("Bolting plan")
  expect tab.is_visible("I27, J27")
}
