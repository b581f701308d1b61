// The difference, the proposal and the advice, as the page shows them.
//
// The figures here were worked out apart from the page, from the holes and these group indexes at
// 850 nm: 1.000274 for air, 1.466126 for silica and 1.525308 for N-BK7.
import test_tabs { BrowserTab, css, open_tab }
import ../../parts { Stage }
import ../../plan { Plan }
import ../../sketch { sketch }
import ../helpers/page_steps {
  add_part, advice, covered, difference, drag, enter, figure, mount_rows, open_example, open_plan,
  remove_part, search_advice, shares,
}

with test_tabs

test "the first screen gives both optical lengths and their difference" {
  tab = open_tab("/")
  expect tab.texts(css(".path span")) == ["739.827 mm", "1431.388 mm"]
  expect tab.texts(css(".path small"))
    == ["IR1 › BS1 › GL1 › MR4 › BS2 › PD1", "IR1 › BS1 › MR1 › ST1 › MR2 › MR3 › BS2 › PD1"]
  expect difference(tab) == "691.560 mm, 2306.797 ps"
  tab.click("Swap")
  expect difference(tab) == "−691.560 mm, −2306.797 ps"
}

test "sliding to the proposal reaches the target" {
  tab = open_tab("/")
  tab.click("Slide to 58.952 mm")
  expect advice(tab) == ["On target", "At 58.952 mm, the difference is 0.8 µm short of the target."]
  expect difference(tab) == "749.480 mm, 2499.997 ps"
  expect tab.value("Stage reading") == "58.952"
}

// Each micrometre of travel adds two, so 31.172 and 31.173 mm are both 1 µm out.
test "a target that's halfway between two readings is reached too" {
  tab = open_example(:michelson)
  remove_part(tab, "Glass GL1")
  tab.type("Surroundings", "Vacuum")
  enter(tab, "Target", "312.345")
  tab.click(css(".advice button"))
  expect advice(tab)[0] == "On target"
  tab.click("Bolting plan")
  expect tab.is_visible("As drawn") and tab.count(css(".caution")) == 0
}

test "a target that's out of travel is reached from other holes" {
  tab = open_tab("/")
  tab.type("Unit", "mm")
  enter(tab, "Target", "900")
  expect advice(tab) == [
    "The stage runs out of travel",
    "At 100.000 mm, the difference is 68.401 mm short of the target.",
    "Slide to 100.000 mm",
    "Bolt it 3 holes east, and solve",
  ]
  tab.click("Bolt it 3 holes east, and solve")
  expect difference(tab).starts_with("900.000 mm") and tab.value("Stage reading") == "59.191"
}

test "a stage that runs north and south is solved, and rebolted along its column" {
  set_time_limit(2m)
  bench = sketch([
    ("D6", :laser, :east), ("D12", :splitter, :south), ("D18", :mirror(false), :west),
    ("B12", :detector, :south), ("L12", :stage(Stage {}), :north),
  ])
  tab = open_plan(Plan { bench })
  tab.type("Surroundings", "Vacuum")
  expect tab.texts(css(".path.side-b small")) == ["BS1 › ST1 › BS1 › PD1"]
  expect difference(tab).starts_with("100.000 mm") and figure(tab).starts_with("± 4.000 mm")
  enter(tab, "Target", "210")
  expect advice(tab)[..2] == [
    "The stage runs out of travel",
    "At 50.000 mm, the difference is 60.000 mm short of the target.",
  ]
  tab.click("Bolt it 2 holes south, and solve")
  expect search_advice(tab) == ["Search 28.000 to 32.000 mm", covered]
  tab.click("Bolting plan")
  expect mount_rows(tab).has(
    "Stage ST1|N12|L11, L13, P11, P13|Faces north|Flat mirror, at 30.000 mm of 50. Division 1 µm"
  )
}

test "a stage that's passed twice counts twice" {
  set_time_limit(2m)
  tab = open_example(:michelson)
  drag(tab, "J24", "K24")
  tab.type("Carries", "Mirror pair")
  tab.type("Division", "10 µm")
  add_part(tab, "mirror", "L18")
  tab.click("Turn")
  expect tab.is_visible("Mirror MR2 at L18") and tab.is_visible("Faces east")
  expect difference(tab).starts_with("679.190 mm") and figure(tab).starts_with("± 6.107 mm")
  expect shares(tab).has("ST1 2.001 mm")
  enter(tab, "Target", "700")
  expect advice(tab)[1..]
    == ["At 30.200 mm, the difference is 3.9 µm short of the target.", "Slide to 30.200 mm"]
  expect search_advice(tab) == ["Search 28.670 to 31.730 mm", covered]
}

test "the stage can be in path A" {
  set_time_limit(2m)
  tab = open_example(:michelson)
  tab.click("Swap")
  tab.type("Division", "50 µm")
  enter(tab, "Target", "−300")
  expect difference(tab).starts_with("−279.081 mm") and figure(tab).starts_with("± 4.106 mm")
  expect advice(tab)[1..]
    == ["At 35.450 mm, the difference is 13.4 µm over the target.", "Slide to 35.450 mm"]
  expect search_advice(tab) == ["Search 33.400 to 37.550 mm", covered]
}

test "a new unit keeps the target's number" {
  set_time_limit(2m)
  tab = open_example(:michelson)
  tab.type("Unit", "ps")
  expect tab.value("Target") == "300.000"
  expect advice(tab)[..2] == [
    "The stage runs out of travel",
    "At 0.000 mm, the difference is 139.129 mm over the target.",
  ]
  tab.click("Bolt it 4 holes west, and solve")
  expect advice(tab) == ["On target", "At 30.454 mm, the difference is 0.7 µm short of the target."]
  tab.click("Stage ST1")
  expect tab.is_visible("Stage ST1 at J20") and tab.value("Stage reading") == "30.454"
}

test "the page says why there's nothing to solve" {
  set_time_limit(2m)
  tab = open_example(:michelson)
  remove_part(tab, "Stage ST1")
  expect advice(tab)
    == ["Put a stage in one of the two paths, and its position will be worked out here."]
  add_part(tab, "mirror", "J24")
  tab.click("Turn back")
  expect tab.is_visible("Mirror MR2 at J24") and tab.is_visible("Faces west")
  add_part(tab, "stage", "C22")
  expect difference(tab).starts_with("279.081 mm")
  expect advice(tab)
    == ["The stage can't change the difference. It has to be in one path more than the other."]
  remove_part(tab, "Detector PD1")
  expect advice(tab)
    == ["Bring both paths to a detector, and the stage's position will be worked out here."]
}

test "the proposal stops one micrometre before the beam is clipped" {
  tab = open_example(:walk_off)
  tab.click("Slide to 28.500 mm")
  expect advice(tab)[0] == "The beam would slip off an optic first" and tab.count(css(".flag")) == 0
  enter(tab, "Stage reading", "28.501")
  expect tab.texts(css(".flag")) == ["clipped"] and difference(tab) == ""
  expect tab.texts(css(".path.side-b span")) == ["Clipped by PD1"]
  tab.click("Slide to 28.500 mm")
  expect tab.count(css(".flag")) == 0
}

test "a reading outside the travel is refused" {
  tab = open_tab("/")
  enter(tab, "Stage reading", each("100.001", "-1"))
  expect tab.is_visible("Stage reading has to be from 0.000 to 100.000 mm.")
  expect tab.value("Stage reading") == "30.000" and tab.is_disabled("Undo")
}

test "a target that can't be read changes nothing" {
  set_time_limit(2m)
  tab = open_tab("/")
  enter(tab, "Target", each("", "far", "100000", "1.2345"))
  expect tab.is_visible("Slide to 58.952 mm") and tab.is_disabled("Undo")
}

test "each pull of the slider is one step of Undo" {
  tab = open_tab("/")
  tab.type("Slide the stage", "10000")
  tab.point_at("Slide the stage", 100.0, 8.0)
  tab.pointer_down()
  tab.point_at("Slide the stage", 200.0, 8.0)
  tab.point_at("Slide the stage", -50.0, 8.0)
  tab.pointer_up()
  expect tab.value("Stage reading") == "0.000"
  tab.click("Undo")
  expect tab.value("Stage reading") == "10.000"
}

test "every branch is listed, and pointing at one picks it out" {
  tab = open_tab("/")
  expect tab.texts(css(".branches .status"))
    == ["Stopped by BD1", "Reaches PD1", "Reaches PD1", "Stopped by BD1"]
  expect tab.texts(css(".branches tr:has(.side-a[aria-pressed=true]) > *"))[1..7]
    == ["Reaches PD1", "1/4", "700.000 mm", "80.000 mm", "739.827 mm", "2467.798 ps"]
  tab.hover(css(".side-b[aria-pressed=true]"))
  expect tab.attribute(css(".pointed-at"), "points")
    == tab.attribute(css(".compared.side-b"), "points")
  tab.click("Use IR1 › BS1 › GL1 › MR4 › BS2 › PD1 as path B")
  expect difference(tab) == "−691.560 mm, −2306.797 ps"
}

// 710 mm, less 40 mm of silica times 0.444411.
test "the light's settings change what glass and air add" {
  tab = open_tab("/")
  tab.type("Wavelength", "1550 nm")
  tab.type("Speed of", "Waves (phase)")
  tab.type("Surroundings", "Vacuum")
  expect difference(tab).starts_with("692.224 mm")
}

test "a beam that's wider than the iris is clipped there" {
  tab = open_tab("/")
  enter(tab, "Beam diameter", "6")
  expect tab.count(css(".flag")) == 0
  enter(tab, "Beam diameter", "6.001")
  expect tab.texts(css(".branches .status")) == ["Clipped by IR1"]
  expect tab.texts(css(".flag")) == ["clipped"]
}
