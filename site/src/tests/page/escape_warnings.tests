// The page's warnings of beams that leave the table while the range is searched.
import test_tabs { BrowserTab, css }
import ../../examples { Example }
import ../../parts { Kind, Part, Stage }
import ../../plan { Plan }
import ../../sketch { hole, sketch }
import ../helpers/page_steps {
  add_part, advice, cautions, covered, enter, open_example, open_plan, search_advice,
}

with test_tabs

// The Michelson, with a side beam that runs south into the stage's mount.
fn side_beam_plan() -> Plan {
  var plan = Example.michelson.plan()
  plan.bench.put("BS2", Part { kind: :splitter, hole: hole("J9") })
  plan.bench.put("BD1", Part(:dump, hole("M9"), :north))
  plan.bench.put("MR2", Part(Kind.mirror(true), hole("B9"), :east))
  plan.bench.put("MR3", Part(Kind.mirror(true), hole("B24"), :south))
  plan
}

fn open_side_beam(placing: Str) -> BrowserTab {
  tab = open_plan(side_beam_plan())
  enter(tab, "Placing", placing)
  tab.click("Slide to 35.457 mm")
  tab
}

fn printed_warnings(tab: BrowserTab) -> List<Text> {
  tab.click("Bolting plan")
  found = cautions(tab)
  tab.click("Bench")
  found
}

fn in_search(place: Str) -> Text {
  "A beam leaves the {place} during the search. Block it before you switch on."
}

test "a beam that gets past the stage in a covered range is warned of, until it's blocked" {
  set_time_limit(2m)
  tab = open_side_beam("1")
  warning = in_search("south edge at column 24")
  expect search_advice(tab) == ["Search 31.404 to 39.510 mm", covered, warning]
  expect printed_warnings(tab) == [warning]
  add_part(tab, "dump", "P24")
  expect search_advice(tab) == ["Search 31.404 to 39.510 mm", covered]
  expect printed_warnings(tab) == []
}

test "the last micrometres of the range count, and the plan names a place once" {
  set_time_limit(2m)
  tab = open_side_beam("0.747")
  expect search_advice(tab) == ["Search 32.416 to 38.498 mm", covered]
  expect printed_warnings(tab) == []
  enter(tab, "Placing", "0.748")
  warning = in_search("south edge at column 24")
  expect search_advice(tab) == ["Search 32.412 to 38.502 mm", covered, warning]
  expect printed_warnings(tab) == [warning]
  enter(tab, "Stage reading", "39")
  expect search_advice(tab)[2..] == [warning]

  // 279.081 mm at 25 mm, and 28 mm more of air, whose index is 1.000274.
  expect printed_warnings(tab) == [
    "As drawn, the difference is 7.089 mm over the target.",
    "A beam leaves the south edge at column 24. Block it before you switch on.",
  ]
}

// The bench and the plan both say that the range isn't covered, and then name these columns.
fn expect_north_exits(tab: BrowserTab, range: Str, columns: [Int]) {
  shown = search_advice(tab)
  expect shown[0] == "Search {range}" and shown[1].starts_with("The search range isn't covered.")
  expect shown[2..] == columns.map(it => in_search("north edge at column {it}"))
  expect printed_warnings(tab) == shown[1..]
}

test "so is each place in a range that isn't covered, even a gap between two mounts" {
  set_time_limit(2m)
  tab = open_example(:walk_off)
  tab.type("Surroundings", "Vacuum")
  enter(tab, "Target", "0")
  expect_north_exits(tab, "20.000 to 30.000 mm", [])
  enter(tab, "Placing", "1.5")
  expect_north_exits(tab, "10.000 to 40.000 mm", [18, 20])
  add_part(tab, "dump", "F18")
  add_part(tab, "dump", "F20")
  expect_north_exits(tab, "10.000 to 40.000 mm", [])
  enter(tab, "Beam diameter", "0.5")
  expect_north_exits(tab, "10.000 to 40.000 mm", [18, 19, 20])
}

test "a beam that leaves by the east edge is named by its row" {
  set_time_limit(2m)
  bench = sketch([
    ("D10", :laser, :south),
    ("F10", :splitter, :south),
    ("F20", :detector, :west),
    ("L18", :detector, :west),
    ("L10", :stage(Stage { load: :left }), :north),
  ])
  tab = open_plan(Plan { bench })
  tab.type("Surroundings", "Vacuum")
  enter(tab, "Target", "100")
  enter(tab, "Placing", "2.5")
  expect tab.texts(css(".path.side-b small")) == ["BS1 › ST1 › PD2"]
    and advice(tab)[0] == "On target"
  warnings: List<Text> = [
    "The search range isn't covered. Only 21.500 to 28.500 mm is clear, because of the beam.",
    in_search("east edge at row K"),
    in_search("east edge at row M"),
  ]
  expect search_advice(tab)[0] == "Search 10.000 to 40.000 mm"
  expect search_advice(tab)[1..] == warnings and printed_warnings(tab) == warnings
}
