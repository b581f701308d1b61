// What the bolting plan prints, and what it warns of.
import test_tabs { BrowserTab, css, open_tab }
import ../../examples { Example }
import ../../grid { Hole, columns, rows }
import ../../parts { Part }
import ../../plan { Plan }
import ../helpers/page_steps {
  add_part, cautions, enter, mount_rows, open_example, open_plan, remove_part, search_advice,
  set_own_placing,
}

with test_tabs

test "the plan lists every mount's holes, in the order that the light meets them" {
  tab = open_tab("/")
  tab.resize(1200, 1600)
  tab.click("Slide to 58.952 mm")
  tab.click("Bolting plan")
  expect mount_rows(tab) == [
    "Laser LD1|O5|O2, O5|Faces east|",
    "Iris IR1|O7|O7, P7|Open east to west|Open to 6.000 mm",
    "Splitter BS1|O10|O10, O11|Coating runs SW to NE|20 mm cube, 50:50",
    "Glass GL1|O16|O15, O17|Open east to west|Fused silica, 40.000 mm thick",
    "Mirror MR4|O23|O23, O24|Faces northwest|",
    "Splitter BS2|J23|J22, J23|Coating runs SW to NE|20 mm cube, 50:50",
    "Dump BD1|H23|G23, H23|Faces south|",
    "Detector PD1|J28|J28, J29|Faces west|",
    "Mirror MR1|C10|C9, C10|Faces southeast|",
    "Stage ST1|D22|C19, C25, E19, E25|Faces west|Mirror pair, at 58.952 mm of 100. Division 1 µm",
    "Mirror MR2|E14|E13, E14|Faces southeast|",
    "Mirror MR3|J14|J14, K14|Faces northeast|",
  ]
  expect tab.has_text(css(".paper hgroup"), "12 mounts and 26 M6 screws") and cautions(tab) == []
  expect tab.texts(css(".figures dd")) == ["2500.000 ps", "749.480 mm, or 2499.997 ps", "58.952 mm"]
}

test "the plan prints the division, and doesn't warn of the error at a mark that's on target" {
  set_time_limit(2m)
  tab = open_example(:michelson)
  tab.resize(1200, 1600)
  tab.type("Division", "10 µm")
  tab.click("Slide to 35.460 mm")
  tab.click("Bolting plan")
  expect tab.is_visible("Flat mirror, at 35.460 mm of 50. Division 10 µm") and cautions(tab) == []
  expect tab.texts(css(".figures dd")) == ["300.000 mm", "300.007 mm, or 1000.714 ps", "35.460 mm"]
  expect allowances(tab)[3] == "33.400 to 37.510 mm"
  tab.click("Bench")
  enter(tab, "Stage reading", "35.45")
  tab.click("Bolting plan")
  expect cautions(tab) == ["As drawn, the difference is 13.4 µm short of the target."]
}

test "a plan that hasn't been solved says so" {
  tab = open_tab("/")
  tab.click("Bolting plan")
  expect cautions(tab) == ["As drawn, the difference is 57.921 mm short of the target."]
}

test "a plan warns once of each beam that's loose" {
  tab = open_example(:cavity)
  tab.click("Bolting plan")
  expect cautions(tab) == [
    "The two paths don't both reach a detector.",
    "A beam leaves the east edge at row J. Block it before you switch on.",
    "Light is still going round at BS1, where tracing stopped.",
  ]
}

test "a printout has the plan's title, and none of the page's controls" {
  tab = open_tab("/")
  tab.click("Bolting plan")
  enter(tab, "Title", "时间仓干涉仪")
  expect tab.is_visible("Print") and tab.is_visible("Undo")
  tab.set_printing(true)
  expect tab.is_visible("Bolting plan: 时间仓干涉仪")
  expect not tab.is_visible("Print") and not tab.is_visible("Undo")
}

test "the plan follows each change at the bench" {
  tab = open_tab("/")
  enter(tab, "Stage reading", "60")
  remove_part(tab, "Dump BD1")
  tab.click("Bolting plan")
  expect cautions(tab) == [
    "As drawn, the difference is 2.096 mm over the target.",
    "A beam leaves the north edge at column 23. Block it before you switch on.",
  ]

  tab.click("Bench")
  tab.click("Splitter BS1")
  tab.click("Turn")
  tab.click("Iris IR1")
  enter(tab, "Opening", "2")
  tab.click("Bolting plan")
  expect cautions(tab)[1] == "A beam is clipped by IR1."
  expect tab.is_visible("Open to 2.000 mm") and tab.is_visible("Coating runs NW to SE")
}

test "no instruction is cut short on the screen" {
  tab = open_example(:walk_off)
  tab.resize(1280, 1600)
  tab.click("Bolting plan")
  expect tab.is_visible("M17, M21, O17, O21") and not tab.overflows_horizontally(css(".paper td"))
}

fn allowances(tab: BrowserTab) -> List<Text> { tab.texts(css(".allowances dd")) }

test "the plan prints the ± figure and the range, and warns until that's covered" {
  set_time_limit(2m)
  tab = open_example(:michelson)
  add_part(tab, "dump", "J27")
  enter(tab, "Target", "328")
  tab.click("Slide to 49.453 mm")
  warning =
    "The search range isn't covered. Only 47.400 to 50.000 mm is clear, because of the travel."
  expect search_advice(tab) == ["Search 47.400 to 51.506 mm", warning]
  tab.click("Bolting plan")
  expect allowances(tab)
    == ["± 0.500 mm", "± 0.100 mm", "± 4.106 mm, or ± 13.696 ps", "47.400 to 51.506 mm"]
  expect cautions(tab) == [warning]

  tab.click("Bench")
  enter(tab, "Placing", "0.1")
  expect search_advice(tab)[0] == "Search 49.000 to 49.906 mm"
  expect search_advice(tab)[1].starts_with("It's covered")
  tab.click("Bolting plan")
  expect allowances(tab)
    == ["± 0.100 mm", "± 0.100 mm", "± 0.905 mm, or ± 3.020 ps", "49.000 to 49.906 mm"]
  expect cautions(tab) == []
}

test "a part's own placing is printed with it" {
  set_time_limit(2m)
  tab = open_example(:michelson)
  tab.resize(1200, 1600)
  set_own_placing(tab, "Stage ST1", "0.05")
  set_own_placing(tab, "Mirror MR1", "0")
  tab.click("Bolting plan")
  expect tab.texts(css(".paper tbody tr:has(.to-tick) > :last-child")) == [
    "",
    "20 mm cube, 50:50",
    "Flat mirror, at 25.000 mm of 50. Division 1 µm. Own placing ± 0.050 mm",
    "",
    "N-BK7, 20.000 mm thick",
    "Own placing ± 0.000 mm",
  ]
}

test "a plan with no difference prints just the tolerances" {
  tab = open_example(:cavity)
  tab.click("Bolting plan")
  expect allowances(tab) == ["± 0.500 mm", "± 0.100 mm"]
}

// A sheet of A4 is about 720 pixels wide between its margins.
test "on paper, a part's name has room on one line" {
  tab = open_tab("/")
  tab.resize(720, 1000)
  tab.click("Bolting plan")
  tab.set_printing(true)
  cells = tab.bounding_boxes(css(".paper tbody .to-tick"))
  expect cells.size == 12 and cells.all(cell => cell.height < 25.0)
}

// The Michelson, with dumps that are clear of its beams, or as many as there's room for.
fn with_dumps(count: Int) -> Plan {
  var plan = Example.michelson.plan()
  for row in 0..rows {
    for column in 0..columns {
      if plan.bench.parts.size == 6 + count { return plan }
      if row == 9 or column == 11 { continue }
      name = plan.bench.unused_name(:dump)
      dump = plan.bench.with_free_foot(name, Part { kind: :dump, hole: Hole { column, row } })
      plan.bench.put(name, dump) catch _ { continue }
    }
  }

  plan
}

fn listed(tab: BrowserTab, column: Int) -> List<Text> {
  tab.texts(css(".paper tbody tr:has(.to-tick) > :nth-child({column})"))
}

// The Print button prints the rows that are on the page when it's pressed. `set_printing` would
// hide a fault in those, since a table that draws only the rows in view then draws them all.
test "a list of 84 mounts is all there to print" {
  set_time_limit(2m)
  tab = open_plan(with_dumps(78))
  tab.resize(1440, 1000)
  tab.click("Bolting plan")
  parts = listed(tab, 1)
  expect parts.size == 84 and parts.has("Glass GL1") and parts.has("Mirror MR1")
}

test "every mount is there once with its screws, however long the list and whatever the window" {
  set_time_limit(4m)
  plan = with_dumps(each(0, 20, 78, 194, columns * rows))
  tab = open_plan(plan)
  var wanted = plan.bench.parts.map((name, part) => {
    screws = part.screws().sorted_by(it => (it.row, it.column)).map(it => it.label())
    "{part.kind.title()} {name}: {screws.join(", ")}"
  })

  wanted.sort()
  for (width, height) in [(1440, 1000), (1366, 650), (390, 800)] {
    tab.resize(width, height)
    tab.click("Bolting plan")
    (parts, screws) = (listed(tab, 1), listed(tab, 3))
    expect List.filled_by(parts.size, i => "{parts[i]}: {screws[i]}").sorted() == wanted

    // A row that only holds a place would print as pages of headings.
    expect tab.count(css(".paper tbody tr")) == wanted.size
    tab.click("Bench")
  }
}

test "an empty table's plan says that there's nothing on it" {
  tab = open_example(:blank)
  remove_part(tab, "Laser LD1")
  tab.click("Bolting plan")
  expect tab.is_visible("There's nothing on the table yet.")
}
