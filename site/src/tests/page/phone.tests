// The page on a phone, and at other widths.
import json
import test_tabs { BrowserTab, css }
import ../../examples { Example }
import ../helpers/page_steps {
  enter, open_file, open_on_phone, part_names, search_advice, start_from,
}

with test_tabs

test "both screens fit a phone" {
  tab = open_on_phone()
  tab.tap("Stage ST1")
  expect not tab.overflows_horizontally(css("html"))
    and not tab.overflows_horizontally(css(".inspector"))
  tab.tap("Bolting plan")
  expect not tab.overflows_horizontally(css("html"))
}

test "so does a search range that's far wider than the travel" {
  set_time_limit(2m)
  tab = open_on_phone()
  start_from(tab, :michelson)
  enter(tab, "Placing", "5")
  enter(tab, "Target", "328")
  expect search_advice(tab)[0] == "Search 29.400 to 69.506 mm"
  expect not tab.overflows_horizontally(css("html"))
}

test "a finger adds a part and then drags it" {
  tab = open_on_phone()
  tab.tap("Add dump")
  tab.finger_down(css("#board"), 112.5, 112.5)
  tab.finger_up()
  expect tab.is_visible("Dump BD2 at E5")
  tab.finger_down(css("#board"), 112.5, 112.5)
  tab.finger_move(css("#board"), 237.5, 187.5)
  tab.finger_up()
  expect tab.is_visible("Dump BD2 at H10") and part_names(tab).ends_with("BD1 BD2")
}

// On a card, the data table's styles draw a cell's data-label in the space to the left of its
// figure. A test can't see that text, so it checks that the space is there.
const room_for_a_name = 70.0

test "each of a branch's figures has its name beside it" {
  tab = open_on_phone()
  for (name, figure) in [
    ("Power", "1/4"), ("Length", "700.000 mm"), ("In glass", "80.000 mm"),
    ("Optical", "739.827 mm"), ("Time", "2467.798 ps"),
  ] {
    cell = ".branches tr:has(.side-a[aria-pressed=true]) > [data-label='{name}']"
    expect tab.texts(css(cell)) == [figure]
    expect tab.bounding_box(css("{cell} span")).x - tab.bounding_box(css(cell)).x >= room_for_a_name
  }
}

// The rows become cards at 768 pixels.
test "at any width, every figure in the list is under its name or beside it" {
  set_time_limit(2m)
  tab = open_on_phone()
  for width in [320, 390, 600, 768, 769, 1001, 1600] {
    tab.resize(width, 800)
    for name in ["End", "Power", "Length", "In glass", "Optical", "Time"] {
      if tab.is_visible(css(".branches thead th", text: name)) { continue }
      cells = tab.bounding_boxes(css(".branches [data-label='{name}']"))
      figures = tab.bounding_boxes(css(".branches [data-label='{name}'] span"))
      expect cells.size == 4 and figures.size == 4
      for i, cell in cells { expect figures[i].x - cell.x >= room_for_a_name }
    }
  }
}

fn expect_buttons_in_sight(tab: BrowserTab, widths: [Int]) {
  for width in widths {
    tab.resize(width, 800)
    list = tab.bounding_box(css(".branches"))
    buttons = tab.bounding_boxes(css(".side-button"))
    expect buttons.size == 4 and not tab.overflows_horizontally(css("html"))
    expect buttons.all(it => list.x <= it.x and it.x + it.width <= list.x + list.width + 0.5)
  }
}

test "at any width, the A and B buttons are in sight, and cover none of the first list" {
  set_time_limit(2m)
  tab = open_on_phone()
  for width in [320, 390, 768, 769, 800, 1000, 1001, 1024, 1100, 1200, 1230, 1440] {
    expect_buttons_in_sight(tab, [width])
    expect not tab.overflows_horizontally(css(".branches .data-table"))
  }
}

test "they stay in sight in a list that's too wide to fit" {
  set_time_limit(2m)
  tab = open_on_phone()
  open_file(tab, json.encode(Example.delay_line.plan()).replace("BD1", "W".repeat(40)))
  expect_buttons_in_sight(tab, [769, 800, 1024, 1100, 1440])
  expect tab.overflows_horizontally(css(".branches .data-table"))
}

test "at any width, a part's settings fit the strip above the table" {
  set_time_limit(3m)
  tab = open_on_phone()
  for part in ["Stage ST1", "Splitter BS1", "Glass GL1"] {
    tab.focus(part)
    for width in [320, 390, 501, 601, 768, 1001, 1341, 1600] {
      tab.resize(width, 800)
      (strip, last) = (tab.bounding_box(css(".inspector")), tab.bounding_box("Remove"))
      expect not tab.overflows_horizontally(css(".inspector"))
      expect last.y + last.height <= strip.y + strip.height
    }
  }
}
