// Presses, drags and pinches on the table, by the pixel.
import random
import test_tabs { BrowserTab, css, open_blank_tab, wait }
import ../../sketch { hole }
import ../../views/part_art { drawn }
import ../../views/table_art { drawing_width, margin }
import ../helpers/page_steps { add_part, difference, open_on_phone, part_names, start_from }

with test_tabs

fn open_on_desktop() -> BrowserTab {
  tab = open_blank_tab()
  tab.resize(1440, 1000)
  tab.visit("/")
  tab
}

// The Michelson, with nothing to undo.
fn open_michelson(on_phone: Bool = false) -> BrowserTab {
  tab = if on_phone { open_on_phone() } else { open_on_desktop() }
  start_from(tab, :michelson)
  tab.reload()
  tab
}

fn pixels_a_millimetre(tab: BrowserTab) -> F64 {
  tab.bounding_box(css("#board")).width / drawing_width
}

// A place on the table, in the drawing's millimetres.
data Spot { x: F64, y: F64 }

fn spot(label: Str) -> Spot {
  center = hole(label).center()
  Spot { x: drawn(center.x), y: drawn(center.y) }
}

fn shifted(tab: BrowserTab, from: Spot, pixels_east: F64, pixels_south: F64 = 0.0) -> Spot {
  scale = pixels_a_millimetre(tab)
  Spot { x: from.x + pixels_east / scale, y: from.y + pixels_south / scale }
}

// Presses at the first spot, goes by the others, and lets go.
fn stroke(tab: BrowserTab, spots: [Spot], is_finger: Bool = false) {
  if is_finger {
    tab.finger_down(css("#board"), spots[0].x, spots[0].y)
    for it in spots[1..] { tab.finger_move(css("#board"), it.x, it.y) }
    tab.finger_up()
  } else {
    tab.point_at(css("#board"), spots[0].x, spots[0].y)
    tab.pointer_down()
    for it in spots[1..] { tab.point_at(css("#board"), it.x, it.y) }
    tab.pointer_up()
  }
}

fn selected(tab: BrowserTab) -> Text { tab.texts(css(".inspector h2")).join("") }

fn expect_stage_moved(tab: BrowserTab, has_moved: Bool) {
  (label, length) = if has_moved { ("J25", "329.095 mm") } else { ("J24", "279.081 mm") }
  expect selected(tab) == "Stage ST1 at {label}" and difference(tab).starts_with(length)
  expect tab.is_disabled("Undo") != has_moved
}

test "a click that slips only selects the stage, and a drag of over half a hole moves it" {
  set_time_limit(2m)
  tab = open_michelson()
  expect 28.0 < 25.0 * pixels_a_millimetre(tab) < 30.0
  grip = shifted(tab, Spot { ..spot("J24"), x: 600.0 }, -0.5)
  for pixels in [1.0, 12.0, 20.0] {
    stroke(tab, [grip, shifted(tab, grip, pixels)])
    expect_stage_moved(tab, pixels == 20.0)
  }
}

test "so does a tap that slips by over half a hole, on a phone" {
  set_time_limit(2m)
  tab = open_michelson(on_phone: true)
  expect 10.0 < 25.0 * pixels_a_millimetre(tab) < 12.0
  grip = shifted(tab, spot("J24"), 3.0)
  for pixels in [3.0, 7.0, 12.0] {
    stroke(tab, [grip, shifted(tab, grip, pixels)], is_finger: true)
    expect_stage_moved(tab, pixels == 12.0)
  }
}

// Each stroke grips a stage anywhere on its base, and goes by two points that are up to 1.3 holes
// or 12 pixels off each way. The stage is in the middle of the table, where it has room.
test "any stroke moves a part by the nearest holes to its length, unless it stays within 8 pixels" {
  set_time_limit(4m)
  (seed, is_finger, is_zoomed) =
    each((1440, false, false), (1440, false, true), (390, true, false), (390, true, true))
  tab = open_michelson(on_phone: is_finger)
  start_from(tab, :blank)
  add_part(tab, "stage", "J16")
  tab.reload()
  if is_zoomed { tab.click("Zoom in") }
  wait(1s)
  hole_width = 25.0 * pixels_a_millimetre(tab)
  var draws = random.new(seed)
  for _ in 0..16 {
    grip = Spot { x: 327.0 + 121.0 * draws.float(), y: 202.0 + 71.0 * draws.float() }
    reach = if draws.below(2) == 0 { 1.3 * hole_width } else { 12.0 }
    slips = List.filled_by(
      2,
      _ => (reach * (2.0 * draws.float() - 1.0), reach * (2.0 * draws.float() - 1.0)),
    )
    stroke(tab, [grip] + slips.map(((x, y)) => shifted(tab, grip, x, y)), is_finger: is_finger)

    var expected = hole("J16")
    if slips.any(((x, y)) => x * x + y * y > 64.0) {
      expected.column += (slips[1].0 / hole_width).round().to_int_clamped()
      expected.row += (slips[1].1 / hole_width).round().to_int_clamped()
    }

    expect selected(tab) == "Stage ST1 at {expected.label()}"
    if expected != hole("J16") { tab.click("Undo") }
    expect tab.is_disabled("Undo")
  }
}

// The table moves under a pinch, so these fingers go by pixels in its frame, which doesn't.
data Finger { number: Int, x: F64, y: F64 }

fn finger_at(tab: BrowserTab, number: Int, place: Spot) -> Finger {
  (frame, board) = (tab.bounding_box(css("#board-frame")), tab.bounding_box(css("#board")))
  scale = board.width / drawing_width
  Finger {
    number,
    x: board.x - frame.x + (place.x + margin) * scale,
    y: board.y - frame.y + (place.y + margin) * scale,
  }
}

fn put_finger(tab: BrowserTab, number: Int, place: Spot) -> Finger {
  finger = finger_at(tab, number, place)
  tab.finger_down(css("#board-frame"), finger.x, finger.y, finger: number)
  finger
}

fn slide_finger(tab: BrowserTab, edit finger: Finger, east: F64, south: F64 = 0.0) {
  finger = Finger { ..finger, x: finger.x + east, y: finger.y + south }
  tab.finger_move(css("#board-frame"), finger.x, finger.y, finger: finger.number)
}

// Moves each of them 32 pixels away from the other, and lifts them. The table has to grow as the
// gap between them does, up to its limit.
fn expect_spread_to_zoom(tab: BrowserTab, take first: Finger, take second: Finger) {
  (across, down) = (second.x - first.x, second.y - first.y)
  gap = (across * across + down * down).sqrt()
  before = pixels_a_millimetre(tab)
  slide_finger(tab, edit first, -32.0 * across / gap, -32.0 * down / gap)
  slide_finger(tab, edit second, 32.0 * across / gap, 32.0 * down / gap)
  tab.finger_up(first.number)
  tab.finger_up(second.number)
  wait(1s)
  expect (pixels_a_millimetre(tab) / before - min(4.0, (gap + 64.0) / gap)).abs() < 0.02
}

fn expect_michelson_unchanged(tab: BrowserTab) {
  expect tab.is_disabled("Undo") and difference(tab).starts_with("279.081 mm")
  expect part_names(tab) == "LD1 BS1 MR1 GL1 ST1 PD1"
}

test "a pinch zooms the table, with either finger or both on the stage" {
  set_time_limit(2m)
  (first, second) = each(("J20", "J23"), ("J23", "J20"), ("J22", "J25"))
  tab = open_michelson(on_phone: true)
  expect_spread_to_zoom(tab, put_finger(tab, 1, spot(first)), put_finger(tab, 2, spot(second)))
  expect_michelson_unchanged(tab)
}

fn stage_edge(tab: BrowserTab) -> Text? { tab.attribute("Stage ST1", "x") }

test "a part that the first finger was dragging goes back to its holes" {
  set_time_limit(2m)
  tab = open_michelson(on_phone: true)
  var first = put_finger(tab, 1, spot("J23"))
  slide_finger(tab, edit first, 50.0 * pixels_a_millimetre(tab))
  expect stage_edge(tab) == "575"
  second = put_finger(tab, 2, spot("J20"))
  expect stage_edge(tab) == "525"
  expect_spread_to_zoom(tab, first, second)
  expect_michelson_unchanged(tab)
}

test "a new part stays in hand through a pinch, and a tap then puts it down" {
  set_time_limit(2m)
  tab = open_michelson(on_phone: true)
  tab.tap("Add dump")
  expect_spread_to_zoom(tab, put_finger(tab, 1, spot("M18")), put_finger(tab, 2, spot("M20")))
  expect_michelson_unchanged(tab)
  stroke(tab, [spot("M19")], is_finger: true)
  expect selected(tab) == "Dump BD1 at M19"
}

type InHand = nothing | tapped_dump | dump_from_shelf

// Two fingers on parts, on bare table, on its margin or below it. The first may have moved already.
test "no pinch changes the plan, wherever its fingers land and whatever is in hand" {
  set_time_limit(4m)
  in_hand = each(InHand.all)
  places = ["J23", "J5", "D12", "M18", "C26"].map(it => spot(it))
    + [Spot { x: 200.0, y: -12.0 }, Spot { x: 100.0, y: 500.0 }]
  tab = open_michelson(on_phone: true)
  var draws = random.new(Int(in_hand))
  for i, place in places {
    other = places[(i + 1 + draws.below(places.size - 1)) % places.size]
    if in_hand == :dump_from_shelf and not (0.0 < place.y < 450.0) { continue }
    if in_hand == :tapped_dump { tab.tap("Add dump") }
    var first = finger_at(tab, 1, place)
    if in_hand == :dump_from_shelf {
      tab.finger_down("Add dump", 10.0, 10.0)
      slide_finger(tab, edit first, 0.0)
    } else {
      first = put_finger(tab, 1, place)
    }

    if draws.below(2) == 0 { slide_finger(tab, edit first, 0.0, 20.0) }
    expect_spread_to_zoom(tab, first, put_finger(tab, 2, other))
    expect_michelson_unchanged(tab)
    expect (tab.attribute("Add dump", "aria-pressed") == "true") == (in_hand != :nothing)
    tab.reload()
  }
}

test "nor does a third finger, or the last one that's left, and the next one alone drags again" {
  set_time_limit(2m)
  tab = open_michelson(on_phone: true)
  var first = put_finger(tab, 1, spot("J23")), second = put_finger(tab, 2, spot("M18"))
  var third = put_finger(tab, 3, spot("D12"))
  tab.finger_up(2)
  slide_finger(tab, edit third, 12.0)
  tab.finger_up(3)
  slide_finger(tab, edit first, 24.0)
  second = put_finger(tab, 2, spot("G12"))
  tab.finger_up(1)
  slide_finger(tab, edit second, 24.0)
  tab.finger_up(2)
  expect_michelson_unchanged(tab)
  stroke(tab, [spot("J24"), spot("J25")], is_finger: true)
  expect_stage_moved(tab, true)
}

test "a pinch that's interrupted is over" {
  set_time_limit(2m)
  tab = open_michelson(on_phone: true)
  for number, label in ["J23", "M18"] { _ = put_finger(tab, number + 1, spot(label)) }
  tab.cancel_touch()
  stroke(tab, [spot("J24"), spot("J25")], is_finger: true)
  expect_stage_moved(tab, true)
}
