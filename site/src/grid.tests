expect Hole { column: 0, row: 0 }.label() == "A1"
expect Hole { column: 29, row: 17 }.label() == "R30"
expect Hole { column: 2, row: 1 }.center() == Point { x: 62_500, y: 37_500 }
expect not Point { x: -1, y: 0 }.nearest_hole().is_on_table()

test "a point that's moved is that far ahead, and no way to the side" (heading: Heading, by: i32) {
  start = Point { x: 7, y: -3 }
  end = start.moved(heading, by)
  expect start.distance_to(end, heading) == by
  expect start.distance_to(end, heading.right()) == 0
  expect end.moved(heading.opposite(), by) == start
}
