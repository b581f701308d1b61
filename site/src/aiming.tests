import ./sketch { hole, sketch }
import ./tracing { trace_bench }

test "a new mirror sends the beam toward the middle of the table" {
  (laser, heading, mirror, leaving) = each(
    ("C5", Heading.east, "C9", Heading.south),
    ("P5", Heading.east, "P9", Heading.north),
    ("C9", Heading.west, "C5", Heading.south),
    ("E3", Heading.south, "J3", Heading.east),
    ("J27", Heading.north, "E27", Heading.west),
  )
  var bench = sketch([(laser, :laser, heading)])
  bench.put("MR1", aimed_part(:mirror(true), hole(mirror), trace_bench(bench, 1500)))
  expect trace_bench(bench, 1500)[0].beam.heading == leaving
}
