import json
import ./examples { Example }
import ./growing { Growth, grow }
import ./parts
import ./sketch
import ./grid

test "a Michelson's arms differ by twice their lengths, less twice what the glass adds" {
  plan = Example.michelson.plan()
  light = Light { wavelength: :nm1064, timing: :phase, surroundings: :vacuum }
  pair = Pair { a: "RT", b: "TR" }

  // Against a vacuum, N-BK7 has an index of 1.507041 at this wavelength.
  by_hand = 2 * 150_000 * 1_000_000 - 2 * 20_000 * 507_041
  expect pair.difference(plan.branches(), light) == by_hand
  expect pair.swapped().difference(plan.branches(), light) == -by_hand
  expect Pair { a: "RT", b: "TT" }.difference(plan.branches(), light) is none
}

test "the likely pair is the one that meets at a detector" {
  plan = each(Example.delay_line, Example.michelson, Example.cavity, Example.blank).plan()
  expect likely_pair(plan.branches()) == plan.pair
}

test "a bright branch to a monitor isn't taken for one of the pair" {
  var plan = Example.michelson.plan()
  plan.bench.put("BS2", parts.Part { kind: :splitter, hole: sketch.hole("J8") })
  plan.bench.put("PD2", parts.Part { kind: :detector, hole: sketch.hole("C8"), facing: :south })
  expect likely_pair(plan.branches()) == Pair { a: "TRT", b: "TTR" }
}

expect likely_pair(Example.walk_off.plan().branches()) == Pair { a: "T", b: "R" }
expect Pair { a: "T", b: "R" }.choosing(:a, "R") == Pair { a: "R", b: "T" }
expect Pair { a: "T", b: "RR" }.choosing(:b, "RT") == Pair { a: "T", b: "RT" }

fn line_of(branches: [Branch], forks: Str) -> List<grid.Point>? {
  branches.first_where(it => it.beam.forks == forks)?.beam.corners()
}

test "however two branches end, the pair stays with them as a splitter goes in and comes out" (
  steps: [Growth; 8],
  first: u8,
  second: u8,
) {
  var bench = grow([Growth { piece: :splitter, branch: 0, gap: 4, turns_left: true }] + steps[..])
  before = trace_bench(bench, 1500)
  (a, b) = (before[Int(first) % before.size].beam, before[Int(second) % before.size].beam)
  if a == b { return }
  pair = Pair { a: a.forks, b: b.forks }
  for leg in a.legs + b.legs {
    splitter = parts.Part(:splitter, leg.from.nearest_hole().moved(leg.heading, 2), :east)
    bench.put("new", splitter) catch _ { continue }
    after = trace_bench(bench, 1500)
    lines = after.map(it => it.beam.corners())
    if not lines.has(a.corners()) or not lines.has(b.corners()) { continue }
    followed = pair.following(before, after)
    expect line_of(after, followed.a) == a.corners() and line_of(after, followed.b) == b.corners()
    expect followed.following(after, before) == pair
  }
}

test "every example reads back as it was saved" (example: Example) {
  expect json.try_decode<Plan>(json.encode(example.plan())) == example.plan()
}
