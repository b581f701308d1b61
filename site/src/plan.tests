import json
import ./examples { Example }
import ./parts
import ./sketch { off, straight_through }
import ./tests/helpers/bench_growth { Growth, grow }

test "a Michelson's arms differ by twice their lengths, less twice what the glass adds" {
  plan = Example.michelson.plan()
  light = Light { wavelength: :nm1064, timing: :phase, surroundings: :vacuum }
  pair = Pair { a: off("BS1"), b: off("BS1", passes: 1) }

  // Against a vacuum, N-BK7 has an index of 1.507041 at this wavelength.
  by_hand = 2 * 150_000 * 1_000_000 - 2 * 20_000 * 507_041
  expect pair.difference(plan.branches(), light) == by_hand
  expect pair.swapped().difference(plan.branches(), light) == -by_hand
  expect Pair { a: off("BS1"), b: straight_through }.difference(plan.branches(), light) is none
}

test "the likely pair is the one that meets at a detector" {
  plan = each(Example.delay_line, Example.michelson, Example.cavity, Example.blank).plan()
  expect likely_pair(plan.branches()) == plan.pair
}

test "a bright branch to a monitor isn't taken for one of the pair" {
  var plan = Example.michelson.plan()
  plan.bench.put("BS2", parts.Part { kind: :splitter, hole: sketch.hole("J8") })
  plan.bench.put("PD2", parts.Part { kind: :detector, hole: sketch.hole("C8"), facing: :south })
  expect likely_pair(plan.branches()) == Pair { a: off("BS1"), b: off("BS1", passes: 1) }
}

expect likely_pair(Example.walk_off.plan().branches())
  == Pair { a: straight_through, b: off("BS1") }

expect Pair { a: off("BS1"), b: off("BS2") }.choosing(:a, off("BS2"))
  == Pair { a: off("BS2"), b: off("BS1") }

expect Pair { a: off("BS1"), b: off("BS2") }.choosing(:b, off("BS3"))
  == Pair { a: off("BS1"), b: off("BS3") }

test "however two branches end, the pair stays with them as a splitter goes in and comes out" (
  steps: [Growth; 8],
  first: u8,
  second: u8,
) {
  var bench = grow([Growth { piece: :splitter, branch: 0, gap: 4, turns_left: true }] + steps[..])
  before = trace_bench(bench, 1500)
  chosen = (before[Int(first) % before.size], before[Int(second) % before.size])
  (a, b) = (chosen.0.beam, chosen.1.beam)
  if a == b { return }
  pair = Pair.of(chosen.0, chosen.1)
  for leg in a.legs + b.legs {
    splitter = parts.Part(:splitter, leg.from.nearest_hole().moved(leg.heading, 2), :east)
    bench.put("new", splitter) catch _ { continue }
    after = trace_bench(bench, 1500)
    lines = after.map(it => it.beam.corners())
    if not lines.has(a.corners()) or not lines.has(b.corners()) { continue }
    expect Plan { bench, pair }.with_pair_settled().pair == pair
    for branches in [after, before] {
      expect pair.branch(:a, branches)?.beam.corners() == a.corners()
      expect pair.branch(:b, branches)?.beam.corners() == b.corners()
    }
  }
}

test "every example reads back as it was saved" (example: Example) {
  expect json.try_decode<Plan>(json.encode(example.plan())) == example.plan()
}
