import json
import ./examples { Example }
import ./parts
import ./sketch

test "a Michelson's arms differ by twice their lengths, less twice what the glass adds" {
  plan = Example.michelson.plan()
  light = Light { wavelength: :nm1064, timing: :phase, surroundings: :vacuum }
  pair = Pair { a: "RT", b: "TR" }

  // Against a vacuum, N-BK7 has an index of 1.507041 at this wavelength.
  by_hand = 2 * 150_000 * 1_000_000 - 2 * 20_000 * 507_041
  expect pair.difference(plan.branches(), light) == by_hand
  expect pair.swapped().difference(plan.branches(), light) == -by_hand
  expect Pair { a: "RT", b: "TT" }.difference(plan.branches(), light) is none
}

test "the likely pair is the one that meets at a detector" {
  plan = each(Example.delay_line, Example.michelson, Example.cavity, Example.blank).plan()
  expect likely_pair(plan.branches()) == plan.pair
}

test "a bright branch to a monitor isn't taken for one of the pair" {
  var plan = Example.michelson.plan()
  plan.bench.put("BS2", parts.Part { kind: :splitter, hole: sketch.hole("J8") })
  plan.bench.put("PD2", parts.Part { kind: :detector, hole: sketch.hole("C8"), facing: :south })
  expect likely_pair(plan.branches()) == Pair { a: "TRT", b: "TTR" }
}

expect likely_pair(Example.walk_off.plan().branches()) == Pair { a: "T", b: "R" }
expect Pair { a: "T", b: "R" }.choosing(:a, "R") == Pair { a: "R", b: "T" }
expect Pair { a: "T", b: "RR" }.choosing(:b, "RT") == Pair { a: "T", b: "RT" }

test "every example reads back as it was saved" (example: Example) {
  expect json.try_decode<Plan>(json.encode(example.plan())) == example.plan()
}
