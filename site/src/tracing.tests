import ./examples { Example }
import ./light { Light }
import ./parts { Block, Stage }
import ./sketch { sketch }
import ./tests/helpers/bench_growth { Growth, Piece, grow }
import ./tests/helpers/plain_solids { expect_solids_stop_beams }
import ./tests/helpers/plain_tracer { plain_trace }

fn endings(bench: Bench) -> List<(Text, Ending, Int)> {
  trace_bench(bench, 1500).map(it => (it.beam.forks, it.ending, it.beam.length()))
}

expect endings(sketch([("C9", :detector, :west)])).is_empty()
expect endings(sketch([("C5", :laser, :east)])) == [("", :escaped, 637_500)]
expect endings(sketch([("C5", :laser, :north)])) == [("", :escaped, 62_500)]

test "a Michelson sends each arm to the detector and back to the laser" {
  bench = sketch([
    ("J5", :laser, :east), ("J9", :splitter, :west), ("J15", :mirror(false), :west),
    ("G9", :mirror(false), :south), ("L9", :detector, :north),
  ])
  expect endings(bench) == [
    ("TT", :blocked("LD1"), 488_000), ("TR", :detected("PD1"), 450_000),
    ("RT", :detected("PD1"), 300_000), ("RR", :blocked("LD1"), 338_000),
  ]
  expect trace_bench(bench, 1500)
    .all(it => it.beam.share == 64 and it.beam.length_in_glass() == 40_000)
}

test "glass adds its thickness times its index less one" {
  block = Block { material: :silica, thickness: 10_001 }
  bench = sketch([("C5", :laser, :east), ("C7", :glass(block), :west), ("C9", :detector, :west)])
  beam = trace_bench(bench, 1500)[0].beam
  light = Light { wavelength: :nm1550, timing: :phase, surroundings: :vacuum }
  expect beam.length() == 100_000 and beam.length_in_glass() == 10_001
  expect beam.optical_length(light) == 100_000 * 1_000_000 + 10_001 * 444_411
}

test "a mirror pair sends the beam back two rows over, and adds twice its slide" {
  position = each(0, 12_345, 50_000)
  (row_in, row_out) = each(("C", "E"), ("E", "C"))
  bench = sketch([
    ("{row_in}5", :laser, :east),
    ("D15", :stage(Stage { load: :pair, position }), :west),
    ("{row_out}5", :detector, :east),
  ])
  expect endings(bench) == [("", :detected("PD1"), 500_000 + 2 * position)]
}

test "a sliding 45° mirror walks the beam onto the next mount, and then past it" {
  (position, ending) = each(
    (28_500, Ending.detected("PD1")),
    (28_501, Ending.clipped("PD1")),
    (38_499, Ending.clipped("PD1")),
    (38_500, Ending.escaped),
  )
  bench = sketch([
    ("C5", :laser, :east),
    ("C15", :stage(Stage { load: :right, position }), :west),
    ("J15", :detector, :north),
  ])
  expect endings(bench)[0].1 == ending
}

test "light that's caught between two mirrors stops at the bounce limit" {
  bench = sketch([
    ("J5", :laser, :east), ("J9", :splitter, :west),
    ("G9", :mirror(false), :south), ("M9", :mirror(false), :north),
  ])
  expect endings(bench).size == 9
  stopped = endings(bench).filter(it => it.1 is :bounce_limit(_))
  expect stopped == [("RTTTTTTT", :bounce_limit("BS1"), 1_288_000)]
}

fn cavity_of_irises() -> Bench {
  iris = parts.Kind.iris(8000)
  sketch([
    ("J5", :laser, :east), ("J9", :splitter, :west),
    ("C9", :mirror(false), :south), ("Q9", :mirror(false), :north),
    ("E9", iris, :south), ("G9", iris, :south), ("I9", iris, :south),
    ("L9", iris, :south), ("N9", iris, :south), ("P9", iris, :south),
  ])
}

test "so does a branch that has been through sixty optics" {
  stopped = trace_bench(cavity_of_irises(), 1500).filter(it => it.ending is :bounce_limit(_))
  expect stopped.map(it => it.beam.route.size) == [60]
}

test "on any bench, a branch is one unbroken line on the table" (
  steps: List<Growth>,
  light: Light,
) {
  branches = trace_bench(grow(steps), light.radius())
  expect Set.of(branches.map(branch => branch.beam.forks)).size == branches.size
  for branch in branches {
    var at = sketch.hole("I12").center()
    for leg in branch.beam.legs {
      expect leg.from == at and leg.length >= 0
      at = leg.to()
      expect 0 <= at.x <= table_width and 0 <= at.y <= table_depth
    }

    expect at == branch.beam.at
  }
}

test "on any bench, a beam is only ever inside a mount by its opening" (
  steps: List<Growth>,
  light: Light,
) {
  expect_solids_stop_beams(grow(steps), light.radius())
}

// Three mirrors bring the beam round to cross the laser's line, anywhere from its nose to just
// behind it, where a splitter fits and sends half at its back. The last mirror may be on a stage,
// which shifts the beam off the holes.
test "so is one that's folded back round the laser" (
  facing: Heading,
  turns_left: Bool,
  stage: Stage,
  steps: [Growth; 3],
  light: Light,
) {
  sliding = Piece.stage(Stage { ..stage, load: if turns_left { :left } else { :right } })
  for last in [Piece.fold, sliding] {
    for back in 1..=5 {
      var bench = sketch([("I12", :laser, facing)])
      for (piece, gap) in [(Piece.fold, 1), (Piece.fold, 3), (last, back), (Piece.splitter, 3)] {
        bench_growth.add(edit bench, Growth { piece, branch: 0, gap, turns_left })
      }

      for step in steps { bench_growth.add(edit bench, step) }
      expect_solids_stop_beams(bench, light.radius())
    }
  }
}

// This walks each leg in small steps, and shares none of the tracer's search.
test "on any bench, a beam is only ever inside a mount that its route lists" (steps: List<Growth>) {
  bench = grow(steps)
  mounts = optics_on(bench)
  for branch in trace_bench(bench, 1500) {
    var met = branch.beam.route.map(visit => visit.part) + ["LD1"]
    if branch.ending is :detected(name) { met.push(name) }
    strangers = mounts.filter(optic => not met.has(optic.part))
    for leg in branch.beam.legs {
      for along in 0..leg.length by 10_000 {
        at = leg.from.moved(leg.heading, along)
        expect strangers.all(
          it => max((it.center.x - at.x).abs(), (it.center.y - at.y).abs()) >= 12_000
        )
      }
    }
  }
}

test "a pulse falls behind in glass" {
  block = Block { material: :silica, thickness: 20_000 }
  bench = sketch([("A5", :laser, :east), ("A7", :glass(block), :west), ("A9", :detector, :west)])
  beam = trace_bench(bench, 1500)[0].beam
  light = Light { wavelength: :nm1550, timing: :phase, surroundings: :vacuum }
  expect beam.place_after(40_000_000_000, light) == Point { x: 152_500, y: 12_500 }
  expect beam.place_after(54_444_110_000, light) == Point { x: 162_500, y: 12_500 }
  expect beam.place_after(beam.optical_length(light), light) is none
}

test "a beam that's off center leaves a splitter off center, and only mirrors count as mirrors" {
  bench = sketch([
    ("C5", :laser, :east),
    ("C15", :stage(Stage { load: :right, position: 28_000 }), :west),
    ("J15", :splitter, :north),
  ])
  turned = trace_bench(bench, 1500)[1].beam
  expect turned.at == Point { x: table_width, y: 240_500 } and turned.length_in_glass() == 20_000
  expect turned.route.map(visit => visit.is_mirror) == [true, false]
}

fn expect_plain_answers(bench: Bench, light: Light) {
  branches = trace_bench(bench, light.radius())
  expected = plain_trace(bench, light.diameter)
  expect branches.map(it => (it.beam.forks, it.ending, it.beam.route))
    == expected.map(it => (it.beam.forks, it.ending, it.beam.route))
  for i, branch in branches {
    (beam, plain) = (branch.beam, expected[i].beam)
    expect (beam.at, beam.heading) == (plain.at(), plain.heading)
    expect beam.corners() == plain.corners()
    expect beam.share == 256 >> plain.forks.size
    expect beam.length() == plain.length()
    expect beam.length_in_glass() == plain.glass.sum(it => it.1)
    expect beam.optical_length(light) == plain.optical_length(light)
  }
}

test "on any bench, each branch's route, end and lengths are the plain tracer's" (
  steps: List<Growth>,
  light: Light,
) {
  expect_plain_answers(grow(steps), light)
}

// Each bench has splitters, so that it stays lit, and a stage that walks the beam a little way off
// the holes before it meets anything else.
test "so are those of a beam that runs off center, at any width" (
  facing: Heading,
  turns_left: Bool,
  walk: i8,
  steps: [Growth; 12],
  light: Light,
) {
  stage = Stage { load: if turns_left { :left } else { :right }, position: 25_000 + Int(walk) * 61 }
  var bench = sketch([("I15", :laser, facing)])
  bench_growth.add(edit bench, Growth { piece: :stage(stage), branch: 0, gap: 4, turns_left })
  for i, step in steps {
    if i % 3 == 0 {
      bench_growth.add(edit bench, Growth { ..step, piece: :splitter })
    }

    bench_growth.add(edit bench, step)
  }

  for diameter in [100, 3000, light.diameter] {
    expect_plain_answers(bench, Light { ..light, diameter })
  }
}

test "so are those of a beam that's walked across any part, from any side" (
  kind: parts.Kind,
  facing: Heading,
  light: Light,
) {
  for position in 0..=100_000 by 2500 {
    stage = Stage { load: :right, travel: :long, position }
    var bench = sketch([("C5", :laser, :east), ("C15", :stage(stage), :west)])
    bench.put("X", parts.Part(kind, sketch.hole("J15"), facing)) catch :only_one(_) {}
    expect_plain_answers(bench, light)
  }
}

test "so are the examples', and those of a beam that reaches either bounce limit" (light: Light) {
  for example in Example.all { expect_plain_answers(example.plan().bench, light) }
  expect_plain_answers(cavity_of_irises(), light)
}
