import ./beam { Branch }
import ./examples { Example }
import ./growing { Growth, grow }
import ./light { Diameter }
import ./parts { Part, Stage }
import ./sketch { hole }
import ./tracing { trace_bench }

// A 3 mm beam has 3.5 mm to spare on a 10 mm detector, and a flat mirror walks no beam anywhere.
expect leeway(Example.walk_off.plan().bench, 1500, each(true, false), 25_000) == 3500
expect leeway(Example.michelson.plan().bench, 1500, each(true, false), 25_000) == 25_000

// Column 23 is over a reading of 75 mm. The mounts are 24 mm wide, and the stage is at 30 mm.
test "it ends where a mount would first touch a beam that crosses the stage" {
  var bench = Example.delay_line.plan().bench
  bench.remove("BD1")
  expect leeway(bench, 1500, true, 70_000) == 70_000
  bench.put("MR5", Part { kind: :mirror(false), hole: hole("A23"), facing: :south, foot: :east })
  expect leeway(bench, 1500, true, 70_000) == 31_500
}

fn is_kept(branch: Branch, after: [Branch]) -> Bool {
  route = branch.beam.route
  after.any(it => if branch.is_detected() {
    it.beam.route == route and it.ending == branch.ending
  } else {
    it.beam.route.size >= route.size and it.beam.route[..route.size] == route[..]
  })
}

// If it stopped short for no reason, a wide range would take a trace for every reading.
test "no optic is lost within it, and one is lost at the next step" (
  stage: Stage,
  steps: [Growth; 10],
  diameter: Diameter,
  is_upward: Bool,
) {
  middle = Stage { ..stage, position: stage.travel.length / 2 }
  bench = grow([Growth { piece: :stage(middle), branch: 0, gap: 5, turns_left: true }] + steps[..])
  radius = diameter / 4
  before = trace_bench(bench, radius)
  found = leeway(bench, radius, is_upward, middle.position)
  for count in [found / 3, found / 2, found, found + 1] {
    slid = bench.slid_to(middle.position + if is_upward { count } else { -count }) else continue
    after = trace_bench(slid, radius)
    expect before.all(branch => is_kept(branch, after)) == (count <= found)
  }
}
