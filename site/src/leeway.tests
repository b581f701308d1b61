import ./examples { Example }
import ./light { Diameter, Light }
import ./parts { Stage }
import ./tests/helpers/bench_growth { Growth, grow }
import ./tests/helpers/sample_plans { crossed_delay_line }

// A 3 mm beam has 3.5 mm to spare on a 10 mm detector, and a flat mirror walks no beam anywhere.
expect end_of_optic_leeway(Example.walk_off.plan(), 25_000, 0) == 21_500
expect end_of_optic_leeway(Example.walk_off.plan(), 25_000, 50_000) == 28_500
expect end_of_optic_leeway(Example.michelson.plan(), 50_000, 0) == 0

// Column 23 is over a reading of 75 mm. The mounts are 24 mm wide, and the beam is 3 mm.
test "it ends where a mount would first touch a beam that crosses the stage" {
  var plan = crossed_delay_line()
  expect end_of_optic_leeway(plan, 30_000, 100_000) == 61_500
  plan.bench.remove("MR5")
  expect end_of_optic_leeway(plan, 30_000, 100_000) == 100_000
}

fn is_kept(branch: Branch, after: [Branch]) -> Bool {
  route = branch.beam.route
  after.any(it => if branch.is_detected() {
    it.beam.route == route and it.ending == branch.ending
  } else {
    it.beam.route.size >= route.size and it.beam.route[..route.size] == route[..]
  })
}

// If it stopped short for no reason, a wide range would take a trace for every reading.
test "no optic is lost within it, and one is lost at the next step" (
  stage: Stage,
  steps: [Growth; 10],
  diameter: Diameter,
  is_upward: Bool,
) {
  middle = Stage { ..stage, position: stage.travel.length / 2, division: :um1 }
  bench = grow([Growth { piece: :stage(middle), branch: 0, gap: 5, turns_left: true }] + steps[..])
  plan = Plan { bench, light: Light { diameter: 100 + diameter / 2 } }
  before = plan.branches()
  goal = if is_upward { stage.travel.length } else { 0 }
  found = (end_of_optic_leeway(plan, middle.position, goal) - middle.position).abs()
  for count in [found / 3, found / 2, found, found + 1] {
    after = plan.branches_at(middle.position + if is_upward { count } else { -count }) else continue
    expect before.all(branch => is_kept(branch, after)) == (count <= found)
  }
}

// A beam that stopped it at every step, as one on two mounts might, would take a trace for each.
test "with the ends kept too, a whole travel takes few traces" (
  stage: Stage,
  steps: [Growth; 10],
  diameter: Diameter,
) {
  fine = Stage { ..stage, division: :um1 }
  bench = grow([Growth { piece: :stage(fine), branch: 0, gap: 5, turns_left: true }] + steps[..])
  plan = Plan { bench, light: Light { diameter } }
  var next = 0, traces = 0
  while next <= stage.travel.length {
    next = end_of_exit_leeway(plan, next, stage.travel.length) + 1
    traces += 1
    expect traces <= 100
  }
}
