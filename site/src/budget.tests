// The ± figure and its shares, held against the plain tracer with the parts really put out of
// place.
import random
import ./examples { Example }
import ./parts { Block, Stage }
import ./plan { Pair }
import ./sketch { hole, off, sketch, straight_through }
import ./tests/helpers/bench_growth { Growth, grow }
import ./tests/helpers/plain_tracer { Misplacing, plain_trace }
import ./tolerances { Tolerances }

fn shares(plan: Plan) -> List<(Text, Int)> {
  budget = error_budget(plan, plan.branches()) else panic("both paths are lit")
  budget.shares.map(it => (copy it.part, it.picometres))
}

fn in_vacuum(example: Example) -> Plan {
  Plan { ..example.plan(), light: Light { surroundings: :vacuum } }
}

// Both arms cross the cube twice, so its glass cancels. N-BK7's group index is 1.525308.
expect shares(in_vacuum(:michelson))
  == [("BS1", 2_000_000_000), ("MR1", 1_000_000_000), ("ST1", 1_000_000_000), ("GL1", 105_061_600)]

expect error_budget(Example.cavity.plan(), Example.cavity.plan().branches()) is none

test "what both paths meet alike cancels" {
  var plan = in_vacuum(:michelson)
  plan.bench.put("GL2", Part(:glass(Block {}), hole("J9"), :east))
  plan.bench.put("PD1", Part(:detector, hole("P20"), :west))
  plan.bench.put("MR2", Part(:mirror(true), hole("P12"), :north))
  expect shares(plan) == shares(in_vacuum(:michelson))
}

test "equal shares go by name and number, and shares that only round alike go by size" {
  var plan = in_vacuum(:delay_line)
  mirror = plan.bench.parts.get("MR1") else panic("it has four mirrors")
  plan.bench.remove("MR1")
  plan.bench.put("MR10", mirror)
  expect shares(plan).map(it => it.0).join(" ") == "BS1 BS2 MR2 MR3 MR4 MR10 ST1 GL1"

  bench = sketch([
    ("J5", :laser, :east),
    ("J9", :splitter, :west),
    ("B9", :detector, :south),
    ("J12", :glass(Block {}), :east),
    ("J16", :glass(Block { material: :sf11 }), :east),
    ("J20", :detector, :west),
  ])
  pair = Pair { a: off("BS1"), b: straight_through }
  tolerances = Tolerances { placing: 0, glass: 1 }
  expect shares(Plan { bench, pair, tolerances }).map(it => it.0) == ["GL2", "GL1"]
}

// B − A with the parts out of place, or none if that takes either path off its route.
fn real_difference(plan: Plan, a: Branch, b: Branch, errors: Map<Text, Misplacing>) -> Int? {
  real = plain_trace(plan.bench, plan.light.diameter, errors: errors)
  now_a = try real.first_where(it => it.beam.route == a.beam.route and it.ending == a.ending)
  now_b = try real.first_where(it => it.beam.route == b.beam.route and it.ending == b.ending)
  now_b.beam.optical_length(plan.light) - now_a.beam.optical_length(plan.light)
}

fn extremes(plan: Plan, part: Part) -> List<Misplacing> {
  (placing, glass) = (part.placing else plan.tolerances.placing, plan.tolerances.glass)
  var all = List<Misplacing>()
  for east in [-placing, placing] {
    for south in [-placing, placing] {
      for thicker in [-glass, glass] { all.push(Misplacing { east, south, thicker }) }
    }
  }

  all
}

// Returns false if a misplaced part clips a path, since the budget leaves that out.
fn is_judged(plan: Plan, a: Branch, b: Branch, seed: u32) -> Bool {
  budget = error_budget(plan, plan.branches()) else panic("both paths are lit")
  drawn = real_difference(plan, a, b, Map()) else panic("both paths are lit")
  var worst = Map<Text, Misplacing>(), mixed = Map<Text, Misplacing>(), rng = random.new(seed)
  for name, part in plan.bench.parts {
    var most = -1
    for error in extremes(plan, part) {
      alone = real_difference(plan, a, b, Map.of([name], it => (copy it, error))) else return false
      if alone - drawn > most { (most, worst[name]) = (alone - drawn, error) }
    }

    expect budget.shares.filter(it => it.part == name).map(it => it.picometres)
      == [most].filter(it => it > 0)
    corner = extremes(plan, part)[rng.below(8)]
    mixed[name] = Misplacing { ..corner, east: corner.east * rng.below(5) / 4 }
  }

  expect (real_difference(plan, a, b, worst) else return false) - drawn == budget.total
  expect ((real_difference(plan, a, b, mixed) else return false) - drawn).abs() <= budget.total
  true
}

// The beam is thin and the tolerances are small, so that it's seldom clipped.
fn with_small_tolerances(take plan: Plan, light: Light, sizes: [u8; 4]) -> Plan {
  plan.light = Light { ..light, diameter: 100 }
  plan.tolerances = Tolerances { placing: sizes[0], glass: sizes[1] / 4 }
  name = plan.bench.parts.keys()[Int(sizes[2]) % plan.bench.parts.size]
  part = plan.bench.parts.get(name) else panic("that's one of its names")
  plan.bench.put(name, Part { ..part, placing: sizes[3] })
  plan
}

test "each example can be out by all of its figure, and by no more" (
  light: Light,
  sizes: [u8; 4],
  seed: u32,
) {
  set_time_limit(2m)
  for example in [Example.delay_line, Example.michelson, Example.walk_off] {
    plan = with_small_tolerances(example.plan(), light, sizes)
    [a, b] = plan.branches().filter(it => it.is_detected()) else panic("it has two paths")
    expect is_judged(plan, a, b, seed)
  }
}

test "so can any two paths of any bench" (
  steps: [Growth; 8],
  stage: Stage,
  light: Light,
  sizes: [u8; 4],
  seed: u32,
) {
  set_time_limit(2m)
  splitter = Growth { piece: :splitter, branch: 0, gap: 3, turns_left: true }
  detector = Growth { ..splitter, piece: :detector }
  middle = Stage { ..stage, position: stage.travel.length / 2 }
  start = [splitter, Growth { ..splitter, piece: :stage(middle), gap: 5 }]
  bench = grow(start[..] + steps[..] + List.filled(4, detector))
  plan = with_small_tolerances(Plan { bench }, light, sizes)
  var detected = plan.branches().filter(it => it.is_detected())
  var rng = random.new(seed)
  rng.shuffle(edit detected)
  [a, b, ..] = detected else return
  _ = is_judged(Plan { ..plan, pair: Pair.of(a, b) }, a, b, seed)
}
