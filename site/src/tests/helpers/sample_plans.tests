// Plans that the tests of several modules share. Each is in air, unless its name says otherwise.
import ../../bench { Bench }
import ../../examples { Example }
import ../../grid { Heading, Hole }
import ../../light { Diameter, Light }
import ../../parts { Kind, Part, Stage }
import ../../plan { Plan, likely_pair }
import ../../sketch { hole, sketch }
import ../../tolerances { Tolerance, Tolerances }
import ../../tracing { trace_bench }
import ../../units { Amount, Target, Thousandths }
import ./bench_growth { Growth }

// The example, with a target of so many millimetres.
pub fn aimed(example: Example, amount: Amount) -> Plan {
  Plan { ..example.plan(), target: Target { amount } }
}

// In a vacuum, lengths can be worked out by counting holes.
pub fn aimed_in_vacuum(plan: Plan, amount: Amount) -> Plan {
  Plan { ..plan, light: Light { surroundings: :vacuum }, target: Target { amount } }
}

// Its target is what the difference would be at this reading, if both paths are lit there.
pub fn aimed_at_reading(plan: Plan, reading: Int) -> Plan {
  difference = plan.pair?.difference(plan.branches_at(reading) else [], plan.light) else return plan
  Plan { ..plan, target: Target { amount: Thousandths.units(difference / 1_000_000) } }
}

// Its arms differ by 300 mm, there and back, with the stage at 25 mm.
pub fn bare_michelson() -> Plan {
  var plan = Example.michelson.plan()
  plan.bench.remove("GL1")
  plan
}

// The same, with the stage's arm folded north by a 45° mirror. The beam comes back over the stage,
// so it stays on the detector as it walks across MR2, and gains twice what the stage moves.
pub fn folded_arm() -> Plan {
  var plan = bare_michelson()
  plan.bench.put("ST1", Part(:stage(Stage { load: :left }), hole("J18"), :west))
  plan.bench.put("MR2", Part(:mirror(false), hole("D18"), :south))
  plan
}

// A splitter in the folded arm sends a side beam to MR3, which the stage can walk it off before
// either path is lost.
pub fn folded_arm_with_side_mirror() -> Plan {
  var plan = folded_arm()
  plan.bench.put("BS2", Part { kind: :splitter, hole: hole("F18") })
  plan.bench.put("MR3", Part { kind: :mirror(true), hole: hole("F25"), facing: :west })
  plan
}

// It has a hundred branches or more.
pub fn folded_arm_with_cavities() -> Plan {
  var plan = folded_arm()
  for (label, kind, facing) in [
    ("F18", Kind.splitter, Heading.west),
    ("F12", :splitter, :west),
    ("J14", :splitter, :west),
    ("F22", :mirror(false), :west),
    ("F8", :mirror(false), :east),
    ("H14", :mirror(false), :south),
    ("M14", :mirror(false), :north),
  ] {
    plan.bench.put(plan.bench.unused_name(kind), Part(kind, hole(label), facing))
  }

  plan
}

// The same, with the widest tolerances, and a dump in each hole that no beam is near.
pub fn crowded_plan() -> Plan {
  var plan = folded_arm_with_cavities()
  for row in 0..18 {
    for column in 0..30 {
      dump = Part { kind: :dump, hole: Hole { column, row } }
      if row is 4 | 5 | 8 | 9 or column is 11 | 13 | 17 { continue }
      plan.bench.put(plan.bench.unused_name(:dump), dump) catch _ { continue }
    }
  }

  aimed_at_reading(Plan { ..plan, tolerances: Tolerances { placing: 5000, glass: 5000 } }, 26_000)
}

// A beam that neither path uses runs north over the stage's base to MR5, at a reading of 75 mm.
pub fn crossed_delay_line() -> Plan {
  var plan = Example.delay_line.plan()
  plan.bench.remove("BD1")
  plan.bench.put("MR5", Part {
    kind: :mirror(false),
    hole: hole("A23"),
    facing: :south,
    foot: :east,
  })

  Plan { ..plan, tolerances: Tolerances { placing: 5000 } }
}

// A splitter with a detector in one arm and this stage in the other. The steps add to that, and
// then three more detectors catch what's still escaping.
pub fn grown_interferometer(stage: Stage, steps: [Growth]) -> Bench {
  var bench = sketch([
    ("J5", :laser, :east), ("J9", :splitter, :west),
    ("B9", :detector, :south), ("J17", :stage(stage), :west),
  ])
  for step in steps { bench_growth.add(edit bench, step) }
  for _ in 0..3 {
    bench_growth.add(edit bench, Growth { piece: :detector, branch: 0, gap: 3, turns_left: false })
  }

  bench
}

// It's grown with the stage at mid-travel, and aimed at the stage's own reading if that's lit.
pub fn grown_plan(stage: Stage, steps: [Growth], diameter: Diameter, placing: Tolerance) -> Plan {
  middle = Stage { ..stage, position: stage.travel.length / 2 }
  bench = grown_interferometer(middle, steps)
  light = Light { diameter: 100 + diameter / 3 }
  pair = likely_pair(trace_bench(bench, 1500))
  plan = Plan { bench, light, pair, tolerances: Tolerances { placing } }
  aimed_at_reading(aimed_at_reading(plan, middle.position), stage.position)
}
