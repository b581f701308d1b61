import ./grid { Hole, columns, rows }
import ./marks { Division }
import ./parts { Part, Stage }
import ./sketch { hole, sketch }
import ./tests/helpers/bench_growth { Growth, grow }
import ./tests/helpers/sample_plans { aimed_in_vacuum, folded_arm, folded_arm_with_side_mirror }
import ./units { Thousandths }

test "every hole has a label of its own, which reads back" {
  for column in 0..columns {
    for row in 0..rows {
      expect hole(Hole { column, row }.label()) == Hole { column, row }
    }
  }
}

// The dump's mount reaches 12 mm to the side, and the beam is 3 mm wide.
test "a beam that partly misses a dump is warned of" {
  (walk, is_clipped) = each((10_500, false), (10_501, true), (13_499, true))
  stage = Stage { load: :right, position: 25_000 + walk }
  bench = sketch([("C5", :laser, :east), ("C15", :stage(stage), :west), ("J15", :dump, :north)])
  expect warnings(Plan { bench }).has("A beam is clipped by BD1.") == is_clipped
}

// The stage is at 25 mm, where the difference is 300 mm.
fn aimed_off_by(micrometres: Int, division: Division) -> Plan {
  aimed_in_vacuum(folded_arm(), Thousandths.units(300_000 + micrometres)).with_division(division)
}

fn misses_target(plan: Plan) -> Bool { warnings(plan).any(it => it.starts_with("As drawn")) }

test "a mark is warned of just if it's more than half a division from the exact answer" {
  (division, sign) = (each(Division.all), each(-1, 1))
  expect not misses_target(aimed_off_by(sign * division.micrometres, division))
  expect misses_target(aimed_off_by(sign * (division.micrometres + 1), division))
}

test "nor is one that's on target with the beam off a side mirror, whose clipping is warned of" {
  var plan = aimed_in_vacuum(folded_arm_with_side_mirror(), 0).with_division(:um100)
  plan.bench = plan.bench.slid_to(32_000) else panic("it has a stage")
  difference = plan.error_of(plan.branches()) else panic("both paths are lit")
  plan.target.amount = Thousandths.units(difference / 1_000_000 + 90)
  expect solve(plan) is :proposed(it) and it.position == 30_500
  expect not misses_target(plan) and warnings(plan).has("A beam is clipped by MR3.")
}

// BS2 adds 21,012.32 µm, so B − A is 335.01232 mm. The errors are 0.32 and 0.68 µm.
test "but at 1 µm, any error of half a micrometre is warned of while that mirror is dark" {
  var plan = aimed_in_vacuum(folded_arm_with_side_mirror(), 335.012)
  plan.bench = plan.bench.slid_to(32_000) else panic("it has a stage")
  expect not misses_target(plan)
  plan.target.amount = 335.013
  expect misses_target(plan) and not misses_target(plan.with_division(:um2))
}

// Where each screw is, as holes ahead of the part's own and to its right.
fn screw_pattern(part: Part) -> List<Hole> {
  offsets: List<(Int, Int)> = match part.kind {
    :laser => [(0, 0), (-3, 0)]
    :glass(_) => [(1, 0), (-1, 0)]
    :stage(stage) if stage.travel == :long => [(3, 1), (3, -1), (-3, 1), (-3, -1)]
    :stage(_) => [(2, 1), (2, -1), (-2, 1), (-2, -1)]
    else => return [part.hole, part.hole.moved(part.foot, 1)]
  }

  offsets.map(
    ((ahead, right)) => part.hole.moved(part.facing, ahead).moved(part.facing.right(), right)
  )
}

test "on any bench, the plan prints each part once with its holes, and no hole twice" (
  steps: List<Growth>,
  unlit: List<(Kind, grid.Heading, u8, u8)>,
) {
  var bench = grow(steps)
  for (kind, facing, column, row) in unlit {
    part = Part(kind, Hole { column: Int(column) % columns, row: Int(row) % rows }, facing)
    name = bench.unused_name(kind)
    if bench.refusal(name, part) is none { bench.put(name, part) }
  }

  printed = instructions(Plan { bench })
  expect printed.size == bench.parts.size
  var used = List<Hole>()
  for name, part in bench.parts {
    line = printed.first_where(it => it.part.ends_with(" {name}")) else panic("a part is left out")
    screws = line.screws.split_text(", ").list().map(label => hole(label))
    expect hole(line.over) == part.hole and Set.of(screws) == Set.of(screw_pattern(part))
    used.append(screws)
  }

  expect Set.of(used).size == used.size and screw_count(bench) == used.size
  expect used.all(screw => screw.is_on_table())
}
