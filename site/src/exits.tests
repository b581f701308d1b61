// The places where beams leave the table during a search, held against the plain tracer.
import ./bolting { warnings }
import ./examples { Example }
import ./light { Diameter }
import ./parts { Part, Stage }
import ./search { search_for }
import ./sketch { hole }
import ./solver { solve }
import ./tests/helpers/bench_growth { Growth }
import ./tests/helpers/plain_tracer { plain_trace }
import ./tests/helpers/sample_plans { aimed, crowded_plan, grown_plan }
import ./tolerances { Tolerance }

// Where the plain tracer finds beams leaving, at every `stride` of the range and at both its ends.
fn plain_places(plan: Plan, stride: Int) -> Set<Text> {
  var places = Set<Text>()
  range = search_for(plan, solve(plan))?.range else return places
  fine = plan.bench.with_division(:um1)
  for reading in range.from..range.to + stride by stride {
    bench = fine.slid_to(min(reading, range.to)) else continue
    for branch in plain_trace(bench, plan.light.diameter) {
      if branch.ending != :escaped { continue }
      (edge, at) = (branch.beam.heading, branch.beam.at())
      places.add(match edge {
        :east | :west => "{edge.name} edge at row {Char(u8(65 + at.y / 25_000))}"
        :north | :south => "{edge.name} edge at column {1 + at.x / 25_000}"
      })
    }
  }

  places
}

fn warned_places(plan: Plan) -> List<Text> {
  places =
    warnings(plan).filter_map(it => it.strip_prefix("A beam leaves the ").map(rest => "{rest}"))
  places.map(it => "{it.cut('.').0.replace(" during the search", "")}")
}

test "on any bench, the plan names once each place where a beam leaves during the search" (
  stage: Stage,
  steps: [Growth; 6],
  diameter: Diameter,
  placing: Tolerance,
) {
  set_time_limit(2m)
  plan = grown_plan(stage, steps, diameter, placing)
  warned = warned_places(plan)
  expect Set.of(warned).size == warned.size
  for place in plain_places(plan, 250) { expect warned.has(place) }
}

// The stage walks its beam across the mounts of three columns, which leave gaps of 1 mm.
fn walked_along_mounts(diameter: Diameter) -> Plan {
  var plan = aimed(:walk_off, 0).with_division(:um100)
  plan.light.diameter = diameter
  plan.tolerances.placing = 1500
  plan.bench.put("BD1", Part(:dump, hole("F18"), :south))
  plan.bench.put("BD2", Part(:dump, hole("F20"), :south))
  plan
}

// A beam of 1 mm only fits at 12.500 and 37.500 mm, where its middle is just in the next column.
test "a gap that's open for one micrometre of the travel is found" {
  expect warned_places(walked_along_mounts(1000))
    == ["north edge at column 19", "north edge at column 20"]
  expect warned_places(walked_along_mounts(1002)) == []
}

test "it names the places of every micrometre, and no others" {
  set_time_limit(3m)
  plan = walked_along_mounts(each(998, 1000))
  places = plain_places(plan, 1)
  expect places.size >= 2 and Set.of(warned_places(plan)) == places
}

test "readings beyond the travel don't count" {
  plan = Example.walk_off.plan()
  expect exits_during(plan, Readings { from: -9000, to: -1 }).size == 0
  expect exits_during(plan, Readings { from: 25_000, to: 90_000 })
    == Set.of([Exit { edge: :north, line: 19 }])
}

test "it finds them on a full table with a hundred branches or more" {
  set_time_limit(3m)
  var plan = crowded_plan()
  gaps = ["A17", "A19", "C17", "C19", "G17", "G19"].map(label => hole(label))
  for name, part in copy plan.bench.parts {
    if gaps.any(gap => part.footprint().has(gap)) { plan.bench.remove(name) }
  }

  places = plain_places(plan, 1000)
  expect places.size > 0 and Set.of(warned_places(plan)) == places
}
