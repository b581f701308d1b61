import ./bolting { warnings }
import ./growing { Growth }
import ./light { Diameter }
import ./parts { Stage }
import ./plain_tracer { plain_trace }
import ./plan { Plan }
import ./search { grown_plan, search_for }
import ./solver { solve }
import ./tolerances { Tolerance }

// Where the plain tracer finds beams leaving, at every `stride` of the range and at both its ends.
fn plain_places(plan: Plan, stride: Int) -> Set<Text> {
  var places = Set<Text>()
  range = search_for(plan, solve(plan))?.range else return places
  fine = plan.bench.with_division(:um1)
  for reading in range.from..range.to + stride by stride {
    bench = fine.slid_to(min(reading, range.to)) else continue
    for branch in plain_trace(bench, plan.light.diameter) {
      if branch.ending != :escaped { continue }
      (edge, at) = (branch.beam.heading, branch.beam.at())
      places.add(match edge {
        :east | :west => "{edge.name} edge at row {Char(u8(65 + at.y / 25_000))}"
        :north | :south => "{edge.name} edge at column {1 + at.x / 25_000}"
      })
    }
  }

  places
}

fn warned_places(plan: Plan) -> List<Text> {
  places =
    warnings(plan).filter_map(it => it.strip_prefix("A beam leaves the ").map(rest => "{rest}"))
  places.map(it => "{it.cut('.').0.replace(" during the search", "")}")
}

test "on any bench, the plan names once each place where a beam leaves during the search" (
  stage: Stage,
  steps: [Growth; 6],
  diameter: Diameter,
  placing: Tolerance,
) {
  set_time_limit(2m)
  plan = grown_plan(stage, steps, diameter, placing)
  warned = warned_places(plan)
  expect Set.of(warned).size == warned.size
  for place in plain_places(plan, 250) { expect warned.has(place) }
}
