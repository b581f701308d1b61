import json
import ./plan { Side }
import ./tests/helpers/bench_growth { Growth, grow }

test "any old plan opens as it was, and compares the branches that it did" (
  steps: List<Growth>,
  title: Text,
  light: Light,
  target: Target,
  first: u8,
  second: u8,
) {
  bench = grow([Growth { piece: :splitter, branch: 0, gap: 4, turns_left: true }] + steps)
  branches = trace_bench(bench, light.radius())

  // No branch has the last two.
  forks = branches.map(it => it.beam.forks) + ["RTRTRTRTR", "not forks"]
  (a, b) = (forks[Int(first) % forks.size], forks[Int(second) % forks.size])
  pair: PairV1? = if a == b { none } else { PairV1 { a, b } }
  saved = json.encode(PlanV1 { title, bench, light, pair, target })
  opened = json.try_decode<Plan>(saved) else panic("an old plan was refused")
  expect opened == Plan { title, bench, light, pair: opened.pair, target }
  expect (opened.pair is none) == (pair is none)
  upgraded = opened.pair else return
  for (side, wanted) in [(Side.a, a), (Side.b, b)] {
    expect upgraded.branch(side, branches) == branches.first_where(it => it.beam.forks == wanted)
  }

  expect json.try_decode<Plan>(json.encode(opened)) == opened
}
