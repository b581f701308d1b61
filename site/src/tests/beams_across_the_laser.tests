// Beams that are folded back across the laser.
import test_tabs { css }
import ../beam { Ending }
import ../bench { Bench }
import ../bolting { warnings }
import ../grid { Heading }
import ../parts { Kind, Stage }
import ../plan { Pair, Plan }
import ../sketch { off, sketch, straight_through }
import ../tracing { trace_bench }
import ../units { Target }
import ./helpers/page_steps { advice, difference, open_plan }

const fold = Kind.mirror(true)

// The splitter's reflection goes north, and then west along row E to these parts.
fn arm_with(parts: [(Str, Kind, Heading)]) -> Bench {
  start: List<(Str, Kind, Heading)> = [
    ("J10", :laser, :east), ("J14", :splitter, :west),
    ("J20", :detector, :west), ("E14", fold, :south),
  ]
  sketch(start + parts)
}

fn arm_down(column: Int) -> Bench {
  arm_with([("E{column}", fold, :east), ("P{column}", :detector, :north)])
}

fn end_of_arm(bench: Bench) -> (Ending, Int) {
  branch = trace_bench(bench, 1500)[1]
  (branch.ending, branch.beam.length())
}

test "the laser's side stops a beam, all along its length" {
  (column, ending, length) = each(
    (6, Ending.detected("PD2"), 700_000),
    (7, Ending.blocked("LD1"), 513_000),
    (8, Ending.blocked("LD1"), 488_000),
    (9, Ending.blocked("LD1"), 463_000),
    (10, Ending.blocked("LD1"), 438_000),
    (11, Ending.detected("PD2"), 575_000),
  )
  expect end_of_arm(arm_down(column)) == (ending, length)
}

test "the laser's back stops a beam" {
  bench = arm_with([("E3", fold, :east), ("J3", fold, :north)])
  expect end_of_arm(bench) == (Ending.blocked("LD1"), 713_000)
}

test "a beam that only just touches the laser goes past" {
  (position, ending, length) =
    each((13_500, Ending.escaped, 751_000), (13_499, Ending.clipped("LD1"), 526_499))
  bench = arm_with([("E6", :stage(Stage { load: :left, position }), :east)])
  expect end_of_arm(bench) == (ending, length)
}

test "the bolting plan doesn't warn of a beam that the laser stops" {
  plan = Plan {
    bench: sketch([
      ("J10", :laser, :north),
      ("E10", fold, :east),
      ("E14", fold, :south),
      ("L14", fold, :west),
    ]),
  }

  expect plan.branches().map(it => (it.ending, it.beam.length())) == [(:blocked("LD1"), 488_000)]
  expect warnings(plan) == ["The two paths don't both reach a detector."]
}

test "the page gives no difference for an arm that the laser stops" with test_tabs {
  tab = open_plan(Plan { bench: arm_down(8), pair: Pair { a: straight_through, b: off("BS1") } })
  expect tab.texts(css(".branches tr:has(.status) + tr > *"))[1..6]
    == ["Stopped by LD1", "1/2", "488.000 mm", "20.000 mm", "498.634 mm"]
  expect tab.texts(css(".path.side-b span")) == ["Stopped by LD1"] and difference(tab) == ""
}

test "the page doesn't advise bolting the stage beyond the laser" with test_tabs {
  bench = sketch([
    ("J10", :laser, :east), ("J14", :splitter, :west), ("J20", :mirror(false), :west),
    ("B14", fold, :south), ("B8", fold, :east), ("P14", :detector, :north),
    ("F8", :stage(Stage {}), :north),
  ])
  tab = open_plan(Plan {
    bench,
    pair: Pair { a: off("BS1", passes: 1), b: off("BS1") },
    target: Target { amount: 1000 },
  })

  expect advice(tab) == [
    "The stage runs out of travel",
    "At 50.000 mm, the difference is 349.822 mm short of the target.",
    "Slide to 50.000 mm",
  ]
}
