// What advice to rebolt the stage promises.
import ../bench { Bench }
import ../parts { Part }
import ../plan { Plan }
import ../rebolting { Rebolting }
import ../tracing { trace_bench }
import ./of_solver { is_within_a_division_per_bounce }
import ./terms { is_intact }

// It moves only the stage, and keeps the routes and mirrors that are lit now. B − A is out by a
// division at most for each bounce.
pub spec fn is_sound_advice(plan: Plan, advice: Rebolting) -> Bool {
  there = trace_bench(advice.bench, plan.light.radius())
  moves_only_the_stage(plan.bench, advice)
    and is_intact(plan, plan.branches(), there)
    and plan.error_of(there) is some(error)
    and is_within_a_division_per_bounce(plan, there, error)
}

// The stage goes along its own line by the holes that the advice names, and gets a new reading.
pub spec fn moves_only_the_stage(bench: Bench, advice: Rebolting) -> Bool {
  was = bench.stage() else return false
  now = advice.bench.parts.get(was.name) else return false
  :stage(stage) = now.kind else return false
  advice.holes >= 0
    and (advice.toward == was.part.facing or advice.toward == was.part.facing.opposite())
    and now
      == Part { ..was.part, kind: now.kind, hole: was.part.hole.moved(advice.toward, advice.holes) }
    and (stage.load, stage.travel, stage.division)
      == (was.stage.load, was.stage.travel, was.stage.division)
    and every other: Text {
      other == was.name or advice.bench.parts.get(other) == bench.parts.get(other)
    }
}
