// Where beams leave the table.
import ./beam { Branch }
import ./grid { Heading, pitch }
import ./leeway { end_of_exit_leeway }
import ./plan { Plan }
import ./promises/of_exits { has_every_exit, leaves_by }
import ./search { Readings }

// `line` is the row that a beam leaves by, or at the north or south edge the column. It's from 0.
pub data Exit { edge: Heading, line: Int }

pub fn exit_of(branch: Branch) -> Exit? {
  claim (result is none) == (branch.ending != :escaped)

  // It's the edge that the beam is heading for, and the line of holes that's nearest the beam.
  claim if result is some(exit) {
    across = if exit.edge is :east | :west { branch.beam.at.y } else { branch.beam.at.x }
    exit.edge == branch.beam.heading and exit.line * pitch <= across < (exit.line + 1) * pitch
  }

  if branch.ending != :escaped { return none }
  (edge, hole) = (branch.beam.heading, branch.beam.at.nearest_hole())
  Exit { edge, line: if edge is :east | :west { hole.row } else { hole.column } }
}

// Those of every micrometre of the range that's within the travel, as the reading rises.
pub fn exits_during(plan: Plan, range: Readings) -> Set<Exit> {
  claim has_every_exit(plan.without_marks(), range.from, range.to, result)
  claim every exit in result {
    any reading in range.from..=range.to { leaves_by(plan.without_marks(), reading, exit) }
  }

  exits_between(plan.without_marks(), range.from, range.to)
}

// It only traces the readings at which some beam may end differently.
fn exits_between(plan: Plan, from: Int, to: Int) -> Set<Exit> {
  claim has_every_exit(plan, from, to, result)
  claim every exit in result {
    any reading in from..=to { leaves_by(plan, reading, exit) }
  }

  var exits = Set<Exit>()
  last = min(to, plan.bench.stage()?.stage.travel.length else return exits)
  var next = max(from, 0)
  while next <= last {
    invariant next >= from and has_every_exit(plan, from, next - 1, exits)
    invariant every exit in exits {
      any reading in from..=to { leaves_by(plan, reading, exit) }
    }

    there = plan.branches_at(next) else panic("that's within the travel")
    add_exits(edit exits, there)
    next = end_of_exit_leeway(plan, next, last) + 1
  }

  exits
}

fn add_exits(edit exits: Set<Exit>, branches: [Branch]) {
  claim every exit: Exit {
    exits.has(exit) == ((old exits).has(exit) or any branch in branches { exit_of(branch) == exit })
  }

  for branch in branches {
    if exit_of(branch) is some(exit) { exits.add(exit) }
  }
}
