// What the printed plan tells the person with the hex key.
import fields { Fields }
import ./beam { Branch }
import ./bench { Bench }
import ./exits { Exit, exit_of, exits_during }
import ./on_target { is_on_target_as_drawn }
import ./parts { Kind, Part }
import ./plan { Plan }
import ./promises/of_solver { is_under_half_of, is_within_a_division_per_bounce }
import ./promises/terms { division_of }
import ./search { Readings, search_for }
import ./solver { Solution, solve }
import ./units { mm }
import ./wording { error_text, exit_warning, orientation_text, search_exit_warning, search_warning }

pub data Instruction { part: Text, over: Text, screws: Text, orientation: Text, setting: Text }

pub Instruction is Fields

// Parts are aligned one after another along the beam, so they're listed as the light meets them.
// The laser is first, and any that no light reaches are last.
pub fn instructions(plan: Plan) -> List<Instruction> {
  lit = plan.branches().flat_map(parts_met)
  var parts = plan.bench.parts.map((name, part) => (copy name, part))
  parts.sort_by(((name, part)) => if part.kind == :laser {
    -1
  } else {
    lit.find(name) else lit.size
  })

  parts.map(((name, part)) => Instruction {
    part: "{part.kind.title()} {name}",
    over: part.hole.label(),
    screws: part.screws().sorted_by(it => (it.row, it.column)).map(it => it.label()).join(", "),
    orientation: orientation_text(part),
    setting: [setting(part.kind), own_placing(part)].filter(it => it != "").join(". "),
  })
}

fn parts_met(branch: Branch) -> List<Text> {
  var names = branch.beam.route.map(visit => visit.part)
  if branch.ending is :detected(name) | :clipped(name) | :blocked(name) { names.push(name) }
  names
}

fn setting(kind: Kind) -> Text {
  match kind {
    :glass(block) => "{block.material.label}, {mm(block.thickness)} thick"
    :iris(opening) => "Open to {mm(opening)}"
    :splitter => "20 mm cube, 50:50"
    :stage(stage) => {
      reading = "{mm(stage.position)} of {stage.travel.length / 1000}"
      "{stage.load.label}, at {reading}. Division {stage.division.label()}"
    }
    else => ""
  }
}

fn own_placing(part: Part) -> Text { "Own placing ± {mm(part.placing else return "")}" }

pub fn screw_count(bench: Bench) -> Int { bench.parts.values().sum(part => part.screws().size) }

// What someone should know before they build it. Branches that end alike share one warning.
pub fn warnings(plan: Plan) -> List<Text> {
  // Nobody is told to search a reading at which a beam leaves the table, without being told where.
  claim if search_for(plan, solve(plan)) is some(search) {
    names_every_exit(plan, search.range, result)
  }

  var found = List<Text>()
  solution = solve(plan)
  if target_warning(plan, solution) is some(warning) { found.push(warning) }
  searched = search_for(plan, solution)
  if searched is some(search) and search_warning(search) is some(warning) { found.push(warning) }
  for warning in plan.branches().filter_map(beam_warning) {
    if not found.has(warning) { found.push(warning) }
  }

  range = searched?.range else return found
  prove search_for(plan, solve(plan)) is some(search) and search.range == range
  with_search_exits(found, plan, range)
}

spec fn names_every_exit(plan: Plan, range: Readings, found: [Text]) -> Bool {
  every reading in range.from..=range.to {
    if plan.without_marks().branches_at(reading) is some(there) {
      every branch in there {
        if exit_of(branch) is some(exit) { is_warned_of(exit, found) }
      }
    }
  }
}

spec fn is_warned_of(exit: Exit, found: [Text]) -> Bool {
  found.has(exit_warning(exit)) or found.has(search_exit_warning(exit))
}

// A place that's already named isn't named again.
fn with_search_exits(take found: List<Text>, plan: Plan, range: Readings) -> List<Text> {
  claim names_every_exit(plan, range, result)

  exits = exits_during(plan, range)
  for exit in exits {
    invariant every done in exits { _rest.has(done) or is_warned_of(done, found) }

    if not found.has(exit_warning(exit)) { found.push(search_exit_warning(exit)) }
  }

  found
}

// Half a micrometre, in picometres. The plan gives B − A to the micrometre, and doesn't warn of
// less than this, even if there's no stage to be on target.
const least_error_to_warn_of = 500_000

fn target_warning(plan: Plan, solution: Solution) -> Text? {
  proved require solve(plan) returns _ and solution == solve(plan)

  // Nobody builds a bench that misses its target without being told.
  claim if result is none {
    plan.error_of(plan.branches()) is some(error)
      and (is_under_half_of(1, error)
        or is_within_a_division_per_bounce(plan, plan.branches(), error))
  }

  // Nor is anybody told of the error that's left where the solver has put the stage on target.
  claim if solution is :proposed(it)
      and it.verdict == :on_target
      and plan.bench.stage()?.stage.position == it.position {
    result is none
  }

  error = plan.error_of(plan.branches()) else return "The two paths don't both reach a detector."
  prove if solution is :proposed(it) and is_on_target_as_drawn(plan, solution, error) {
    2 * error.abs() <= it.rate.abs() * division_of(plan.bench)
  }

  if is_on_target_as_drawn(plan, solution, error) or error.abs() < least_error_to_warn_of {
    return none
  }

  "As drawn, the difference is {error_text(error)}."
}

fn beam_warning(branch: Branch) -> Text? {
  match branch.ending {
    :escaped => exit_warning(try exit_of(branch))
    :clipped(name) => "A beam is clipped by {name}."
    :bounce_limit(name) => "Light is still going round at {name}, where tracing stopped."
    :detected(_) | :blocked(_) => none
  }
}
