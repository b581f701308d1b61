// Advice to bolt the stage further along its own line, either to reach the target or to cover the
// search range.
import ./bench { Bench }
import ./grid { Heading, pitch }
import ./intact { error_if_intact, fullest_reading, keeps_what_is_lit }
import ./parts { Kind, Part, Stage }
import ./plan { Plan }
import ./promises/of_rebolting { is_sound_advice, moves_only_the_stage }
import ./promises/of_solver { bounces_off_stage, is_within_a_division_per_bounce }
import ./promises/terms { division_of, is_intact }
import ./search { Coverage, Search, search_for }
import ./solver { Proposal, solve }
import ./tracing { trace_bench }
import ./units { divide_to_nearest }

// The bench with its stage bolted some holes further along, and set on target there.
pub data Rebolting { holes: Int, toward: Heading, bench: Bench }

// For a target that's out of travel, this looks for the holes that bring it nearest to mid-travel.
pub fn rebolting_to_reach(plan: Plan, proposal: Proposal) -> Rebolting? {
  claim if result is some(it) { is_sound_advice(plan, it) }

  travel = try plan.bench.stage()?.stage.travel.length
  centered = divide_to_nearest(proposal.ideal - travel / 2, pitch)
  first_rebolting(plan, proposal, [0, -1, 1, -2, 2].map(extra => centered + extra), _ => true)
}

// The holes that would cover the range: those nearest mid-travel, and then the fewest.
pub fn rebolting_to_cover(plan: Plan, proposal: Proposal, search: Search) -> Rebolting? {
  claim if result is some(it) {
    is_sound_advice(plan, it) and is_covered(Plan { ..plan, bench: it.bench })
  }

  // The load has to go through the same places from any holes, so they're no help with the beam.
  if search.coverage != :cut_by_travel { return none }
  travel = try plan.bench.stage()?.stage.travel.length
  most = travel / pitch
  var choices = List.filled_by(2 * most + 1, i => i - most)
  choices.retain(holes => search.range.to - travel <= holes * pitch <= search.range.from)
  choices.sort_by(holes => ((proposal.position - holes * pitch - travel / 2).abs(), holes.abs()))
  first_rebolting(plan, proposal, choices, bench => is_covered(Plan { ..plan, bench }))
}

fn is_covered(plan: Plan) -> Bool { search_for(plan, solve(plan))?.coverage == Coverage.covered }

// Bolts the stage each of these numbers of holes further back, until one is on target and will do.
fn first_rebolting(
  plan: Plan,
  proposal: Proposal,
  choices: [Int],
  will_do: fn(Bench) -> Bool,
) -> Rebolting? {
  claim if result is some(it) { is_sound_advice(plan, it) and will_do(it.bench) }

  mounted = try plan.bench.stage()
  backward = mounted.backward()
  (fullest, kept) = fullest_reading(plan, mounted.stage)
  for holes in choices {
    position = proposal.ideal - holes * pitch
    if not mounted.stage.can_read(position) { continue }
    var moved = plan
    kind = Kind.stage(Stage { ..mounted.stage, position })
    part = Part { ..mounted.part, kind, hole: mounted.part.hole.moved(backward, holes) }
    moved.bench.put(mounted.name, part) catch _ { continue }
    :proposed(there) = solve(moved) else continue
    bench = moved.bench.slid_to(there.position) else continue
    branches = trace_bench(bench, plan.light.radius())
    is_intact_there = error_if_intact(plan, kept, branches) is not none
    if there.verdict == :on_target and is_intact_there and will_do(bench) {
      proof keeps_what_is_lit(plan, fullest, kept, branches)
      toward = if holes < 0 { backward.opposite() } else { backward }
      advice = Rebolting { holes: holes.abs(), toward, bench }
      prove moves_only_the_stage(plan.bench, advice)
      prove is_intact(plan, plan.branches(), branches)
      prove division_of(moved.bench) == division_of(plan.bench)
      prove bounces_off_stage(moved, branches) == bounces_off_stage(plan, branches)
      prove plan.error_of(branches) == there.error
        and is_within_a_division_per_bounce(moved, branches, there.error)
      prove plan.error_of(branches) is some(error)
        and is_within_a_division_per_bounce(plan, branches, error)
      return advice
    }
  }

  none
}
