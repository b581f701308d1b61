// What a search range and its clear part promise.
import ../beam { Branch }
import ../paths { LightPath }
import ../plan { Plan, detected_branch }
import ../search { Readings }
import ../solver { Proposal }
import ./terms { is_allowed, is_within_travel, keeps_every_mirror }

// The reading is within the travel. A and B go there as they do in `lit`, by the same routes to the
// same detectors, and every mirror of `lit` is kept.
pub spec fn is_clear(plan: Plan, lit: [Branch], reading: Int) -> Bool {
  is_within_travel(plan.bench, reading)
    and plan.pair is some(pair)
    and if plan.branches_at(reading) is some(there) {
      keeps_every_mirror(lit, there)
        and has_its_route(pair.a, lit, there)
        and has_its_route(pair.b, lit, there)
    }
}

spec fn has_its_route(path: LightPath, lit: [Branch], there: [Branch]) -> Bool {
  detected_branch(lit, path) is some(was) and any now in there {
    now.beam.route == was.beam.route and now.ending == was.ending
  }
}

// One of these readings is out of travel, or loses a path or a mirror of `lit`.
pub spec fn is_cut_off(plan: Plan, lit: [Branch], from: Int, to: Int) -> Bool {
  any reading in from..=to { not is_allowed(plan, lit, reading) }
}

// All of it is clear. Where it ends short of the range, the way to the next mark isn't.
pub spec fn is_the_clear_part(
  plan: Plan,
  lit: [Branch],
  range: Readings,
  clear: Readings,
  step: Int,
) -> Bool {
  (every reading in clear.from..=clear.to { is_clear(plan, lit, reading) })
    and (clear.from == range.from or is_cut_off(plan, lit, clear.from - step, clear.from - 1))
    and (clear.to == range.to or is_cut_off(plan, lit, clear.to + 1, clear.to + step))
}

// The slide from the exact answer to either end makes up the figure, and a step less wouldn't.
pub spec fn just_makes_up(figure: Int, range: Readings, proposal: Proposal, step: Int) -> Bool {
  (exact, rate) = (proposal.exact_reading(), proposal.rate.abs())
  0 <= (exact - range.from) * rate - figure < step * rate
    and 0 <= (range.to - exact) * rate - figure < step * rate
}
