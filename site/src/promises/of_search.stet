// What a search range and its clear part promise.
import ../beam { Branch }
import ../paths { LightPath }
import ../plan { Plan, detected_branch }
import ../search { Readings }
import ../solver { Proposal }
import ./terms { is_allowed, is_within_travel, keeps_every_mirror }

// The reading is within the travel. A and B go there as they do in `kept`, by the same routes to
// the same detectors, and no mirror of `kept` is lost.
pub spec fn is_clear(plan: Plan, kept: [Branch], reading: Int) -> Bool {
  is_within_travel(plan.bench, reading)
    and plan.pair is some(pair)
    and if plan.branches_at(reading) is some(there) {
      keeps_every_mirror(kept, there)
        and has_its_route(pair.a, kept, there)
        and has_its_route(pair.b, kept, there)
    }
}

spec fn has_its_route(path: LightPath, kept: [Branch], there: [Branch]) -> Bool {
  detected_branch(kept, path) is some(was) and any now in there {
    now.beam.route == was.beam.route and now.ending == was.ending
  }
}

// One of these readings is out of travel, or loses a path or a mirror of `kept`.
pub spec fn is_cut_off(plan: Plan, kept: [Branch], from: Int, to: Int) -> Bool {
  any reading in from..=to { not is_allowed(plan, kept, reading) }
}

// All of it is clear. Where it ends short of the range, the way to the next mark isn't.
pub spec fn is_the_clear_part(
  plan: Plan,
  kept: [Branch],
  range: Readings,
  clear: Readings,
  step: Int,
) -> Bool {
  (every reading in clear.from..=clear.to { is_clear(plan, kept, reading) })
    and (clear.from == range.from or is_cut_off(plan, kept, clear.from - step, clear.from - 1))
    and (clear.to == range.to or is_cut_off(plan, kept, clear.to + 1, clear.to + step))
}

// The slide from the exact answer to either end makes up the figure, and a step less wouldn't.
pub spec fn just_makes_up(figure: Int, range: Readings, proposal: Proposal, step: Int) -> Bool {
  (exact, rate) = (proposal.exact_reading(), proposal.rate.abs())
  0 <= (exact - range.from) * rate - figure < step * rate
    and 0 <= (range.to - exact) * rate - figure < step * rate
}
