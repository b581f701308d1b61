// What the ± figure promises, in terms of where the parts really stand. This is for claims, and is
// never run.
import ./beam { Branch, Visit }
import ./grid { Point }
import ./lengths { along }
import ./light { Light, Material }
import ./parts { Kind }
import ./plan { Plan }

// How far a part stands from where it's drawn, and how much thicker its glass is, if it has any.
pub data Slip { shift: Point, thicker: Int }

// Each part has one slip, however often it's met.
pub type Slips = SpecMap<Text, Slip>

// However the parts stand within their tolerances, B − A by these routes is out by no more than
// this, and some such placing is out by all of it.
pub spec fn is_the_worst_case(plan: Plan, a: Branch, b: Branch, figure: Int) -> Bool {
  (every slips: Slips {
    if are_within_tolerances(plan, slips) { out_by(plan, a, b, slips).abs() <= figure }
  })
    and (any slips: Slips {
      are_within_tolerances(plan, slips) and out_by(plan, a, b, slips) == figure
    })
}

pub spec fn are_within_tolerances(plan: Plan, slips: Slips) -> Bool {
  every name, part in plan.bench.parts {
    placing = part.placing else plan.tolerances.placing
    slips.get(name) is some(slip)
      and slip.shift.x.abs() <= placing
      and slip.shift.y.abs() <= placing
      and slip.thicker.abs() <= plan.tolerances.glass
  }
}

// What the slips add to B − A by these routes, in picometres.
pub spec fn out_by(plan: Plan, a: Branch, b: Branch, slips: Slips) -> Int {
  added_to(plan, b, slips) - added_to(plan, a, slips)
}

// What they add to `optical_reach`, which is a sum over the parts' seats and their glass.
pub spec fn added_to(plan: Plan, branch: Branch, slips: Slips) -> Int {
  branch.beam.route.sum(visit => added_at(plan, visit, slips)) + added_at_end(plan, branch, slips)
}

pub spec fn added_at(plan: Plan, visit: Visit, slips: Slips) -> Int {
  part = plan.bench.parts.get(visit.part) else return 0
  slip = slips.get(visit.part) else return 0
  (along(slip.shift, visit.arriving) - along(slip.shift, visit.leaving)) * index(plan.light, none)
    + slip.thicker * glass_adds(part.kind, plan.light)
}

pub spec fn added_at_end(plan: Plan, branch: Branch, slips: Slips) -> Int {
  :detected(name) = branch.ending else return 0
  if not plan.bench.parts.has(name) { return 0 }
  slip = slips.get(name) else return 0
  along(slip.shift, branch.beam.heading) * index(plan.light, none)
}

pub spec fn glass_adds(kind: Kind, light: Light) -> Int {
  match kind {
    :glass(block) => index(light, block.material) - index(light, none)
    :splitter => index(light, Material.bk7) - index(light, none)
    else => 0
  }
}

// Of this glass, or of what's around the bench. A sum in a proof can't call code that may panic, so
// this goes by an optional, which is none if it does. The budget would then have panicked too.
pub spec fn index(light: Light, glass: Material?) -> Int { index_if_finite(light, glass) else 0 }

fn index_if_finite(light: Light, glass: Material?) -> Int? {
  if glass is some(material) { light.index_in(material) } else { light.surrounding_index() }
}
