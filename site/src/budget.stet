// The most by which B − A could be out on the real bench, and which parts are to blame.
import ./beam { Branch, Visit }
import ./grid { Heading }
import ./light { Light }
import ./parts { Kind, Part }
import ./plan { Plan, detected_branch }

// The most that one part could add to the difference or take from it, in picometres.
pub data Share { part: Text, picometres: Int }

// `total` is the ± figure, in picometres.
pub data Budget { total: Int, shares: List<Share> }

// It's none unless both paths reach a detector among these branches.
pub fn error_budget(plan: Plan, branches: [Branch]) -> Budget? {
  pair = try plan.pair
  a = try detected_branch(branches, pair.a)
  b = try detected_branch(branches, pair.b)
  var shares = List<Share>()
  for name, part in plan.bench.parts {
    picometres = share_of(plan, a, b, name, part)
    if picometres > 0 { shares.push(Share { part: name, picometres }) }
  }

  // A name is two letters and a number, and MR2 comes before MR10.
  shares.sort_by(it => (-it.picometres, it.part.first_bytes(2), it.part.size, it.part[..]))
  Budget { total: shares.sum(it => it.picometres), shares }
}

// A part is in one place, so its meetings with both paths are netted before their size is taken.
fn share_of(plan: Plan, a: Branch, b: Branch, name: Str, part: Part) -> Int {
  east = gain(b, name, :east) - gain(a, name, :east)
  south = gain(b, name, :south) - gain(a, name, :south)
  crossings = meetings(b.beam.route, name) - meetings(a.beam.route, name)
  placing = part.placing else plan.tolerances.placing
  (east.abs() + south.abs()) * plan.light.surrounding_index() * placing
    + (crossings * slowing_by(part.kind, plan.light)).abs() * plan.tolerances.glass
}

// How many micrometres a branch gains for each that the part stands further that way.
fn gain(branch: Branch, name: Str, toward: Heading) -> Int {
  at_the_end = if branch.ending == :detected(name) { branch.beam.heading.cosine(toward) } else { 0 }
  branch.beam.route.sum(visit => gain_at(visit, name, toward)) + at_the_end
}

fn gain_at(visit: Visit, name: Str, toward: Heading) -> Int {
  if visit.part == name { visit.arriving.cosine(toward) - visit.leaving.cosine(toward) } else { 0 }
}

fn meetings(route: [Visit], name: Str) -> Int { route.count(visit => visit.part == name) }

// Thicker glass takes the place of what's around it, so only the difference in index counts.
fn slowing_by(kind: Kind, light: Light) -> Int {
  match kind {
    :glass(block) => light.index_in(block.material) - light.surrounding_index()
    :splitter => light.index_in(:bk7) - light.surrounding_index()
    else => 0
  }
}
