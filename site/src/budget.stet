// The most by which B − A could be out on the real bench, and which parts are to blame.
import ./beam { Branch, Visit }
import ./gain { exact_gain, gain, gain_at }
import ./grid { Heading, Point }
import ./light { Light }
import ./misplacing {
  Slip, Slips, added_at, added_to, are_within_tolerances, glass_adds, index, is_the_worst_case,
  out_by,
}
import ./parts { Kind, Part }
import ./plan { Plan, detected_branch }
import ./promises/terms { lights_both_paths }
import ./tolerances { Tolerance }

part proofs/budget

// The most that one part could add to the difference or take from it, in picometres.
pub data Share { part: Text, picometres: Int }

// `total` is the ± figure, in picometres.
pub data Budget { total: Int, shares: List<Share> }

// It's none unless both paths reach a detector among these branches.
pub fn error_budget(plan: Plan, branches: [Branch]) -> Budget? {
  claim (result is not none) == lights_both_paths(plan, branches)
  claim if result is some(it) {
    plan.pair is some(pair)
      and detected_branch(branches, pair.a) is some(a)
      and detected_branch(branches, pair.b) is some(b)
      and is_the_worst_case(plan, a, b, it.total)
  }

  claim if result is some(it) {
    it.total >= 0 and it.total == it.shares.sum(share => share.picometres)
  }

  pair = try plan.pair
  a = try detected_branch(branches, pair.a)
  b = try detected_branch(branches, pair.b)
  var shares = List<Share>()
  names = plan.bench.parts.keys()
  for i, name in names {
    invariant shares.sum(it => it.picometres) == total_of(plan, a, b, names[..i])
    invariant every share in shares { share.picometres > 0 }

    picometres = share_of(plan, a, b, name)
    if picometres > 0 { shares.push(Share { part: name, picometres }) }
  }

  // A name is two letters and a number, and MR2 comes before MR10.
  shares.sort_by(it => (-it.picometres, it.part.first_bytes(2), it.part.size, it.part[..]))
  total = shares.sum(it => it.picometres)
  proof total_is_the_worst_case(plan, a, b, total)
  Budget { total, shares }
}

// A part is in one place, so its meetings with both paths are netted before their size is taken.
fn share_of(plan: Plan, a: Branch, b: Branch, name: Text) -> Int {
  claim result >= 0 and result == exact_share(plan, a, b, name)

  part = plan.bench.parts.get(name) else panic("it's on the bench")
  east = branch_gain(b, name, :east) - branch_gain(a, name, :east)
  south = branch_gain(b, name, :south) - branch_gain(a, name, :south)
  crossings = meetings(b.beam.route, name) - meetings(a.beam.route, name)
  placing = part.placing else plan.tolerances.placing
  prove east == exact_branch_gain(b, name, :east) - exact_branch_gain(a, name, :east)
  prove south == exact_branch_gain(b, name, :south) - exact_branch_gain(a, name, :south)
  air = plan.light.surrounding_index()
  prove air == index(plan.light, none)
  (east * air).abs() * placing
    + (south * air).abs() * placing
    + (crossings * slowing_by(part.kind, plan.light)).abs() * plan.tolerances.glass
}

// Its route's gain, and that of its last leg if the part is its detector.
fn branch_gain(branch: Branch, name: Str, toward: Heading) -> Int {
  at_the_end = if branch.ending == :detected(name) { branch.beam.heading.cosine(toward) } else { 0 }
  gain(branch.beam.route, name, toward) + at_the_end
}

fn meetings(route: [Visit], name: Str) -> Int { route.count(visit => visit.part == name) }

// Thicker glass takes the place of what's around it, so only the difference in index counts.
fn slowing_by(kind: Kind, light: Light) -> Int {
  claim result == glass_adds(kind, light)

  match kind {
    :glass(block) => light.index_in(block.material) - light.surrounding_index()
    :splitter => light.index_in(:bk7) - light.surrounding_index()
    else => 0
  }
}
