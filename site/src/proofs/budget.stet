// Lemmas for the budget's claims. What the slips add up to along the two routes is regrouped by
// part, and each part's term is then a straight line in its own slip.
part of budget

spec fn exact_branch_gain(branch: Branch, name: Text, toward: Heading) -> Int {
  exact_gain(branch.beam.route, name, toward)
    + if branch.ending == :detected(name) { branch.beam.heading.cosine(toward) } else { 0 }
}

// What each micrometre of a part's slip adds to B − A.
spec data Leverage { east: Int, south: Int, thicker: Int }

spec fn leverage(plan: Plan, a: Branch, b: Branch, name: Text, part: Part) -> Leverage {
  air = index(plan.light, none)
  crossings = b.beam.route.count(it => it.part == name) - a.beam.route.count(it => it.part == name)
  Leverage {
    east: (exact_branch_gain(b, name, :east) - exact_branch_gain(a, name, :east)) * air,
    south: (exact_branch_gain(b, name, :south) - exact_branch_gain(a, name, :south)) * air,
    thicker: crossings * glass_adds(part.kind, plan.light),
  }
}

spec fn Leverage.on(self, slip: Slip) -> Int {
  @east * slip.shift.x + @south * slip.shift.y + @thicker * slip.thicker
}

spec fn Leverage.most(self, placing: Int, glass: Int) -> Int {
  @east.abs() * placing + @south.abs() * placing + @thicker.abs() * glass
}

spec fn exact_share(plan: Plan, a: Branch, b: Branch, name: Text) -> Int {
  part = plan.bench.parts.get(name) else return 0
  leverage(plan, a, b, name, part)
    .most(part.placing else plan.tolerances.placing, plan.tolerances.glass)
}

spec fn total_of(plan: Plan, a: Branch, b: Branch, names: [Text]) -> Int {
  names.sum(name => exact_share(plan, a, b, name))
}

proof fn one_more_slip_on_a_route(
  plan: Plan,
  route: [Visit],
  slips: Slips,
  name: Text,
  part: Part,
  slip: Slip,
) {
  require plan.bench.parts.get(name) == part and not slips.has(name)

  claim route.sum(visit => added_at(plan, visit, slips.with_entry(name, slip)))
    == route.sum(visit => added_at(plan, visit, slips))
      + exact_gain(route, name, :east) * index(plan.light, none) * slip.shift.x
      + exact_gain(route, name, :south) * index(plan.light, none) * slip.shift.y
      + route.count(it => it.part == name) * glass_adds(part.kind, plan.light) * slip.thicker

  visit = route.last() else return
  one_more_slip_on_a_route(plan, route[..route.size - 1], slips, name, part, slip)
  one_more_slip_at(plan, visit, slips, name, part, slip)
}

proof fn one_more_slip_at(
  plan: Plan,
  visit: Visit,
  slips: Slips,
  name: Text,
  part: Part,
  slip: Slip,
) {
  require plan.bench.parts.get(name) == part and not slips.has(name)

  claim added_at(plan, visit, slips.with_entry(name, slip))
    == added_at(plan, visit, slips)
      + gain_at(visit, name, :east) * index(plan.light, none) * slip.shift.x
      + gain_at(visit, name, :south) * index(plan.light, none) * slip.shift.y
      + if visit.part == name { glass_adds(part.kind, plan.light) * slip.thicker } else { 0 }
}

proof fn one_more_slip_on_a_branch(
  plan: Plan,
  branch: Branch,
  slips: Slips,
  name: Text,
  part: Part,
  slip: Slip,
) {
  require plan.bench.parts.get(name) == part and not slips.has(name)

  claim added_to(plan, branch, slips.with_entry(name, slip))
    == added_to(plan, branch, slips)
      + exact_branch_gain(branch, name, :east) * index(plan.light, none) * slip.shift.x
      + exact_branch_gain(branch, name, :south) * index(plan.light, none) * slip.shift.y
      + branch.beam.route.count(it => it.part == name) * glass_adds(part.kind, plan.light)
        * slip.thicker

  one_more_slip_on_a_route(plan, branch.beam.route, slips, name, part, slip)
}

proof fn one_more_slip(
  plan: Plan,
  a: Branch,
  b: Branch,
  slips: Slips,
  name: Text,
  part: Part,
  slip: Slip,
) {
  require plan.bench.parts.get(name) == part and not slips.has(name)

  claim out_by(plan, a, b, slips.with_entry(name, slip))
    == out_by(plan, a, b, slips) + leverage(plan, a, b, name, part).on(slip)

  one_more_slip_on_a_branch(plan, a, slips, name, part, slip)
  one_more_slip_on_a_branch(plan, b, slips, name, part, slip)
}

proof fn product_is_bounded(factor: Int, value: Int, most: Int) {
  require value.abs() <= most

  claim (factor * value).abs() <= factor.abs() * most
}

proof fn slip_is_bounded(lever: Leverage, slip: Slip, placing: Int, glass: Int) {
  require slip.shift.x.abs() <= placing
    and slip.shift.y.abs() <= placing
    and slip.thicker.abs() <= glass

  claim lever.on(slip).abs() <= lever.most(placing, glass)

  // The three errors are independent, so each is bounded by itself.
  product_is_bounded(lever.east, slip.shift.x, placing)
  product_is_bounded(lever.south, slip.shift.y, placing)
  product_is_bounded(lever.thicker, slip.thicker, glass)
}

// Just the slips of these parts.
spec fn among(slips: Slips, names: [Text]) -> Slips {
  claim every name: Text {
    result.get(name) == if names.has(name) { slips.get(name) } else { none }
  }

  name = names.last() else return SpecMap<Text, Slip>()
  rest = among(slips, names[..names.size - 1])
  if slips.get(name) is some(slip) { rest.with_entry(name, slip) } else { rest }
}

spec fn are_parts(plan: Plan, names: [Text]) -> Bool {
  every i, name in names { plan.bench.parts.has(name) and not names[..i].has(name) }
}

proof fn no_slips_add_nothing(plan: Plan, route: [Visit]) {
  claim route.sum(visit => added_at(plan, visit, SpecMap<Text, Slip>())) == 0
}

proof fn some_parts_are_bounded(plan: Plan, a: Branch, b: Branch, slips: Slips, names: [Text]) {
  require are_within_tolerances(plan, slips) and are_parts(plan, names)

  claim out_by(plan, a, b, among(slips, names)).abs() <= total_of(plan, a, b, names)

  no_slips_add_nothing(plan, a.beam.route)
  no_slips_add_nothing(plan, b.beam.route)
  name = names.last() else return
  rest = names[..names.size - 1]
  part = plan.bench.parts.get(name) else return
  slip = slips.get(name) else return
  some_parts_are_bounded(plan, a, b, slips, rest)
  one_more_slip(plan, a, b, among(slips, rest), name, part, slip)
  slip_is_bounded(
    leverage(plan, a, b, name, part),
    slip,
    part.placing else plan.tolerances.placing,
    plan.tolerances.glass,
  )
  prove leverage(plan, a, b, name, part).on(slip).abs() <= exact_share(plan, a, b, name)
}

proof fn only_parts_count(plan: Plan, route: [Visit], slips: Slips, others: Slips) {
  require every name, _ in plan.bench.parts { slips.get(name) == others.get(name) }

  claim route.sum(visit => added_at(plan, visit, slips))
    == route.sum(visit => added_at(plan, visit, others))

  if route.size > 0 {
    only_parts_count(plan, route[..route.size - 1], slips, others)
  }
}

proof fn no_placing_is_worse(plan: Plan, a: Branch, b: Branch, slips: Slips) {
  require are_within_tolerances(plan, slips)

  claim out_by(plan, a, b, slips).abs() <= total_of(plan, a, b, plan.bench.parts.keys())

  names = plan.bench.parts.keys()
  some_parts_are_bounded(plan, a, b, slips, names)
  only_parts_count(plan, a.beam.route, slips, among(slips, names))
  only_parts_count(plan, b.beam.route, slips, among(slips, names))
}

// It's at the end of each tolerance, on the side that lengthens B − A.
spec fn worst_slip(lever: Leverage, placing: Tolerance, glass: Tolerance) -> Slip {
  claim lever.on(result) == lever.most(placing, glass)
  claim result.shift.x.abs() <= placing
    and result.shift.y.abs() <= placing
    and result.thicker.abs() <= glass

  Slip {
    shift: Point {
      x: if lever.east < 0 { -placing } else { placing },
      y: if lever.south < 0 { -placing } else { placing },
    },
    thicker: if lever.thicker < 0 { -glass } else { glass },
  }
}

spec fn worst_for(plan: Plan, a: Branch, b: Branch, name: Text) -> Slip? {
  part = try plan.bench.parts.get(name)
  worst_slip(
    leverage(plan, a, b, name, part),
    part.placing else plan.tolerances.placing,
    plan.tolerances.glass,
  )
}

spec fn worst_slips(plan: Plan, a: Branch, b: Branch, names: [Text]) -> Slips {
  claim every name: Text {
    result.get(name) == if names.has(name) { worst_for(plan, a, b, name) } else { none }
  }

  name = names.last() else return SpecMap<Text, Slip>()
  rest = worst_slips(plan, a, b, names[..names.size - 1])
  if worst_for(plan, a, b, name) is some(slip) { rest.with_entry(name, slip) } else { rest }
}

proof fn the_worst_is_out_by_all(plan: Plan, a: Branch, b: Branch, names: [Text]) {
  require are_parts(plan, names)

  claim out_by(plan, a, b, worst_slips(plan, a, b, names)) == total_of(plan, a, b, names)

  no_slips_add_nothing(plan, a.beam.route)
  no_slips_add_nothing(plan, b.beam.route)
  name = names.last() else return
  rest = names[..names.size - 1]
  part = plan.bench.parts.get(name) else return
  slip = worst_for(plan, a, b, name) else return
  the_worst_is_out_by_all(plan, a, b, rest)
  one_more_slip(plan, a, b, worst_slips(plan, a, b, rest), name, part, slip)
  prove leverage(plan, a, b, name, part).on(slip) == exact_share(plan, a, b, name)
}

proof fn total_is_the_worst_case(plan: Plan, a: Branch, b: Branch, total: Int) {
  require total == total_of(plan, a, b, plan.bench.parts.keys())

  claim is_the_worst_case(plan, a, b, total)

  prove every slips: Slips {
    if are_within_tolerances(plan, slips) { out_by(plan, a, b, slips).abs() <= total }
  } by {
    no_placing_is_worse(plan, a, b, slips)
  }

  worst = worst_slips(plan, a, b, plan.bench.parts.keys())
  the_worst_is_out_by_all(plan, a, b, plan.bench.parts.keys())
  prove are_within_tolerances(plan, worst) and out_by(plan, a, b, worst) == total
}
