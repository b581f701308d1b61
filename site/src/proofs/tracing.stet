// Lemmas for the tracer's claims.
part of tracing

// Each of these lemmas follows one rule through a step, which keeps the proofs small.
pub proof fn step_keeps_one_line(beam: Beam, optics: [Optic], radius: Size) {
  require is_one_line(beam) and every optic in optics { optic.is_on_table() }

  claim if step(beam, optics, radius) returns next {
    match next {
      :ends(branch) => is_one_line(branch.beam) and start_of(branch.beam) == start_of(beam)
      :goes_on(onward) => is_one_line(onward) and start_of(onward) == start_of(beam)
      :forks(a, b) => is_one_line(a)
        and start_of(a) == start_of(beam)
        and is_one_line(b)
        and start_of(b) == start_of(beam)
    }
  }
}

proof fn step_keeps_a_true_route(beam: Beam, optics: [Optic], radius: Size) {
  require is_one_line(beam) and every optic in optics { optic.is_on_table() }
  require is_true_route(beam, optics, radius) and flights(beam).size == beam.route.size

  claim if step(beam, optics, radius) returns next {
    match next {
      :ends(branch) =>
        is_true_route(branch.beam, optics, radius) and is_true_end(branch, optics, radius)
      :goes_on(onward) =>
        is_true_route(onward, optics, radius) and flights(onward).size == onward.route.size
      :forks(a, b) => is_true_route(a, optics, radius)
        and flights(a).size == a.route.size
        and is_true_route(b, optics, radius)
        and flights(b).size == b.route.size
    }
  }
}

proof fn step_keeps_true_lengths(beam: Beam, optics: [Optic], radius: Size, bench: Bench) {
  require beam.at.is_on_table() and every optic in optics { optic.is_on_table() }
  require has_true_lengths(beam, bench) and every optic in optics { is_mounted(optic, bench) }

  claim if step(beam, optics, radius) returns next {
    match next {
      :ends(branch) => has_true_lengths(branch.beam, bench) and ends_over_its_hole(branch, bench)
      :goes_on(onward) => has_true_lengths(onward, bench)
      :forks(a, b) => has_true_lengths(a, bench) and has_true_lengths(b, bench)
    }
  }

  ray = Ray { from: beam.at, heading: beam.heading, radius }
  (optic, _) = first_in_the_way(ray, optics) else return
  step_grows(beam, optics, radius, optic)
  if step(beam, optics, radius) returns next {
    match next {
      :ends(_) => {}
      :goes_on(onward) => growth_keeps_true_lengths(beam, onward, optic, bench)
      :forks(a, b) => {
        // Each half is a beam that has gone on.
        growth_keeps_true_lengths(beam, a, optic, bench)
        growth_keeps_true_lengths(beam, b, optic, bench)
      }
    }
  }
}

proof fn step_grows(beam: Beam, optics: [Optic], radius: Size, optic: Optic) {
  require beam.at.is_on_table() and every other in optics { other.is_on_table() }
  require first_in_the_way(Ray { from: beam.at, heading: beam.heading, radius }, optics)
      is some((met, _))
    and met == optic

  claim if step(beam, optics, radius) returns :goes_on(onward) { grows_by(beam, onward, optic) }
  claim if step(beam, optics, radius) returns :forks(a, b) {
    grows_by(beam, a, optic) and grows_by(beam, b, optic)
  }
}

// The optic's own thickness of this glass.
spec fn glass_of(optic: Optic, material: Material) -> Int {
  match optic.role {
    :glass(block) if block.material == material => block.thickness
    :splitter if material == :bk7 => 20_000
    else => 0
  }
}

// Between the two, the beam has visited this optic, and its legs have grown as the optic calls for.
spec fn grows_by(before: Beam, after: Beam, optic: Optic) -> Bool {
  visit = after.route.last() else return false
  after.route == before.route + [visit]
    and start_of(after) == start_of(before)
    and (visit.part, visit.arriving, visit.leaving) == (optic.part, before.heading, after.heading)
    and (optic.role != :angled_mirror
      or reflects_at_45(optic.facing, before.heading, after.heading))
    and length_of(after.legs) - length_of(before.legs)
      == offset(before.at, optic.center, before.heading)
        + offset(optic.center, after.at, after.heading)
    and every material: Material {
      length_in(after.legs, material) - length_in(before.legs, material)
        == glass_of(optic, material)
    }
}

proof fn growth_keeps_true_lengths(before: Beam, after: Beam, optic: Optic, bench: Bench) {
  require has_true_lengths(before, bench)
    and is_mounted(optic, bench)
    and grows_by(before, after, optic)

  claim has_true_lengths(after, bench)

  visit = after.route[before.route.size]
  prove detour(bench, visit)
    == along(optic.center, before.heading) - along(optic.center, after.heading)
  prove every material: Material {
    glass_crossed(bench, visit, material) == glass_of(optic, material)
  }
}
