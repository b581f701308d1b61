// Follows the laser through every splitter, until each branch has ended.
import ./beam { Beam, Branch, Ending, whole_share }
import ./bench { Bench }
import ./course { flights, is_one_line, is_true_end, is_true_route, reflects_at_45, start_of }
import ./grid { Heading, Point, offset, table_depth, table_width }
import ./lengths {
  along, detour, ends_over_its_hole, glass_crossed, has_true_lengths, is_mounted, length_in,
  length_of, starts_at,
}
import ./light { Material }
import ./optics { Optic, Ray, cube_side, first_in_the_way, optics_on }

part proofs/tracing

// Light can go round between two mirrors for ever. So a branch reaches the bounce limit after this
// many optics, or at a splitter once its share can't be halved again.
pub const max_bounces = 60

pub fn trace_bench(bench: Bench, radius: Size) -> List<Branch> {
  claim terminates

  // An old plan is traced as it's read, so this mustn't fail. It goes max_bounces calls deep.
  claim never panics except ["deep recursion"]
  claim every branch in result { ends_as_it_says(branch, optics_on(bench), radius) }
  claim every branch in result { is_one_line(branch.beam) }
  claim result.is_empty() or any _, laser in bench.parts {
    laser.kind == :laser and every branch in result { starts_at(branch.beam, laser) }
  }

  // Each bounce is recorded as one, and no mount is skipped on the way to another or to the edge.
  claim every branch in result {
    is_true_route(branch.beam, optics_on(bench), radius)
      and is_true_end(branch, optics_on(bench), radius)
  }

  // Its lengths are what the holes and the glass on its route call for.
  claim every branch in result {
    has_true_lengths(branch.beam, bench) and ends_over_its_hole(branch, bench)
  }

  // No light goes missing: the branches' shares add up to all that left the laser.
  claim if any _, part in bench.parts { part.kind == :laser } { total_share(result) == whole_share }

  optics = optics_on(bench)
  laser = optics.first_where(optic => optic.role is :laser) else return []
  follow(Beam { at: laser.center, heading: laser.facing }, optics, radius, proof_only(bench))
}

spec fn ends_as_it_says(branch: Branch, optics: [Optic], radius: Size) -> Bool {
  at = branch.beam.at
  match branch.ending {
    :detected(name) => any optic in optics {
      optic.part == name and optic.role is :detector and is_within(at, optic.center, 5000 - radius)
    }
    :clipped(name) => any optic in optics { optic.part == name and optic.covers(at, radius) }
    :blocked(name) => any optic in optics {
      optic.part == name and optic.catches_all(at, branch.beam.heading, radius)
    }
    :escaped => match branch.beam.heading {
      :east => at.x == table_width
      :south => at.y == table_depth
      :west => at.x == 0
      :north => at.y == 0
    }
    :bounce_limit(name) => any optic in optics {
      optic.part == name
        and optic.covers(at, radius)
        and (branch.beam.route.size >= 60 or (optic.role is :splitter and branch.beam.share < 2))
    }
  }
}

spec fn is_within(a: Point, b: Point, distance: Int) -> Bool {
  -distance <= a.x - b.x <= distance and -distance <= a.y - b.y <= distance
}

spec fn total_share(branches: [Branch]) -> Int { branches.sum(branch => branch.beam.share) }

fn follow(take beam: Beam, optics: [Optic], radius: Size, bench: ProofOnly<Bench>) -> List<Branch> {
  proved require every optic in optics { optic.is_on_table() and is_mounted(optic, bench) }
  proved require is_one_line(beam) and has_true_lengths(beam, bench)
  proved require is_true_route(beam, optics, radius) and flights(beam).size == beam.route.size
  claim terminates
  claim every branch in result {
    ends_as_it_says(branch, optics, radius)
      and start_of(branch.beam) == start_of(old beam)
      and is_one_line(branch.beam)
      and is_true_route(branch.beam, optics, radius)
      and is_true_end(branch, optics, radius)
      and has_true_lengths(branch.beam, bench)
      and ends_over_its_hole(branch, bench)
  }

  claim total_share(result) == old beam.share
  claim followed(old beam, optics, radius) is some(all) and all == result
  decreases max(0, max_bounces - beam.route.size)

  proof step_keeps_one_line(beam, optics, radius)
  proof step_keeps_a_true_route(beam, optics, radius)
  proof step_keeps_true_lengths(beam, optics, radius, bench)
  match step(beam, optics, radius) {
    :ends(branch) => [branch]
    :goes_on(onward) => follow(onward, optics, radius, bench)
    :forks(through, turned) =>
      follow(through, optics, radius, bench) + follow(turned, optics, radius, bench)
  }
}

pub spec fn is_over_the_table(beam: Beam, optics: [Optic]) -> Bool {
  beam.at.is_on_table() and every optic in optics { optic.is_on_table() }
}

// What `follow` gives, for proofs that compare two traces, since they can't look inside it.
pub spec fn followed(beam: Beam, optics: [Optic], radius: Size) -> [Branch]? {
  opaque

  decreases max(0, max_bounces - beam.route.size)

  if not is_over_the_table(beam, optics) { return none }
  match try next_step(beam, optics, radius) {
    :ends(branch) => [branch]
    :goes_on(onward) => followed(onward, optics, radius)
    :forks(a, b) => (try followed(a, optics, radius)) + (try followed(b, optics, radius))
  }
}

// This is only for proofs, to which it's none if the step doesn't return.
pub fn next_step(beam: Beam, optics: [Optic], radius: Size) -> Step? {
  proved require is_over_the_table(beam, optics)

  step(beam, optics, radius)
}

pub type Step = ends(Branch) | goes_on(Beam) | forks(through: Beam, turned: Beam)

// Takes the beam to the next thing that it meets.
pub fn step(take beam: Beam, optics: [Optic], radius: Size) -> Step {
  proved require beam.at.is_on_table() and every optic in optics { optic.is_on_table() }
  spec share = old beam.share
  spec visits = old beam.route.size + 1
  claim result is :ends(_) or visits <= max_bounces
  claim match result {
    :ends(branch) => branch.beam.share == share and ends_as_it_says(branch, optics, radius)
    :goes_on(onward) => onward.share == share and onward.route.size == visits
    :forks(a, b) => a.share + b.share == share and a.route.size == visits and b.route.size == visits
  }

  ray = Ray { from: beam.at, heading: beam.heading, radius }
  (optic, gap) =
    first_in_the_way(ray, optics) else return end(beam, distance_to_edge(ray), :escaped)
  to_center = ray.from.distance_to(optic.center, ray.heading)
  match optic.meet(ray) {
    :detected => return end(beam, to_center, :detected(optic.part))
    :clipped => return end(beam, gap, :clipped(optic.part))
    :blocked => return end(beam, gap, :blocked(optic.part))
    _ if beam.route.size >= max_bounces => return end(beam, gap, :bounce_limit(optic.part))
    :split(_) if beam.share < 2 => return end(beam, gap, :bounce_limit(optic.part))
    :split(turn) => return split(beam, optic, ray, turn)
    :reflected(turn) => {
      beam.advance(optic.distance_to_surface(ray, turn))
      beam.leave(optic.part, turn, is_mirror: true)
    }
    :slowed(block) => {
      beam.advance(to_center - block.thickness / 2)
      beam.advance(block.thickness, glass: block.material)
      beam.leave(optic.part, ray.heading)
    }
    :passed => {
      beam.advance(to_center)
      beam.leave(optic.part, ray.heading)
    }
  }

  :goes_on(beam)
}

fn end(take beam: Beam, distance: Int, ending: Ending) -> Step {
  beam.advance(distance)
  :ends(Branch { beam, ending })
}

// A splitter is a cube of N-BK7. Both halves cross a whole side's length of it, wherever they meet
// the coating.
fn split(take beam: Beam, cube: Optic, ray: Ray, turn: Heading) -> Step {
  proved require beam.at.is_on_table() and ray.from.is_on_table() and cube.is_on_table()

  to_face = ray.from.distance_to(cube.center, ray.heading) - cube_side / 2
  depth = cube.distance_to_surface(ray, turn) - to_face
  beam.advance(to_face)
  beam.advance(depth, glass: :bk7)

  var through = Beam { ..beam, share: beam.share - beam.share / 2, forks: beam.forks + "T" }
  through.leave(cube.part, ray.heading)
  through.advance(cube_side - depth, glass: :bk7)

  var turned = Beam { ..beam, share: beam.share / 2, forks: beam.forks + "R" }
  turned.leave(cube.part, turn)
  turned.advance(cube_side - depth, glass: :bk7)
  :forks(through, turned)
}

fn distance_to_edge(ray: Ray) -> Int {
  proved require ray.from.is_on_table()

  match ray.heading {
    :east => table_width - ray.from.x
    :south => table_depth - ray.from.y
    :west => ray.from.x
    :north => ray.from.y
  }
}
