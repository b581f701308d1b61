// All that a person has decided. It's what is saved, and what Undo goes back through.
import json { Json }
import ./beam { Branch }
import ./bench { Bench }
import ./lengths { optical_length_is_reach, optical_length_of, optical_reach, starts_at }
import ./light { Light }
import ./marks { Division }
import ./old_plans { PlanV1 }
import ./optics { optics_named, optics_on }
import ./paths { LightPath, is_on, keeps_to, path_of }
import ./tolerances { Tolerances }
import ./tracing { trace_bench }
import ./units { Target }

// The two paths to compare.
pub data Pair { a: LightPath, b: LightPath } where a != b or a == :lost_for_good

pub data Plan {
  title: Text = "Untitled bench",
  bench: Bench,
  light: Light = Light {},
  pair: Pair? = none,
  target: Target = Target {},
  tolerances: Tolerances = Tolerances {},
}

pub Pair is Json

pub Plan is Json {
  is_saved = true
  version = 2
  fn upgrade(take old: PlanV1) -> Plan { old.upgraded() }
}

pub fn Plan.branches(self) -> List<Branch> { trace_bench(@bench, @light.radius()) }

// The branches with the stage at this reading. It's none if no stage has a mark there.
pub fn Plan.branches_at(self, position: Int) -> List<Branch>? {
  trace_bench(try @bench.slid_to(position), @light.radius())
}

pub fn Plan.with_division(self, division: Division) -> Plan {
  Plan { ..self, bench: @bench.with_division(division) }
}

// A real stage slides through the readings between its marks too, so the search judges the beam on
// this plan, whose stage can stop at any micrometre.
pub fn Plan.without_marks(self) -> Plan {
  claim if @bench.stage() is some(it) {
    every reading in 0..=it.stage.travel.length { result.bench.slid_to(reading) is not none }
  }

  @with_division(:um1)
}

// At a mark that two divisions share, the trace is the same with either.
pub proof fn division_changes_no_trace(plan: Plan, division: Division, mark: Int) {
  claim if plan.branches_at(mark) returns some(branches)
      and plan.with_division(division).branches_at(mark) returns some(same) {
    identical(branches, same)
  }

  slid = plan.bench.slid_to(mark) else return
  other = plan.bench.with_division(division).slid_to(mark) else return
  if optics_on(slid) returns here and optics_on(other) returns there {
    prove slid.parts.keys() == other.parts.keys()

    flat_map_same(
      slid.parts.keys(),
      name => optics_named(slid, name),
      other.parts.keys(),
      name => optics_named(other, name),
    )
    prove identical(here, there)
  }
}

// The difference between the two paths among these branches, less the target.
pub fn Plan.error_of(self, branches: [Branch]) -> Int? {
  pair = try @pair
  (try pair.difference(branches, @light)) - @target.picometres()
}

// The first two branches to reach a detector become the pair. After that the pair stays with those
// paths until the person picks others.
pub fn Plan.with_pair_settled(self) -> Plan {
  claim identical(result, Plan { ..self, pair: result.pair })
  claim if @pair is some(was) {
    result.pair is some(now) and every side: Side {
      now.path(side) == if is_on(was.path(side), @bench) { was.path(side) } else { :lost_for_good }
    }
  }

  pair = @pair else return Plan { ..self, pair: likely_pair(@branches()) }
  Plan { ..self, pair: Pair { a: pair.a.left_on(@bench), b: pair.b.left_on(@bench) } }
}

pub table Side | letter: Str {
  a            | "A"
  b            | "B"
}

pub fn Pair.path(self, side: Side) -> read LightPath {
  if side == :a { @a } else { @b }
}

// The branch that has this side's letter, however it ends. It's none while the path is lost.
pub fn Pair.branch(self, side: Side, branches: [Branch]) -> Branch? {
  claim if result is some(found) { branches.has(found) and keeps_to(found, @path(side)) }
  claim (result is none) == every branch in branches { path_of(branch) != @path(side) }

  branches.first_where(branch => path_of(branch) == @path(side))
}

pub fn Pair.of(a: Branch, b: Branch) -> Pair { Pair { a: path_of(a), b: path_of(b) } }

pub fn Pair.swapped(self) -> Pair { Pair { a: @b, b: @a } }

// Choosing the branch that the other side has swaps the two.
pub fn Pair.choosing(self, side: Side, path: LightPath) -> Pair {
  match side {
    :a => if path == @b { @swapped() } else { Pair { a: path, b: @b } }
    :b => if path == @a { @swapped() } else { Pair { a: @a, b: path } }
  }
}

pub fn detected_branch(branches: [Branch], path: LightPath) -> Branch? {
  claim if result is some(found) {
    branches.has(found) and path_of(found) == path and found.ending is :detected(_)
  } else {
    every branch in branches { path_of(branch) != path or branch.ending is not :detected(_) }
  }

  branches.first_where(branch => branch.is_detected() and path_of(branch) == path)
}

// How much longer B is than A, in picometres. It's none unless both reach a detector.
pub fn Pair.difference(self, branches: [Branch], light: Light) -> Int? {
  // It's never for a branch that has taken a chosen path's place.
  claim if result is some(difference) {
    any a in branches {
      any b in branches {
        keeps_to(a, @a)
          and keeps_to(b, @b)
          and a != b
          and difference == b.beam.optical_length(light) - a.beam.optical_length(light)
      }
    }
  }

  a = try detected_branch(branches, @a)
  b = try detected_branch(branches, @b)
  b.beam.optical_length(light) - a.beam.optical_length(light)
}

// The difference that the page gives is the one that the holes, the stage's reading and the glass
// on the two routes call for.
pub proof fn difference_follows_from_the_holes(bench: Bench, light: Light, pair: Pair) {
  claim if trace_bench(bench, light.radius()) returns branches
      and pair.difference(branches, light) returns some(difference) {
    detected_branch(branches, pair.a) is some(a)
      and detected_branch(branches, pair.b) is some(b)
      and difference == optical_reach(bench, b, light) - optical_reach(bench, a, light)
  }

  if trace_bench(bench, light.radius()) returns branches {
    a = detected_branch(branches, pair.a) else return
    b = detected_branch(branches, pair.b) else return
    prove every _, laser in bench.parts {
      if starts_at(a.beam, laser) and starts_at(b.beam, laser) {
        optical_length_of(b.beam.legs, light) - optical_length_of(a.beam.legs, light)
          == optical_reach(bench, b, light) - optical_reach(bench, a, light)
      }
    } by {
      // Both lengths leave out the same laser, so it cancels.
      optical_length_is_reach(bench, a, laser, light)
      optical_length_is_reach(bench, b, laser, light)
    }
  }
}

// The brightest two branches that meet at a detector, or else any two that reach one. The shorter
// is A.
pub fn likely_pair(branches: [Branch]) -> Pair? {
  detected = branches.filter(it => it.is_detected()).sorted_by(it => -it.beam.share)
  meeting =
    detected.first_where(it => detected.count(other => other.ending == it.ending) > 1)?.ending
  candidates = detected.filter(it => meeting is none or meeting == it.ending)
  [first, second, ..] = candidates else return none
  pair = Pair.of(first, second)
  if first.beam.length() <= second.beam.length() { pair } else { pair.swapped() }
}
