// Whatever is done to a bench, A and B are the paths that were chosen. This follows README.md with
// the plain tracer, and gives each splitter a number that no other ever has.
import json
import ../aiming { aimed_part }
import ../bench { Bench }
import ../examples { Example }
import ../grid { Hole }
import ../parts { Kind, Part }
import ../plan { Pair, Plan, Side }
import ../rebolting { rebolting_to_reach }
import ../solver { solve }
import ./helpers/bench_growth { Growth, grow }
import ./helpers/plain_tracer { PlainBranch, plain_trace }

data Meeting { splitter: Int, reflects: Bool }

// `chosen` has what A met when it was chosen, and then what B did.
data Session { plan: Plan, numbers: Map<Text, Int>, chosen: List<List<Meeting>> = [] }

fn Session.meetings(self, branch: PlainBranch) -> List<Meeting> {
  branch.beam.route.filter_map(visit => Meeting {
    splitter: try @numbers.get(visit.part),
    reflects: visit.leaving != visit.arriving,
  })
}

// Whether someone who had only the chosen path's meetings to steer by would go this way, and leave
// out none of its reflections.
fn is_steered_by(chosen: [Meeting], meetings: [Meeting]) -> Bool {
  var ahead: List<Meeting> = chosen
  for met in meetings {
    turn = ahead.find_where(it => it.reflects) else ahead.size
    at = ahead.find_where(it => it.splitter == met.splitter) else ahead.size
    if met.reflects != (at == turn and at < ahead.size) { return false }
    if met.reflects { ahead.remove_range(0, turn + 1) } else if at < turn { ahead.remove(at) }
  }

  not ahead.any(it => it.reflects)
}

fn Session.branch(self, side: Side, bench: Bench) -> PlainBranch? {
  plain_trace(bench, @plan.light.diameter)
    .first_where(it => is_steered_by(@chosen[Int(side)], @meetings(it)))
}

fn Session.difference(self, bench: Bench) -> Int? {
  (a, b) = (try @branch(:a, bench), try @branch(:b, bench))
  if a.ending is not :detected(_) or b.ending is not :detected(_) { return none }
  b.beam.optical_length(@plan.light) - a.beam.optical_length(@plan.light)
}

fn Session.expect_chosen_paths(self) {
  pair = @plan.pair else panic("the pair is never dropped")
  branches = @plan.branches()
  for side in Side.all {
    shown = pair.branch(side, branches)?.beam.route
    if plain_trace(@plan.bench, @plan.light.diameter).first_where(it => it.beam.route == shown)
        is some(branch) {
      expect @meetings(branch).filter(it => it.reflects)
        == @chosen[Int(side)].filter(it => it.reflects)
    }

    expect shown == @branch(side, @plan.bench)?.beam.route
  }

  expect pair.branch(:a, branches) is none or pair.branch(:a, branches) != pair.branch(:b, branches)
  expect pair.difference(branches, @plan.light) == @difference(@plan.bench)
  expect json.try_decode<Plan>(json.encode(@plan)) == @plan
}

fn Session.expect_advice_for_chosen_paths(self) {
  :proposed(proposal) = solve(@plan) else return
  target = @plan.target.picometres()
  slid = @plan.bench.slid_to(proposal.position) else panic("a proposal is within the travel")
  expect @difference(slid) == target + proposal.error
  if rebolting_to_reach(@plan, proposal) is some(moved) {
    expect @difference(moved.bench) is some(reached)
      and 2 * (reached - target).abs() <= proposal.rate.abs()
  }
}

// Any two branches, however they end.
fn Session.choose(edit self, first: u8, second: u8) -> Bool {
  (branches, plain) = (@plan.branches(), plain_trace(@plan.bench, @plan.light.diameter))
  if branches.size < 2 { return false }
  a = Int(first) % branches.size
  b = (a + 1 + Int(second) % (branches.size - 1)) % branches.size
  @plan.pair = Pair.of(branches[a], branches[b])
  @chosen = [@meetings(plain[a]), @meetings(plain[b])]
  true
}

// A hole that a beam runs over.
data Spot { branch: u8, leg: u8, holes: u8 }

fn Spot.hole(self, plan: Plan) -> Hole? {
  branches = plan.branches()
  if branches.is_empty() { return none }
  legs = branches[Int(@branch) % branches.size].beam.legs.filter(it => it.length > 50_000)
  if legs.is_empty() { return none }
  leg = legs[Int(@leg) % legs.size]
  leg.from.nearest_hole().moved(leg.heading, 1 + Int(@holes) % (leg.length / 25_000))
}

table Addition | kind: Kind {
  splitter     | :splitter
  dump         | :dump
  detector     | :detector
  fold         | :mirror(true)
  retro        | :mirror(false)
}

type Change = remove | remove_and_add_again | turn | move_aside | move_to(Spot) | move_back

type Step =
  | add(Addition, Spot)
  | add_splitter(Spot)
  | change(part: u8, Change)
  | change_splitter(splitter: u8, Change)
  | slide(u8)
  | choose(u8, u8)

fn Session.set_bench(edit self, bench: Bench) {
  @plan = Plan { ..@plan, bench }.with_pair_settled()
  @numbers.retain((name, _) => bench.parts.has(name))
  for name, part in bench.parts {
    if part.kind != :splitter or @numbers.has(name) { continue }
    used = @numbers.values() + @chosen.flat_map(path => path.map(it => it.splitter))
    @numbers[name] = (used.max() else 0) + 1
  }
}

fn Session.put(edit self, name: Str, part: Part) {
  var bench = copy @plan.bench
  bench.put(name, bench.with_free_foot(name, part)) catch _ { return }
  @set_bench(bench)
}

fn Session.add(edit self, kind: Kind, spot: Spot) {
  hole = spot.hole(@plan) else return
  @put(@plan.bench.unused_name(kind), aimed_part(kind, hole, @plan.branches()))
}

fn Session.change(edit self, names: [Text], pick: u8, change: Change, start: Bench) {
  if names.is_empty() { return }
  name = names[Int(pick) % names.size]
  part = copy @plan.bench.parts.get(name) else panic("it's on the bench")
  match change {
    :remove | :remove_and_add_again => {
      var bench = copy @plan.bench
      bench.remove(name)
      @set_bench(bench)
      if change != :remove { @put(name, part) }
    }
    :turn => @put(name, part.turned())
    :move_aside => @put(name, Part { ..part, hole: part.hole.moved(:south, 1).moved(:west, 1) })
    :move_to(spot) => @put(name, Part { ..part, hole: spot.hole(@plan) else return })
    :move_back => if start.parts.get(name) is some(was) { @put(name, was) }
  }
}

fn Session.take_step(edit self, step: Step, start: Bench) {
  match step {
    :add(addition, spot) => @add(addition.kind, spot)
    :add_splitter(spot) => @add(:splitter, spot)
    :change(pick, change) => @change(@plan.bench.parts.keys(), pick, change, start)
    :change_splitter(pick, change) => @change(@numbers.keys(), pick, change, start)
    :slide(reading) => @set_bench(@plan.bench.slid_to(Int(reading) * 196) else return)
    :choose(first, second) => _ = @choose(first, second)
  }
}

fn expect_paths_outlast(start: Plan, first: u8, second: u8, steps: [Step]) {
  var session = Session { plan: start, numbers: Map() }
  session.set_bench(start.bench)
  if not session.choose(first, second) { return }
  for step in steps {
    session.take_step(step, start.bench)
    session.expect_chosen_paths()
    session.expect_advice_for_chosen_paths()
  }
}

// 1 and 0 choose the two branches that each example comes with.
test "whatever is done to an example, A and B are the paths that were chosen" (steps: [Step; 8]) {
  set_time_limit(2m)
  expect_paths_outlast(Example.delay_line.plan(), 1, 0, steps)
  expect_paths_outlast(Example.michelson.plan(), 1, 0, steps)
  expect_paths_outlast(Example.walk_off.plan(), 1, 0, steps)
}

test "and so are any two branches of any bench" (
  growth: [Growth; 8],
  first: u8,
  second: u8,
  steps: [Step; 8],
) {
  set_time_limit(2m)
  bench = grow([Growth { piece: :splitter, branch: 0, gap: 4, turns_left: true }] + growth[..])
  expect_paths_outlast(Plan { bench }, first, second, steps)
}
