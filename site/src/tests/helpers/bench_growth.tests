// Builds benches for generated tests. Parts that were scattered at random would seldom be lit, so
// each one is put in the way of a beam that was escaping.
import ../../bench { Bench }
import ../../grid { Heading }
import ../../parts { Block, Kind, Part, Stage }
import ../../sketch { sketch }
import ../../tracing { trace_bench }

pub type Piece =
  | fold
  | retro
  | splitter
  | detector
  | glass(Block)
  | stage(Stage)
  | stray(Kind, Heading)

pub type Gap = Int where 1 <= it <= 5
pub data Growth { piece: Piece, branch: u8, gap: Gap, turns_left: Bool }

pub fn grow(steps: [Growth]) -> Bench {
  var bench = sketch([("I12", :laser, :east)])
  for step in steps { add(edit bench, step) }

  bench
}

pub fn add(edit bench: Bench, step: Growth) {
  escaping = trace_bench(bench, 1500).filter(branch => branch.ending == :escaped)
  if escaping.is_empty() { return }
  leg = escaping[Int(step.branch) % escaping.size].beam.legs.last() else return
  head_on = leg.heading.opposite()
  angled = if step.turns_left { head_on } else { leg.heading.right() }
  (kind, facing) = match step.piece {
    :fold => (Kind.mirror(true), angled)
    :retro => (Kind.mirror(false), head_on)
    :splitter => (Kind.splitter, angled)
    :detector => (Kind.detector, head_on)
    :glass(block) => (Kind.glass(block), head_on)
    :stage(stage) => (Kind.stage(stage), head_on)
    :stray(stray, heading) => (stray, heading)
  }

  name = bench.unused_name(kind)
  hole = leg.from.nearest_hole().moved(leg.heading, step.gap)
  bench.put(name, bench.with_free_foot(name, Part { kind, hole, facing })) catch _ { return }
}
