// Plans as the page saved them while it knew a path by its forks alone.
import json { Json }
import ./beam { Branch }
import ./bench { Bench }
import ./light { Light }
import ./paths { LightPath, path_of }
import ./plan { Pair, Plan }
import ./tracing { trace_bench }
import ./units { Target }

pub data PairV1 { a: Text, b: Text } where a != b

pub data PlanV1 {
  title: Text = "Untitled bench",
  bench: Bench,
  light: Light = Light {},
  pair: PairV1? = none,
  target: Target = Target {},
}

pub PairV1 is Json
pub PlanV1 is Json

pub fn PlanV1.upgraded(self) -> Plan {
  pair = @pair?.among(trace_bench(@bench, @light.radius()))
  Plan { title: @title, bench: @bench, light: @light, pair, target: @target }
}

// Picks its two branches afresh, as a person would in the list.
fn PairV1.among(self, branches: [Branch]) -> Pair {
  neither = Pair { a: :lost_for_good, b: :lost_for_good }
  neither.choosing(:a, path_with(@a, branches)).choosing(:b, path_with(@b, branches))
}

// If no branch has those forks, there's no telling which splitters they were at.
fn path_with(forks: Str, branches: [Branch]) -> LightPath {
  path_of(branches.first_where(it => it.beam.forks == forks) else return :lost_for_good)
}
