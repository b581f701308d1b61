// How a path is known again after the bench has changed.
import json { Json }
import ./beam { Branch, Visit }
import ./bench { Bench }

// `passes` is how often the path goes through this same splitter first, since it last reflected off
// any. That's all that tells a Michelson's two arms apart.
pub data Reflection { splitter: Text, passes: Size = 0 }

// A path goes straight through every splitter that it doesn't reflect off. So those can come and
// go, and needn't be listed.
pub type LightPath = reflects_off(List<Reflection>) | lost_for_good

pub Reflection is Json
pub LightPath is Json

pub fn path_of(branch: Branch) -> LightPath {
  claim keeps_to(branch, result)

  :reflects_off(reflections_on(branch.beam.route))
}

// The branch reflects off the path's splitters, in their order, and off no other.
pub spec fn keeps_to(branch: Branch, path: LightPath) -> Bool {
  path is :reflects_off(reflections)
    and reflections.map(it => it.splitter) == splitters_that_turn(branch.beam.route)
}

// Only a mirror or a splitter turns a beam.
spec fn splitters_that_turn(route: [Visit]) -> [Text] {
  route.filter(it => it.leaving != it.arriving and not it.is_mirror).map(it => it.part)
}

fn reflections_on(route: [Visit]) -> List<Reflection> {
  var reflections = List<Reflection>(), since = 0
  for i, visit in route {
    invariant reflections.map(it => it.splitter) == splitters_that_turn(route[..i])

    if visit.is_mirror or visit.leaving == visit.arriving { continue }
    passes = route[since..i].count(earlier => earlier.part == visit.part)
    reflections.push(Reflection { splitter: visit.part, passes })
    since = i + 1
  }

  reflections
}

// A name is used again once its part has gone, so a path mustn't wait for a splitter of that name.
pub fn LightPath.left_on(self, bench: Bench) -> LightPath {
  :reflects_off(reflections) = self else return self
  has_its_splitters = reflections.all(it => bench.parts.get(it.splitter)?.kind == :splitter)
  if has_its_splitters { self } else { :lost_for_good }
}

// The bench has every splitter that the path reflects off.
pub spec fn is_on(path: LightPath, bench: Bench) -> Bool {
  path is :reflects_off(reflections) and every reflection in reflections {
    bench.parts.get(reflection.splitter) is some(part) and part.kind == :splitter
  }
}
