// The parts that are bolted to the table, by name.
import json { Json }
import ./grid { Heading }
import ./marks { Division }
import ./parts { Kind, Part, Stage }

pub type Refusal = off_table | in_the_way(name: Text) | only_one(name: Text)

pub type Bench { pub readonly parts: Map<Text, Part> }
  // These are also tested as a saved plan is read. The hole comes first, so that a wild number in
  // a file is refused before any sum is done with it.
  claim every _, part in @parts { part.hole.is_on_table() and part.footprint().is_on_table() }
  // allow(slow-guard): it stops at the first clash, and the table has room for 270 parts at most.
  claim every name, part in @parts {
    every other_name, other in @parts { name == other_name or can_stand_together(part, other) }
  }

pub Bench is Json

fn can_stand_together(a: Part, b: Part) -> Bool {
  not a.footprint().overlaps(b.footprint()) and not are_rivals(a.kind, b.kind)
}

// A bench has one laser and one stage at most.
fn are_rivals(a: Kind, b: Kind) -> Bool {
  (a is :laser and b is :laser) or (a is :stage(_) and b is :stage(_))
}

// Every screw goes in a hole that the table has, and no other mount uses or covers that hole.
pub proof fn every_screw_has_its_own_hole(bench: Bench, name: Text, other_name: Text) {
  require name != other_name
  claim if bench.parts.get(name) is some(part) {
    every screw in part.screws() { screw.is_on_table() }
  }

  claim if bench.parts.get(name) is some(part) and bench.parts.get(other_name) is some(other) {
    every screw in part.screws() {
      not other.screws().has(screw) and not other.footprint().has(screw)
    }
  }
}

pub fn Bench.new() -> Bench { Bench { parts: Map() } }

// Says why this part can't go on the bench, in place of any that has the same name.
pub fn Bench.refusal(self, name: Str, part: Part) -> Refusal? {
  claim (result is none) == @has_room(name, part)

  if not part.footprint().is_on_table() { return :off_table }
  for other_name, other in @parts {
    if other_name == name { continue }
    if are_rivals(part.kind, other.kind) { return :only_one(other_name) }
    if part.footprint().overlaps(other.footprint()) { return :in_the_way(other_name) }
  }

  none
}

pub spec fn Bench.has_room(self, name: Str, part: Part) -> Bool {
  part.footprint().is_on_table()
    and every other_name, other in @parts { other_name == name or can_stand_together(part, other) }
}

// Adds a part, or replaces the one that has this name.
pub fn Bench.put(edit self, name: Str, part: Part) {
  claim succeeds == old @has_room(name, part)
  claim if fails { identical(self, old self) } else { @parts.get(name) == part }
  claim every other: Text {
    other == name or @parts.get(other) == (old @parts).get(other)
  }

  if @refusal(name, part) is some(refusal) { fail refusal }
  @parts[name] = part
}

pub fn Bench.remove(edit self, name: Str) {
  claim not @parts.has(name)
  claim every other: Text {
    other == name or @parts.get(other) == (old @parts).get(other)
  }

  @parts.retain((other, _) => other != name)
}

// Swings the part's foot round to a free hole, if it has to and there is one.
pub fn Bench.with_free_foot(self, name: Str, part: Part) -> Part {
  for foot in [part.foot, part.foot.opposite(), part.foot.right(), part.foot.left()] {
    swung = Part { ..part, foot }
    if @refusal(name, swung) is none { return swung }
  }

  part
}

pub fn Bench.unused_name(self, kind: Kind) -> Text {
  claim not @parts.has(result)

  var number = 1
  loop {
    name = "{kind.prefix()}{number}"
    if not @parts.has(name) { return name }
    number += 1
  }
}

pub fn Bench.can_take_another(self, kind: Kind) -> Bool {
  not @parts.any((_, part) => are_rivals(kind, part.kind))
}

pub fn Refusal.message(self) -> Text {
  match self {
    :off_table => "That would hang over the edge of the table."
    :in_the_way(name) => "{name} already has one of those holes."
    :only_one(name) => "The table has {name}, and takes only one of those."
  }
}

pub data MountedStage { name: Text, part: Part, stage: Stage }

// The way that its load moves as the reading rises.
pub fn MountedStage.backward(self) -> Heading { @part.facing.opposite() }

pub fn Bench.stage(self) -> MountedStage? {
  claim (result is none) == every _, part in @parts { part.kind is not :stage(_) }
  claim if result is some(found) {
    @parts.get(found.name) == found.part and found.part.kind == :stage(found.stage)
  }

  for name, part in @parts {
    if part.kind is :stage(stage) { return MountedStage { name, part, stage } }
  }

  none
}

// The same bench with its stage at this reading. It's none if no stage has a mark there.
pub fn Bench.slid_to(self, position: Int) -> Bench? {
  claim (result is not none) == (@stage() is some(it) and it.stage.can_read(position))
  claim if result is some(slid) and @stage() is some(it) {
    slid.parts.get(it.name) == Part { ..it.part, kind: :stage(Stage { ..it.stage, position }) }
      and every other: Text {
        other == it.name or slid.parts.get(other) == @parts.get(other)
      }
  }

  claim if result is some(slid) { slid.parts.keys() == @parts.keys() }
  claim if result is some(slid) and @stage()?.stage.position == position { identical(slid, self) }

  MountedStage { name, part, stage } = try @stage()
  if not stage.can_read(position) { return none }
  if position == stage.position { return self }
  var parts = @parts
  parts[name] = Part { ..part, kind: :stage(Stage { ..stage, position }) }
  Bench { parts }
}

// The same bench with this division on its stage, if it has one.
pub fn Bench.with_division(self, division: Division) -> Bench {
  claim result.parts.keys() == @parts.keys()
  claim if @stage() is some(was) {
    result.stage() is some(now)
      and now.name == was.name
      and now.part == Part { ..was.part, kind: :stage(was.stage.with_division(division)) }
      and every other: Text {
        other == was.name or result.parts.get(other) == @parts.get(other)
      }
  } else {
    identical(result, self)
  }

  MountedStage { name, part, stage } = @stage() else return self
  var parts = copy @parts
  parts[name] = Part { ..part, kind: :stage(stage.with_division(division)) }
  Bench { parts }
}
