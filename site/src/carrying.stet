// The part that's being carried over the table. Nothing is saved until it's put down, so a drag
// that's interrupted leaves the plan as it was.
import widgets/toasts
import ./aiming { aimed_part }
import ./editor
import ./grid { Heading, Hole, Point, columns, rows }
import ./grip { Grip, Pixel }
import ./parts { Kind, Part }
import ./plan { Plan }
import ./selection

pub type Cargo = fresh(Kind) | lifted(name: Text, grip: Grip)

pub var cargo: Cargo? = none

// The hole that the part would stand over, or none while the pointer is off the table.
var over: Hole? = none
var turns = 0

pub live carried = carried_part()

pub live refusal = if @carried is some((name, part)) {
  editor.plan.bench.refusal(name, part)
} else {
  none
}

// The plan as it would be if the part were put down here.
pub live preview = previewed_plan()
pub live preview_branches = if @carried is none { editor.branches } else { @preview.branches() }

fn carried_part() -> (Text, Part)? {
  (name, unturned) = try part_over(try @cargo, try @over)
  var part = unturned
  for _ in 0..@turns { part = part.turned() }

  (name, editor.plan.bench.with_free_foot(name, part))
}

fn part_over(load: Cargo, hole: Hole) -> (Text, Part)? {
  match load {
    :fresh(kind) => (editor.plan.bench.unused_name(kind), aimed_part(kind, hole, editor.branches))
    :lifted(name, _) => (name, Part { ..(try editor.plan.bench.parts.get(name)), hole })
  }
}

fn previewed_plan() -> Plan {
  var plan = editor.plan
  if @carried is some((name, part)) {
    plan.bench.put(name, part) catch _ { return editor.plan }
  }

  plan
}

pub fn take_new(kind: Kind) {
  cancel()
  selection.clear()
  @cargo = :fresh(kind)
}

pub fn lift(name: Str, grip: Grip) {
  cancel()
  selection.select(name)
  @cargo = :lifted(name, grip)
  @over = editor.plan.bench.parts.get(name)?.hole
}

// The part that was lifted stays over its holes until the press has become a drag.
pub fn drag_to(pixel: Pixel, point: Point?) {
  if edit @cargo is some(:lifted(name, grip)) {
    grip.follow(pixel)
    part = editor.plan.bench.parts.get(name) else return
    if grip.is_drag { @over = point.map(it => grip.carry(part.hole, it)) }
  }
}

pub fn move_over(hole: Hole?) {
  if @cargo is not none { @over = hole }
}

// Someone who uses the keys has no pointer, so their part starts over the middle of the table.
pub const middle = Hole { column: columns / 2, row: rows / 2 }

pub fn nudge(heading: Heading) {
  next = @over?.moved(heading, 1) else middle
  if next.is_on_table() { move_over(next) }
}

// Eight turns bring any part back to where it began.
pub fn turn(steps: Int) { @turns = (@turns + steps).floor_mod(8) }

pub fn has_lifted(name: Str) -> Bool { @cargo is some(:lifted(lifted, _)) and lifted == name }

// A new part that can't go here stays in hand, and one that was lifted goes back to its holes.
pub fn put_down() {
  if @refusal is some(why) {
    toasts.show(why.message(), kind: :warning)
  } else if @carried is some((name, _)) {
    selection.select(name)
    bench = @preview.bench
    editor.change(it => it.bench = bench)
    Window.focus("part-{name}")
    cancel()
  }

  if @cargo is some(:lifted(_, _)) { cancel() }
}

// A part that was lifted goes back to its holes, and a new one stays in hand, off the table.
pub fn hold_back() {
  if @cargo is some(:fresh(_)) { @over = none } else { cancel() }
}

pub fn cancel() {
  @cargo = none
  @over = none
  @turns = 0
}
