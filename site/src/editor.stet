// The plan that's open, and all that follows from it.
import storage
import extra/undo { History }
import ./examples { Example }
import ./plan { Plan, likely_pair }

var history = History<Plan>.new()

// Undo would erase another tab's work, so that clears the history.
live slot = storage.slot("plan", Example.delay_line.plan(), on.outside_change: @history.clear())

pub live plan = @slot.value
pub live branches = @plan.branches()
pub live can_undo = @history.can_undo()
pub live can_redo = @history.can_redo()

// Makes a change as one step of Undo, and saves it. The first two branches to reach a detector
// become the pair. After that only the person changes the pair, so no figure changes its meaning.
pub fn change(make_change: fn(edit Plan)) {
  var changed = copy @slot.value
  make_change(edit changed)
  if changed.pair is none { changed.pair = likely_pair(changed.branches()) }
  if changed == @slot.value { return }
  @history.record(@slot.value)
  @slot.set(changed)
}

pub fn open(opened: Plan) { change(it => it = opened) }

pub fn undo() {
  var earlier = copy @slot.value
  if @history.undo(edit earlier) { @slot.set(earlier) }
}

pub fn redo() {
  var later = copy @slot.value
  if @history.redo(edit later) { @slot.set(later) }
}
