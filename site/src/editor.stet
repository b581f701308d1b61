// The plan that's open, and all that follows from it.
import storage
import extra/undo { History }
import ./budget { error_budget }
import ./examples { Example }
import ./exits { exits_during }
import ./plan { Plan }
import ./replaced { set_aside }
import ./search { search_for }
import ./solver { solve }

var history = History<Plan>.new()

// True while a slider is held or a title is typed, so that the whole of that is one step of Undo.
var is_in_a_step = false

// Undo would erase another tab's work, so that clears the history.
live slot = storage.slot("plan", Example.delay_line.plan(), on.outside_change: @history.clear())

// Undo doesn't outlast the page, so a plan that's replaced is kept here too.
live replaced_slot = storage.slot("replaced-plans", List<Plan>())

pub live replaced_plans = @replaced_slot.value
pub live plan = @slot.value
pub live branches = @plan.branches()
pub live difference = @plan.pair?.difference(@branches, @plan.light)
pub live budget = error_budget(@plan, @branches)
pub live solution = solve(@plan)
pub live search = search_for(@proposed_plan, @solution)

pub live search_exits = if @search is some(it) {
  exits_during(@proposed_plan, it.range)
} else {
  Set()
}

pub live is_unreadable = @slot.is_unreadable
pub live can_undo = @history.can_undo()
pub live can_redo = @history.can_redo()

// This stays the same while the slider is pulled, so the search isn't worked out again.
live proposed_plan = if @solution is :proposed(it)
    and @plan.bench.slid_to(it.position) is some(bench) {
  Plan { ..@plan, bench }
} else {
  @plan
}

// Makes a change as one step of Undo, and saves it.
pub fn change(make_change: fn(edit Plan), is_ongoing: Bool = false) {
  var changed = copy @slot.value
  make_change(edit changed)
  save(changed.with_pair_settled(), is_ongoing: is_ongoing)
}

fn save(changed: Plan, is_ongoing: Bool = false) {
  if changed == @slot.value { return }
  if not (is_ongoing and @is_in_a_step) { @history.record(@slot.value) }
  @is_in_a_step = is_ongoing
  @slot.set(changed)
}

pub fn open(opened: Plan) {
  leaving = copy @slot.value
  @replaced_slot.change(plans => set_aside(edit plans, leaving))
  save(opened.with_pair_settled())
}

// Slides it to the nearest mark.
pub fn set_stage(position: Int, is_ongoing: Bool = false) {
  division = @slot.value.bench.stage()?.stage.division else return
  slid = @slot.value.bench.slid_to(division.round(position)) else return
  change(it => it.bench = slid, is_ongoing: is_ongoing)
}

pub fn end_step() { @is_in_a_step = false }

pub fn undo() {
  end_step()
  var earlier = copy @slot.value
  if @history.undo(edit earlier) { @slot.set(earlier) }
}

pub fn redo() {
  var later = copy @slot.value
  if @history.redo(edit later) { @slot.set(later) }
}
