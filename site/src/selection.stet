// The part that's selected, and what can be done to it.
import widgets/toasts
import ./editor
import ./grid { Heading }
import ./parts { Kind, Part }
import ./tolerances { Tolerance }

var selected_name: Text? = none

// Undo, or another tab, may have taken the part away.
pub live selected = named_part(@selected_name)

fn named_part(wanted: Text?) -> (Text, Part)? {
  name = try wanted
  (name, try editor.plan.bench.parts.get(name))
}

pub fn select(name: Str) { @selected_name = name }

pub fn clear() { @selected_name = none }

// A long part that has no room to turn by a quarter may still have room to turn by a half.
pub fn turn() {
  (name, part) = @selected else return
  put_first_that_fits(name, [part.turned(), part.turned().turned()])
}

pub fn turn_back() {
  (name, part) = @selected else return
  put_first_that_fits(name, [part.turned_back(), part.turned_back().turned_back()])
}

pub fn swing_foot() {
  (name, part) = @selected else return
  feet = [part.foot.right(), part.foot.opposite(), part.foot.left()]
  put_first_that_fits(name, feet.map(foot => Part { ..part, foot }))
}

pub fn nudge(heading: Heading) {
  (name, part) = @selected else return
  moved = Part { ..part, hole: part.hole.moved(heading, 1) }
  put_first_that_fits(name, [editor.plan.bench.with_free_foot(name, moved)])
}

pub fn refit(kind: Kind) {
  (name, part) = @selected else return
  put_first_that_fits(name, [Part { ..part, kind }])
}

pub fn set_placing(placing: Tolerance?) {
  (name, part) = @selected else return
  put_first_that_fits(name, [Part { ..part, placing }])
}

pub fn remove() {
  (name, _) = @selected else return
  editor.change(it => it.bench.remove(name))
}

// If none of them fits, this tells the person what's wrong with the first.
fn put_first_that_fits(name: Str, choices: [Part]) {
  part = choices.first_where(it => editor.plan.bench.refusal(name, it) is none) else choices[0]
  var bench = copy editor.plan.bench
  bench.put(name, part) catch refusal { return toasts.show(refusal.message(), kind: :warning) }
  editor.change(it => it.bench = bench)
}
