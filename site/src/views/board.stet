// The table as it's edited: the drawing, with a handle over each part.
import page
import ../carrying
import ../editor
import ../grid { Patch, Point, columns, rows }
import ../grip { Grip, Pixel }
import ../parts { Part }
import ../selection
import ./branch_table
import ./part_art { Optics, Outline }
import ./pinch { PinchFrame }
import ./pulse_art { Pulses }
import ./table_art { BeamLine, TableArt, drawing_width, margin }

pub view Board() {
  <PinchFrame>
    <TableArt
      id="board"
      plan={carrying.preview}
      branches={carrying.preview_branches}
      role="group"
      aria-label="Parts and beams"
      on.pointerdown={selection.clear()}
    >
      if editor.branches.first_where(it => it.beam.forks == branch_table.pointed_at)
          is some(branch) {
        <BeamLine beam={branch.beam} class="pointed-at"/>
      }
      <Pulses/>
      for name, part in carrying.preview.bench.parts key name { <Handle name={name} part={part}/> }
      if carrying.refusal is not none and carrying.carried is some((_, part)) {
        <g class="refused"><Optics part={part}/><Outline patch={part.footprint()}/></g>
      }
      if carrying.cargo is some(:fresh(_)) { <LandingArea/> }
    </TableArt>
  </PinchFrame>
}

// The presses here are kept from the frame, which would pan the table.
view Handle(name: Str, part: Part) {
  // Tab selects each part that it passes, so the settings need a way of their own.
  fn go_to_settings() {
    selection.select(name)
    Window.focus("inspector")
  }

  <Outline
    patch={part.footprint()}
    id="part-{name}"
    class="handle"
    role="button"
    tabindex="0"
    aria-label="{part.kind.title()} {name}"
    aria-pressed={selection.selected?.0 == name}
    on.focus={selection.select(name)}
    on.keydown.enter.prevent={go_to_settings()}
    on.keydown.space.prevent={go_to_settings()}
    on.pointerdown={
      event.stop_propagation()
      pinch.add(event)
      if not pinch.is_on and event.button == 0 and point_under(event) is some(point) {
        carrying.lift(name, Grip { pixel: pixel_of(event), point })
      }
    }
    on.pointermove={
      if carrying.has_lifted(name) { carrying.drag_to(pixel_of(event), point_under(event)) }
    }
    on.pointerup={if carrying.has_lifted(name) { carrying.put_down() }}
    on.pointercancel={carrying.cancel()}
  />
}

// While a new part is in hand, this covers the table and its handles.
view LandingArea() {
  <Outline
    patch={Patch { west: 0, north: 0, east: columns - 1, south: rows - 1 }}
    class="landing-area"
    on.pointerdown={
      event.stop_propagation()
      pinch.add(event)
      carry_under(event)
    }
    on.pointermove={carry_under(event)}
    on.pointerleave={carrying.move_over(none)}
    on.pointerup={if event.button == 0 { carrying.put_down() }}
  />
}

// Brings a new part under the pointer.
pub fn carry_under(pointer: PointerEvent) {
  if not pinch.is_on { carrying.move_over(point_under(pointer)?.nearest_hole()) }
}

fn pixel_of(pointer: PointerEvent) -> Pixel { Pixel { x: pointer.client_x, y: pointer.client_y } }

// It's none beyond the table, and beyond the frame, which hides some of a table that's zoomed in.
pub fn point_under(pointer: PointerEvent) -> Point? {
  (x, y) = (pointer.client_x, pointer.client_y)
  frame = try page.rect("#board-frame")
  if not (0.0 <= x - frame.x <= frame.width and 0.0 <= y - frame.y <= frame.height) { return none }
  drawing = try page.rect("#board")
  scale = drawing_width / drawing.width
  point = Point { x: on_table((x - drawing.x) * scale), y: on_table((y - drawing.y) * scale) }
  if point.nearest_hole().is_on_table() { point } else { none }
}

// From millimetres in the drawing, with its margin, to micrometres on the table.
fn on_table(from_corner: F64) -> Int { ((from_corner - margin) * 1000.0).floor().to_int_clamped() }
