// The table as it's edited: the drawing, with a handle over each part.
import page
import extra/zoomable { Zoomable }
import ../carrying
import ../editor
import ../grid { Hole, Patch, columns, pitch, rows }
import ../parts { Part }
import ../selection
import ./branch_table
import ./part_art { Optics, Outline, drawn }
import ./pulse_art { Pulses }
import ./table_art { BeamLine, TableArt, drawing_width, margin }

pub view Board() {
  <Zoomable id="board-frame" label="Optical table" most={4.0}>
    <TableArt
      id="board"
      plan={carrying.preview}
      branches={carrying.preview_branches}
      role="group"
      aria-label="Parts and beams"
      on.pointerdown={selection.clear()}
    >
      if editor.branches.first_where(it => it.beam.forks == branch_table.pointed_at)
          is some(branch) {
        <BeamLine beam={branch.beam} class="pointed-at"/>
      }
      <Pulses/>
      for name, part in carrying.preview.bench.parts key name { <Handle name={name} part={part}/> }
      if carrying.refusal is not none and carrying.carried is some((_, part)) {
        <g class="refused"><Optics part={part}/><Outline patch={part.footprint()}/></g>
      }
      if carrying.cargo is some(:fresh(_)) { <LandingArea/> }
    </TableArt>
  </Zoomable>
}

// The presses here are kept from the frame, which would pan the table.
view Handle(name: Str, part: Part) {
  // Tab selects each part that it passes, so the settings need a way of their own.
  fn go_to_settings() {
    selection.select(name)
    Window.focus("inspector")
  }

  <Outline
    patch={part.footprint()}
    id="part-{name}"
    class="handle"
    role="button"
    tabindex="0"
    aria-label="{part.kind.title()} {name}"
    aria-pressed={selection.selected?.0 == name}
    on.focus={selection.select(name)}
    on.keydown.enter.prevent={go_to_settings()}
    on.keydown.space.prevent={go_to_settings()}
    on.pointerdown={
      event.stop_propagation()
      if event.button == 0 and hole_under(event) is some(grip) { carrying.lift(name, grip) }
    }
    on.pointermove={if carrying.has_lifted(name) { carrying.move_over(hole_under(event)) }}
    on.pointerup={if carrying.has_lifted(name) { carrying.put_down() }}
    on.pointercancel={carrying.cancel()}
  />
}

// While a new part is in hand, this covers the table and its handles.
view LandingArea() {
  <Outline
    patch={Patch { west: 0, north: 0, east: columns - 1, south: rows - 1 }}
    class="landing-area"
    on.pointerdown={
      event.stop_propagation()
      carrying.move_over(hole_under(event))
    }
    on.pointermove={carrying.move_over(hole_under(event))}
    on.pointerleave={carrying.move_over(none)}
    on.pointerup={if event.button == 0 { carrying.put_down() }}
  />
}

// It's none beyond the table, and beyond the frame, which hides some of a table that's zoomed in.
pub fn hole_under(pointer: PointerEvent) -> Hole? {
  (x, y) = (pointer.client_x, pointer.client_y)
  frame = try page.rect("#board-frame")
  if not (0.0 <= x - frame.x <= frame.width and 0.0 <= y - frame.y <= frame.height) { return none }
  drawing = try page.rect("#board")
  scale = drawing_width / drawing.width
  hole = Hole { column: holes_in((x - drawing.x) * scale), row: holes_in((y - drawing.y) * scale) }
  if hole.is_on_table() { hole } else { none }
}

fn holes_in(from_corner: F64) -> Int {
  ((from_corner - margin) / drawn(pitch)).floor().to_int_clamped()
}
