import ../editor
import ../plan { Side, detected_branch }
import ../pulse
import ./part_art { drawn }

// The pulse's pieces, wherever they've got to on the table.
pub view Pulses() {
  travelled = pulse.travelled else return
  places =
    Set.of(editor.branches.filter_map(it => it.beam.place_after(travelled, editor.plan.light)))

  for i, place in places.keys() key i {
    <circle class="pulse" cx={drawn(place.x)} cy={drawn(place.y)} r="4.5"/>
  }
}

// When each path's pulse arrives, as an oscilloscope would show it, and when B's should.
pub view Arrivals() {
  <svg class="arrivals" viewBox="0 0 340 56" role="img" aria-label="When the two pulses arrive">
    <path class="axis" d="M0 50H340"/>
    <Peaks/>
  </svg>
}

view Peaks() {
  pair = editor.plan.pair else return
  first = detected_branch(editor.branches, pair.a) else return
  difference = editor.difference else return
  a = first.beam.optical_length(editor.plan.light)
  (b, wanted) = (a + difference, a + editor.plan.target.picometres())

  // A target that's far off would squeeze both pulses into one, so that's left off the scale.
  shows_target = 0 <= wanted <= 2 * max(a, b)
  span = max(max(a, b), if shows_target { wanted } else { 0 })

  if shows_target {
    <g class="wanted" transform="translate({across(wanted, span)})">
      <path d="M0 15V54"/><text y="11">"target"</text>
    </g>
  }
  <Peak side={:a} x={across(a, span)}/>
  <Peak side={:b} x={across(b, span)}/>
  if pulse.travelled is some(travelled) {
    <path class="sweep" d="M{across(travelled, span)} 0V56"/>
  }
}

fn across(length: Int, span: Int) -> F64 { (20.0 + 290.0 * F64(length) / F64(span)).round_to(1) }

view Peak(side: Side, x: F64) {
  <path
    class="peak side-{side.name}"
    transform="translate({x})"
    d="M-13 50C-4 50-4 20 0 20S4 50 13 50"
  />
}
