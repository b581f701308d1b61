// Parts as they look from above. The drawing's unit is a millimetre, and each shape is drawn at the
// origin, facing east, and then put in its place.
import ../grid { Heading, Patch, Point }
import ../optics { Role, optics_of }
import ../parts { Part, Stage }

pub fn drawn(micrometres: Int) -> F64 { F64(micrometres) / 1000.0 }

pub view At(point: Point, facing: Heading = :east, children: view(), ...g) {
  <g transform="translate({drawn(point.x)} {drawn(point.y)}) rotate({facing.degrees})" ...>
    children()
  </g>
}

pub view Outline(patch: Patch, ...rect) {
  <rect
    x={patch.west * 25}
    y={patch.north * 25}
    width={(patch.east - patch.west + 1) * 25}
    height={(patch.south - patch.north + 1) * 25}
    rx="4"
    ...
  />
}

// All of a part that's drawn under the beam: its base, and the outline of each mount.
pub view Base(part: Part) {
  <At
    point={part.hole.center()}
    facing={if part.kind.has_foot() { part.foot } else { part.facing }}
  >
    match part.kind {
      :laser => <rect class="mount" x="-87" y="-12" width="99" height="24" rx="3"/>
      :glass(_) => <rect class="base" x="-34" y="-9" width="68" height="18" rx="4"/>
      :stage(stage) => <Slide stage={stage}/>
      else => <rect class="base" x="-8" y="-7.5" width="41" height="15" rx="7.5"/>
    }
  </At>
  for i, optic in optics_of("", part) key i {
    <At point={optic.center}>
      <rect class="mount" x="-12" y="-12" width="24" height="24" rx="3"/>
    </At>
  }
  if part.kind.has_foot() or part.kind is :stage(_) { <Screws part={part} hides_middle={true}/> }
}

pub view Screws(part: Part, hides_middle: Bool = false) {
  for i, screw in part.screws() key i {
    if hides_middle and screw == part.hole { continue }
    <At point={screw.center()} class="screw">
      <circle r="4.4"/>
      <path d="M2.2 0 1.1 1.9H-1.1L-2.2 0-1.1-1.9H1.1Z"/>
    </At>
  }
}

view Slide(stage: Stage) {
  reach = F64(stage.travel.reach * 25 + 10)
  half_travel = drawn(stage.travel.length) / 2.0
  carriage = half_travel - drawn(stage.position)
  half_width = if stage.load == :pair { 37.0 } else { 19.0 }

  <rect class="base" x={-reach} y="-36" width={2.0 * reach} height="72" rx="5"/>
  <path
    class="rail"
    d="M{-half_travel - 13.0} -10H{half_travel + 13.0}M{-half_travel - 13.0} 10H{half_travel + 13.0}"
  />
  <path class="spindle" d="M{-reach} 0H{carriage}"/>
  <rect class="thimble" x={-reach - 2.0} y="-5" width="20" height="10" rx="2"/>
  <rect
    class="carriage"
    x={carriage - 14.0}
    y={-half_width}
    width="28"
    height={2.0 * half_width}
    rx="3"
  />
}

// All of a part that's level with the beam.
pub view Optics(part: Part) {
  for i, optic in optics_of("", part) key i {
    <At point={optic.center} facing={optic.facing} class="optic"><Shape role={optic.role}/></At>
  }
}

view Shape(role: Role) {
  match role {
    :laser => {
      <rect class="laser" x="-83" y="-10" width="89" height="20" rx="3"/>
      <rect class="metal" x="6" y="-5" width="6" height="10" rx="1"/>
      <path class="fins" d="M-66-7V7M-61-7V7M-56-7V7M-51-7V7"/>
      <path class="hazard" d="M-24-6-17 6H-31Z"/>
    }
    :flat_mirror
      | :angled_mirror => <g transform="rotate({if role == :flat_mirror { 0 } else { 45 }})">
        <rect class="backing" x="-6" y="-11" width="5" height="22" rx="1"/>
        <rect class="silver" x="-2.4" y="-10" width="2.4" height="20"/>
      </g>
    :splitter => {
      <rect class="glass" x="-10" y="-10" width="20" height="20"/>
      <path class="coating" d="M-10 10 10-10"/>
    }
    :glass(block) => {
      thickness = drawn(block.thickness)
      <rect class="glass" x={-thickness / 2.0} y="-10" width={thickness} height="20"/>
    }
    :iris(opening) => <path
      class="leaves"
      d="M0-11V{-drawn(opening) / 2.0}M0 11V{drawn(opening) / 2.0}"
    />
    :detector => {
      <path class="detector" d="M1-10H-1A10 10 0 0 0-1 10H1Z"/>
      <rect class="silver" x="0" y="-5" width="2" height="10"/>
    }
    :dump => <path class="dump" d="M-10-10H11V-7L3-3.5 11 0 3 3.5 11 7V10H-10Z"/>
  }
}
