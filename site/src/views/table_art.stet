// The whole table, as both the editor and the bolting plan draw it.
import ../beam { Beam, Branch, whole_share }
import ../grid { Hole, columns, row_letter, rows, table_depth, table_width }
import ../parts { Part }
import ../plan { Plan, Side }
import ../wording { ending_text }
import ./part_art { At, Base, Optics, drawn }

// The margin has room for the holes' labels, and for beams that leave the table.
pub const margin = 24.0
pub const drawing_width = drawn(table_width) + 2.0 * margin
pub const drawing_height = drawn(table_depth) + 2.0 * margin

pub view TableArt(plan: Plan, branches: [Branch], children: view(), ...svg) {
  <svg class="table-art" viewBox="{-margin} {-margin} {drawing_width} {drawing_height}" ...>
    <Breadboard/>
    for name, part in plan.bench.parts key name { <Base part={part}/> }
    <Beams plan={plan} branches={branches}/>
    for name, part in plan.bench.parts key name { <Optics part={part}/> }
    for name, part in plan.bench.parts key name { <Name name={name} part={part}/> }
    for i, branch in one_for_each_spot(branches) key i { <EndMark branch={branch}/> }
    children()
  </svg>
}

view Breadboard() {
  <rect class="breadboard" width={drawn(table_width)} height={drawn(table_depth)} rx="5"/>
  for row in 0..rows {
    // A row of holes is one dashed line, whose dashes are dots.
    <path class="holes" d="M12.5 {row * 25 + 12}.5H{drawn(table_width)}"/>
    <text class="ruler" x="-12" y={row * 25 + 16}>{row_letter(row)}</text>
  }
  for column in 0..columns {
    <text class="ruler" x={column * 25 + 12} y="-8">"{column + 1}"</text>
  }
}

view Beams(plan: Plan, branches: [Branch]) {
  <g class="beams" stroke-width={max(1.0, drawn(plan.light.diameter))}>
    for branch in branches key branch.beam.forks {
      <BeamLine beam={branch.beam} opacity={0.2 + 0.8 * F64(branch.beam.share) / F64(whole_share)}/>
    }
  </g>

  pair = plan.pair else return

  for side in Side.all {
    branch = pair.branch(side, branches) else continue
    <BeamLine beam={branch.beam} class="compared side-{side.name}"/>
  }
}

pub view BeamLine(beam: Beam, ...polyline) {
  corners = beam.corners().map(point => "{drawn(point.x)},{drawn(point.y)}")
  <polyline points={corners.join(" ")} .../>
}

// Beams run along the lines of holes, so a name goes between two of those.
view Name(name: Str, part: Part) {
  patch = part.footprint()
  corner = if part.kind.has_foot() {
    part.hole
  } else {
    Hole { column: patch.east, row: patch.north }
  }

  <At point={corner.center()}>
    <text class="part-name" x={if patch.east - patch.west > 1 { -10 } else { 11 }} y="-15">
      {name}
    </text>
  </At>
}

// Many branches may end in the same way at the same spot, where one mark does for them all.
fn one_for_each_spot(branches: [Branch]) -> List<Branch> {
  Map.of(branches, branch => ((branch.beam.at, branch.ending), branch)).values()
}

view EndMark(branch: Branch) {
  <At
    point={branch.beam.at}
    facing={branch.beam.heading}
    class="end-mark"
    role="img"
    aria-label={ending_text(branch)}
  >
    match branch.ending {
      :detected(_) => <circle class="detected" r="3"/>
      :blocked(_) => <path class="blocked" d="M0-4V4"/>
      :clipped(_) => <path class="clipped" d="M0-9 2-3 8-5 4 0 8 5 2 3 0 9-2 3-8 5-4 0-8-5-2-3Z"/>
      :escaped => <path class="escaped" d="M-4-6 7 0-4 6Z"/>
      :bounce_limit(_) => <circle class="limited" r="5"/>
    }
  </At>
  match branch.ending {
    :clipped(_) => <Flag beam={branch.beam} class="clipped">"clipped"</Flag>
    :escaped => <Flag beam={branch.beam} class="escaped">"escapes"</Flag>
    :bounce_limit(_) => <Flag beam={branch.beam} class="limited">"bounce limit"</Flag>
    else => {}
  }
}

// A word beside the beam's last stretch, on the side that's toward the middle of the table.
view Flag(beam: Beam, children: view(), ...text) {
  is_on_left = match beam.heading {
    :east => true
    :west => false
    else => beam.at.x > table_width / 4
  }

  <At point={beam.at.moved(beam.heading, -10_000)} class="flag">
    <text
      x={if is_on_left { -6 } else { 6 }}
      y={if beam.heading is :east | :west { 15 } else { 3 }}
      text-anchor={if is_on_left { "end" } else { "start" }}
      ...
    >
      children()
    </text>
  </At>
}
