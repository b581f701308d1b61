// The strip above the table, which has the selected part's settings.
import icons { Icon }
import ../carrying
import ../editor
import ../light { Material }
import ../parts {
  Block, Load, Part, Stage, Travel, max_opening, max_thickness, min_opening, min_thickness,
}
import ../selection
import ../tolerances { max_tolerance }
import ../wording { orientation_text }
import ./length_field { LengthField }

pub view Inspector() {
  <section id="inspector" class="inspector" tabindex="-1" aria-label="Selected part">
    if carrying.cargo is some(:fresh(kind)) {
      <p>
        "Click a hole to bolt the {kind.title().lower_ascii()} there, or use the arrow keys and Enter. R turns it."
      </p>
      <button class="small" on.click={carrying.cancel()}>"Cancel"</button>
    } else if selection.selected is some((name, part)) {
      <PartSettings key={name} name={name} part={part}/>
    } else {
      <p class="muted">
        "Drag a part from the shelf into a beam. Drag one on the table to move it, or click it to turn or change it."
      </p>
    }
  </section>
}

view PartSettings(name: Str, part: Part) {
  <hgroup>
    <h2>"{part.kind.title()} {name} at {part.hole.label()}"</h2>
    <p>{orientation_text(part)}</p>
  </hgroup>
  match part.kind {
    :glass(block) => <GlassSettings block={block}/>
    :stage(stage) => <StageSettings stage={stage}/>
    :iris(opening) => <LengthField
      label="Opening"
      length={opening}
      least={min_opening}
      most={max_opening}
      on.enter={selection.refit(:iris(value))}
    />
    else => {}
  }
  if part.kind.may_have_own_placing() {
    <LengthField
      label="Own placing"
      length={part.placing}
      least={0}
      most={max_tolerance}
      fallback={editor.plan.tolerances.placing}
      on.enter={selection.set_placing(value)}
      on.clear={selection.set_placing(none)}
    />
  }
  <div class="row end">
    <button
      class="small icon"
      aria-label="Turn back"
      data-tip="Turn back"
      on.click={selection.turn_back()}
    >
      <Icon name={icons.rotate_ccw}/>
    </button>
    <button class="small" on.click={selection.turn()}><Icon name={icons.rotate_cw}/>"Turn"</button>
    if part.kind.has_foot() {
      <button
        class="small"
        data-tip="Put its second screw in another hole"
        on.click={selection.swing_foot()}
      >
        <Icon name={icons.bolt}/>"Swing foot"
      </button>
    }
    <button class="small" on.click={selection.remove()}>
      <Icon name={icons.trash_2}/>"Remove"
    </button>
  </div>
}

view GlassSettings(block: Block) {
  <select
    aria-label="Material"
    value={block.material}
    on.change={selection.refit(:glass(Block { ..block, material: value }))}
  >
    for material in Material.all { <option value={material.name}>{material.label}</option> }
  </select>
  <LengthField
    label="Thickness"
    length={block.thickness}
    least={min_thickness}
    most={max_thickness}
    on.enter={selection.refit(:glass(Block { ..block, thickness: value }))}
  />
}

view StageSettings(stage: Stage) {
  <select
    aria-label="Carries"
    value={stage.load}
    on.change={selection.refit(:stage(Stage { ..stage, load: value }))}
  >
    for load in Load.all { <option value={load.name}>{load.label}</option> }
  </select>
  <select
    aria-label="Travel"
    value={stage.travel}
    on.change={selection.refit(:stage(stage.with_travel(value)))}
  >
    for travel in Travel.all {
      <option value={travel.name}>"{travel.length / 1000} mm of travel"</option>
    }
  </select>
}
