// The settings that decide how much the light is slowed, and how easily it's clipped.
import ../editor
import ../light { Surroundings, Timing, Wavelength, max_diameter, min_diameter }
import ./length_field { LengthField }

pub view LightPanel() {
  light = editor.plan.light

  <section class="panel" aria-label="Light">
    <header><h2>"Light"</h2></header>
    <div class="two-fields">
      <label>
        "Wavelength"
        <select
          value={light.wavelength}
          on.change={editor.change(it => it.light.wavelength = value)}
        >
          for choice in Wavelength.all {
            <option value={choice.name}>"{choice.nanometres} nm"</option>
          }
        </select>
      </label>
      <LengthField
        label="Beam diameter"
        length={light.diameter}
        least={min_diameter}
        most={max_diameter}
        on.enter={editor.change(it => it.light.diameter = value)}
      />
      <label>
        "Speed of"
        <select value={light.timing} on.change={editor.change(it => it.light.timing = value)}>
          for choice in Timing.all { <option value={choice.name}>{choice.label}</option> }
        </select>
      </label>
      <label>
        "Surroundings"
        <select
          value={light.surroundings}
          on.change={editor.change(it => it.light.surroundings = value)}
        >
          for choice in Surroundings.all { <option value={choice.name}>{choice.label}</option> }
        </select>
      </label>
    </div>
  </section>
}
