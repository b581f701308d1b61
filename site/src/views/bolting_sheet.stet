// The bolting plan, as it's printed.
import icons { Icon }
import extra/data_table { column }
import ../bolting { instructions, screw_count, warnings }
import ../editor
import ../plan { Plan, Side }
import ../units { delay_ps, mm, optical_mm }
import ../wording { readings_text }
import ./comparison { ComparedPath }
import ./part_art { Screws }
import ./table_art { TableArt }

pub view BoltingSheet() {
  <main class="bolting">
    <div class="row sheet-tools">
      <label>
        "Title"
        <input
          value={editor.plan.title}
          on.input={editor.change(it => it.title = value, is_ongoing: true)}
          on.change={editor.end_step()}
        />
      </label>
      <button class="primary end" on.click={Window.print()}>
        <Icon name={icons.printer}/>"Print"
      </button>
    </div>
    <article class="paper light">
      <Summary plan={editor.plan}/>
      <Drawing plan={editor.plan}/>
      <Checklist plan={editor.plan}/>
    </article>
  </main>
}

view Summary(plan: Plan) {
  light = plan.light

  <hgroup>
    <h2>"Bolting plan: {plan.title}"</h2>
    <p>
      "{plan.bench.parts.size.with_noun("mount", "mounts")} and {screw_count(plan.bench)} M6 screws · "
      "{light.wavelength.nanometres} nm · {mm(light.diameter)} beam · "
      "{light.timing.label} · {light.surroundings.label}"
    </p>
  </hgroup>
  <dl class="figures">
    <div><dt>"Target for B − A"</dt><dd>"{plan.target.amount} {plan.target.unit.name}"</dd></div>
    if editor.difference is some(difference) {
      <div><dt>"As drawn"</dt><dd>"{optical_mm(difference)}, or {delay_ps(difference)}"</dd></div>
    }
    if plan.bench.stage() is some(mounted) {
      <div><dt>"Stage reading"</dt><dd>{mm(mounted.stage.position)}</dd></div>
    }
  </dl>
  <dl class="allowances">
    <div><dt>"Placing tolerance"</dt><dd>"± {mm(plan.tolerances.placing)}"</dd></div>
    <div><dt>"Glass tolerance"</dt><dd>"± {mm(plan.tolerances.glass)}"</dd></div>
    if editor.budget is some(budget) {
      <div>
        <dt>"B − A could be out by"</dt>
        <dd>"± {optical_mm(budget.total)}, or ± {delay_ps(budget.total)}"</dd>
      </div>
    }
    if editor.search is some(search) {
      <div><dt>"Readings to search"</dt><dd>{readings_text(search.range)}</dd></div>
    }
  </dl>
  for warning in warnings(plan) {
    <p class="caution"><Icon name={icons.triangle_alert}/>{warning}</p>
  }
}

view Drawing(plan: Plan) {
  <TableArt plan={plan} branches={editor.branches} role="img" aria-label="The table from above">
    for name, part in plan.bench.parts key name { <Screws part={part}/> }
  </TableArt>
  <p class="muted">
    "North is up, holes are 25 mm apart, and screws are black. A stage reads 0 at the end that it faces."
  </p>

  pair = plan.pair else return

  <div class="two-fields">
    for side in Side.all { <ComparedPath side={side} pair={pair}/> }
  </div>
}

view Checklist(plan: Plan) {
  live columns = [
    column("part", "Part", cell_class: "to-tick"),
    column("over", "Center", width: 110),
    column("screws", "Screws in", cell_class: "wrap"),
    column("orientation", "Orientation", width: 180),
    column("setting", "Setting", width: 250, cell_class: "wrap"),
  ]
  live table = data_table.table(instructions(plan), row => row.part, @columns, is_paged: false)

  <data_table.Table table={@table} label="Mounts" empty="There's nothing on the table yet.">
    // The table's own body only draws the rows that are in view, and Print would get just those.
    view body() {
      for index, row in @table.page key row.id {
        <data_table.TableRow table={@table} index={index} row={row}/>
      }
    }
  </data_table.Table>
}
