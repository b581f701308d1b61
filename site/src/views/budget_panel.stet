// The tolerances.
import ../editor
import ../tolerances { max_tolerance }
import ./length_field { LengthField }

pub view BudgetPanel() {
  tolerances = editor.plan.tolerances

  <section class="panel" aria-label="Tolerances">
    <header><h2>"Tolerances"</h2></header>
    <div class="two-fields">
      <LengthField
        label="Placing"
        length={tolerances.placing}
        least={0}
        most={max_tolerance}
        on.enter={editor.change(it => it.tolerances.placing = value)}
      />
      <LengthField
        label="Glass"
        length={tolerances.glass}
        least={0}
        most={max_tolerance}
        on.enter={editor.change(it => it.tolerances.glass = value)}
      />
    </div>
  </section>
}
