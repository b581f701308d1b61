// The two paths, and how much they differ.
import icons { Icon }
import ../editor
import ../plan { Pair, Side, likely_pair }
import ../pulse
import ../units { delay_ps, optical_mm }
import ../wording { ending_text, route_text }
import ./pulse_art { Arrivals }

pub view Comparison() {
  live suggested = likely_pair(editor.branches)

  <section class="panel" aria-label="Path difference">
    <header>
      <h2>"Optical path difference, B − A"</h2>
      if editor.plan.pair is some(pair) {
        <button class="ghost small" on.click={editor.change(it => it.pair = pair.swapped())}>
          <Icon name={icons.arrow_up_down}/>
          "Swap"
        </button>
      }
    </header>
    <div class="result">
      if editor.difference is some(difference) {
        <p class="difference">
          <strong>{optical_mm(difference)}</strong><span>{delay_ps(difference)}</span>
        </p>
      } else {
        <p class="no-difference muted">
          "Two paths have to reach a detector before they can be compared."
        </p>
      }
      if editor.budget is some(budget) {
        <p class="uncertainty">
          <b>"± {optical_mm(budget.total)}"</b><span>"± {delay_ps(budget.total)}"</span>
        </p>
      }
    </div>
    if editor.plan.pair is some(pair) {
      for side in Side.all { <ComparedPath side={side} pair={pair}/> }
    }
    if editor.difference is none and @suggested is some(pair) {
      <button on.click={editor.change(it => it.pair = pair)}>"Compare two that do"</button>
    }
    <Arrivals/>
    <button disabled={editor.branches.is_empty()} on.click={pulse.fire()}>
      <Icon name={icons.zap}/>"Fire a pulse"
    </button>
  </section>
}

pub view ComparedPath(side: Side, pair: Pair) {
  <div class="path side-{side.name}">
    <b class="letter">{side.letter}</b>
    if pair.branch(side, editor.branches) is some(branch) {
      if branch.is_detected() {
        <span>{optical_mm(branch.beam.optical_length(editor.plan.light))}</span>
      } else {
        <span class="warning">{ending_text(branch)}</span>
      }
      <small>{route_text(branch)}</small>
    } else {
      <span class="warning">"No light goes this way now"</span>
    }
  </div>
}
