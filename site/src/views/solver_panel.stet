// The target, the stage's controls, and what the solver proposes.
import widgets/toasts
import ../bench { MountedStage }
import ../editor
import ../solver { Obstacle, Proposal, suggest_rebolting }
import ../units { Amount, Thousandths, Unit, mm }
import ../wording { error_text }
import ./decimal_input { DecimalInput }
import ./length_field { LengthField }

pub view SolverPanel() {
  <section class="panel" aria-label="Solver">
    <header><h2>"Solve for the stage"</h2></header>
    <div class="two-fields">
      <TargetField/>
      if editor.plan.bench.stage() is some(mounted) { <StageControls mounted={mounted}/> }
    </div>
    match editor.solution {
      :unsolvable(obstacle) => <div class="advice"><p>{explain(obstacle)}</p></div>
      :proposed(proposal) => <Advice proposal={proposal}/>
    }
  </section>
}

view TargetField() {
  fn enter(typed: Thousandths?) {
    if typed is some(number) and Amount.of(number) is some(amount) {
      return editor.change(it => it.target.amount = amount)
    }

    toasts.show(
      "Target has to be a number from −99999 to 99999, with three decimal places at most.",
      kind: :warning,
    )
  }

  target = editor.plan.target

  <label>
    "Target for B − A"
    <span class="input">
      <DecimalInput label="Target" number={target.amount} on.enter={enter(value)}/>
      <select
        aria-label="Unit"
        value={target.unit}
        on.change={editor.change(it => it.target.unit = value)}
      >
        for unit in Unit.all { <option value={unit.name}>{unit.name}</option> }
      </select>
    </span>
  </label>
}

view StageControls(mounted: MountedStage) {
  (position, travel) = (mounted.stage.position, mounted.stage.travel.length)

  <LengthField
    label="Stage reading"
    length={position}
    least={0}
    most={travel}
    on.enter={editor.set_stage(value)}
  />
  <input
    type="range"
    aria-label="Slide the stage"
    min="0"
    max={travel}
    value={position}
    on.input={editor.set_stage(value, is_ongoing: true)}
    on.change={editor.end_step()}
  />
}

table explain(obstacle: Obstacle) -> Str {
  :no_stage  => "Put a stage in one of the two paths, and its position will be worked out here."
  :no_pair   => "Bring both paths to a detector, and the stage's position will be worked out here."
  :no_effect => "The stage can't change the difference. It has to be in one path more than the other."
}

view Advice(proposal: Proposal) {
  is_there = editor.plan.bench.stage()?.stage.position == proposal.position
  is_solved = proposal.verdict == :on_target

  <div class="advice" class.solved={is_solved} class.short={not is_solved}>
    <strong>
      match proposal.verdict {
        :on_target => if is_there { "On target" } else { "The stage can reach it" }
        :out_of_travel => "The stage runs out of travel"
        :loses_beam => "The beam would slip off an optic first"
      }
    </strong>
    <p>"At {mm(proposal.position)}, the difference is {error_text(proposal.error)}."</p>
    if not is_there {
      <button class.primary={is_solved} on.click={editor.set_stage(proposal.position)}>
        "Slide to {mm(proposal.position)}"
      </button>
    }
    if not is_solved and suggest_rebolting(editor.plan, proposal) is some(move) {
      <button class="primary" on.click={editor.change(it => it.bench = move.bench)}>
        "Bolt it {move.holes.with_noun("hole", "holes")} {move.toward.name}, and solve"
      </button>
    }
  </div>
}
