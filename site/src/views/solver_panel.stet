// The target, the stage's controls, and what the solver proposes.
import icons { Icon }
import widgets/toasts
import ../bench { MountedStage }
import ../editor
import ../marks { Division }
import ../rebolting { Rebolting, rebolting_to_cover, rebolting_to_reach }
import ../search { Readings, Search }
import ../solver { Obstacle, Proposal }
import ../units { Amount, Thousandths, Unit, mm }
import ../wording { error_text, readings_text, search_exit_warning, search_warning }
import ./decimal_input { DecimalInput }
import ./length_field { LengthField }

pub view SolverPanel() {
  <section class="panel" aria-label="Solver">
    <header><h2>"Solve for the stage"</h2></header>
    <div class="two-fields">
      <TargetField/>
      if editor.plan.bench.stage() is some(mounted) { <StageControls mounted={mounted}/> }
    </div>
    match editor.solution {
      :unsolvable(obstacle) => <div class="advice"><p>{explain(obstacle)}</p></div>
      :proposed(proposal) => {
        <Advice proposal={proposal}/>
        if editor.search is some(search) { <SearchRange proposal={proposal} search={search}/> }
      }
    }
  </section>
}

view TargetField() {
  fn enter(typed: Thousandths?) {
    if typed is some(number) and Amount.of(number) is some(amount) {
      return editor.change(it => it.target.amount = amount)
    }

    toasts.show(
      "Target has to be a number from −99999 to 99999, with three decimal places at most.",
      kind: :warning,
    )
  }

  target = editor.plan.target

  <label>
    "Target for B − A"
    <span class="input">
      <DecimalInput label="Target" number={target.amount} on.enter={enter(value)}/>
      <select
        aria-label="Unit"
        value={target.unit}
        on.change={editor.change(it => it.target.unit = value)}
      >
        for unit in Unit.all { <option value={unit.name}>{unit.name}</option> }
      </select>
    </span>
  </label>
}

view StageControls(mounted: MountedStage) {
  (position, travel) = (mounted.stage.position, mounted.stage.travel.length)
  division = mounted.stage.division

  <LengthField
    label="Stage reading"
    length={position}
    least={0}
    most={travel}
    on.enter={editor.set_stage(value)}
  />
  <div class="slider">
    if editor.search is some(search) {
      <div class="marks" role="img" aria-label="Search range, {readings_text(search.range)}">
        <Mark readings={search.range} travel={travel} class="range"/>
        <Mark readings={search.clear} travel={travel} class="clear"/>
      </div>
    }
    <input
      type="range"
      aria-label="Slide the stage"
      min="0"
      max={travel}
      step={division.micrometres}
      value={position}
      on.input={editor.set_stage(value, is_ongoing: true)}
      on.change={editor.end_step()}
    />
  </div>
  <label class="division">
    "Division"
    <select
      value={division}
      on.change={editor.change(it => it.bench = it.bench.with_division(value))}
    >
      for choice in Division.all { <option value={choice.name}>{choice.label()}</option> }
    </select>
  </label>
}

view Mark(readings: Readings, travel: Int, ...span) {
  percent = 100.0 / F64(travel)

  <span
    style.left="{F64(readings.from) * percent}%"
    style.width="{F64(readings.to - readings.from) * percent}%"
    ...
  ></span>
}

table explain(obstacle: Obstacle) -> Str {
  :no_stage  => "Put a stage in one of the two paths, and its position will be worked out here."
  :no_pair   => "Bring both paths to a detector, and the stage's position will be worked out here."
  :no_effect => "The stage can't change the difference. It has to be in one path more than the other."
}

view Advice(proposal: Proposal) {
  is_there = editor.plan.bench.stage()?.stage.position == proposal.position
  is_on_target = proposal.verdict == :on_target

  <div class="advice" class.solved={is_on_target} class.short={not is_on_target}>
    <strong>
      match proposal.verdict {
        :on_target => if is_there { "On target" } else { "The stage can reach it" }
        :out_of_travel => "The stage runs out of travel"
        :loses_beam => "The beam would slip off an optic first"
      }
    </strong>
    <p>"At {mm(proposal.position)}, the difference is {error_text(proposal.error)}."</p>
    if not is_there {
      <button class.primary={is_on_target} on.click={editor.set_stage(proposal.position)}>
        "Slide to {mm(proposal.position)}"
      </button>
    }
    if not is_on_target and rebolting_to_reach(editor.plan, proposal) is some(move) {
      <ReboltButton move={move} class="primary"/>
    }
  </div>
}

view SearchRange(proposal: Proposal, search: Search) {
  is_covered = search.coverage == :covered

  <div class="search" class.solved={is_covered} class.short={not is_covered}>
    <strong>
      if not is_covered { <Icon name={icons.triangle_alert}/> }
      "Search {readings_text(search.range)}"
    </strong>
    <p>
      {
        search_warning(search)
          else "It's covered: all of it is within the travel, and keeps both paths and every lit mirror."
      }
    </p>
    for warning in editor.search_exits.map(search_exit_warning) {
      <p class="escape"><Icon name={icons.triangle_alert}/>{warning}</p>
    }
    if rebolting_to_cover(editor.plan, proposal, search) is some(move) {
      <ReboltButton move={move}/>
    }
  </div>
}

view ReboltButton(move: Rebolting, ...button) {
  <button on.click={editor.change(it => it.bench = move.bench)} ...>
    "Bolt it {move.holes.with_noun("hole", "holes")} {move.toward.name}, and solve"
  </button>
}
