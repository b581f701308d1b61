import icons { Icon }
import uploads { FileButton }
import widgets/menus
import ../editor
import ../examples { Example }
import ../plan_files
import ./help { Help }

pub view TopBar(children: view()) {
  var shows_help = false

  <header class="top-bar">
    <h1><Icon name={icons.waypoints}/>"Optical Table Beam Paths"</h1>
    children()
    <div class="row end">
      <menus.Menu class="ghost">
        view label() {
          "Start from"
          <Icon name={icons.chevron_down}/>
        }
        for example in Example.all {
          <menus.MenuItem on.click={editor.open(example.plan())}>{example.title}</menus.MenuItem>
        }
        for i, plan in editor.replaced_plans key i {
          <menus.MenuItem class="replaced-plan" on.click={editor.open(plan)}>
            "Back to {plan.title} ({plan.bench.parts.size.with_noun("part", "parts")})"
          </menus.MenuItem>
        }
      </menus.Menu>
      <FileButton
        class="ghost"
        accept=".json"
        multiple={false}
        on.files={for file in value { plan_files.open(file) }}
      >
        "Open"
      </FileButton>
      <button class="ghost" on.click={plan_files.download()}>"Save"</button>
      <IconButton
        label="Undo"
        icon={icons.undo_2}
        disabled={not editor.can_undo}
        on.click={editor.undo()}
      />
      <IconButton
        label="Redo"
        icon={icons.redo_2}
        disabled={not editor.can_redo}
        on.click={editor.redo()}
      />
      <IconButton label="Help" icon={icons.circle_question_mark} on.click={@shows_help = true}/>
    </div>
  </header>
  if @shows_help { <Help on.close={@shows_help = false}/> }
}

view IconButton(label: Str, icon: icons.Drawing, ...button) {
  <button class="ghost icon" aria-label={label} data-tip={label} ...><Icon name={icon}/></button>
}
