import icons { Icon }
import widgets/menus
import ../editor
import ../examples { Example }

pub view TopBar(children: view()) {
  <header class="top-bar">
    <h1><Icon name={icons.waypoints}/>"Optical Table Beam Paths"</h1>
    children()
    <div class="row end">
      <menus.Menu class="ghost">
        view label() {
          "Start from"
          <Icon name={icons.chevron_down}/>
        }
        for example in Example.all {
          <menus.MenuItem on.click={editor.open(example.plan())}>{example.title}</menus.MenuItem>
        }
      </menus.Menu>
      <IconButton
        label="Undo"
        icon={icons.undo_2}
        disabled={not editor.can_undo}
        on.click={editor.undo()}
      />
      <IconButton
        label="Redo"
        icon={icons.redo_2}
        disabled={not editor.can_redo}
        on.click={editor.redo()}
      />
    </div>
  </header>
}

view IconButton(label: Str, icon: icons.Drawing, ...button) {
  <button class="ghost icon" aria-label={label} data-tip={label} ...><Icon name={icon}/></button>
}
