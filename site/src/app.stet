import widgets/shortcuts { Listener }
import widgets/tabs
import widgets/toasts { ToastList }
import widgets/tooltips { Tooltips }
import ./carrying
import ./commands
import ./editor
import ./views/board { Board }
import ./views/bolting_sheet { BoltingSheet }
import ./views/branch_table { BranchTable }
import ./views/budget_panel { BudgetPanel }
import ./views/comparison { Comparison }
import ./views/decimal_input { DecimalForm }
import ./views/inspector { Inspector }
import ./views/light_panel { LightPanel }
import ./views/pinch
import ./views/shelf { Shelf }
import ./views/solver_panel { SolverPanel }
import ./views/top_bar { TopBar }

table Screen | label: Str {
  bench      | "Bench"
  bolting    | "Bolting plan"
}

view Page() {
  var screen = Screen.bench
  var keys = Listener()

  fn show(chosen: Screen) {
    carrying.cancel()
    @screen = chosen
  }

  <div
    class="app dark"
    on.keydown={if @keys.press(event, commands.page_commands) is some(id) { commands.run(id) }}
  >
    <TopBar>
      <tabs.Tabs
        id="screens"
        aria-label="Screens"
        items={Screen.all}
        selected={@screen}
        on.select={show(value)}
      >
        view label(tab) { {tab.label} }
      </tabs.Tabs>
    </TopBar>
    if editor.is_unreadable {
      <p class="alert warning">
        "The plan that this browser kept couldn't be read, so this is an example."
      </p>
    }
    <tabs.Panel id="screens">
      match @screen {
        :bench => <Workbench/>
        :bolting => <BoltingSheet/>
      }
    </tabs.Panel>
    <DecimalForm/>
    <ToastList/>
    <Tooltips/>
  </div>
}

view Workbench() {
  var keys = Listener()

  <main class="workbench">
    <div
      class="table-area"
      on.keydown={if @keys.press(event, commands.part_commands) is some(id) { commands.run(id) }}
      on.pointermove={pinch.follow(event)}
      // A finger leaves when it lifts or is interrupted, even if what it landed on has gone.
      on.pointerleave={pinch.remove(event)}
    >
      <Inspector/>
      <Shelf/>
      <Board/>
    </div>
    <aside>
      <Comparison/>
      <SolverPanel/>
      <BudgetPanel/>
      <LightPanel/>
    </aside>
    <BranchTable/>
  </main>
}
