import widgets/toasts { ToastList }
import widgets/tooltips { Tooltips }
import widgets/shortcuts { Listener }
import ./commands
import ./views/branch_table { BranchTable }
import ./views/light_panel { LightPanel }
import ./views/comparison { Comparison }
import ./views/solver_panel { SolverPanel }
import ./views/shelf { Shelf }
import ./views/board { Board }
import ./views/inspector { Inspector }
import ./views/top_bar { TopBar }

view Page() {
  var keys = Listener()

  <div class="app dark" on.keydown={if @keys.press(event, commands.page_commands) is some(id) { commands.run(id) }}>
    <TopBar/>
    <Workbench/>
    <ToastList/>
    <Tooltips/>
  </div>
}

view Workbench() {
  var keys = Listener()

  <main class="workbench">
    <div class="table-area" on.keydown={if @keys.press(event, commands.part_commands) is some(id) { commands.run(id) }}>
      <Inspector/>
      <Shelf/>
      <Board/>
    </div>
    <aside>
      <Comparison/>
      <SolverPanel/>
      <LightPanel/>
    </aside>
    <BranchTable/>
  </main>
}
