import widgets/toasts { ToastList }
import widgets/tooltips { Tooltips }
import ./views/branch_table { BranchTable }
import ./views/light_panel { LightPanel }
import ./views/comparison { Comparison }
import ./views/solver_panel { SolverPanel }
import ./views/shelf { Shelf }
import ./views/board { Board }
import ./views/inspector { Inspector }
import ./views/top_bar { TopBar }

view Page() {
  <div class="app dark">
    <TopBar/>
    <Workbench/>
    <ToastList/>
    <Tooltips/>
  </div>
}

view Workbench() {
  <main class="workbench">
    <div class="table-area">
      <Inspector/>
      <Shelf/>
      <Board/>
    </div>
    <aside>
      <Comparison/>
      <SolverPanel/>
      <LightPanel/>
    </aside>
    <BranchTable/>
  </main>
}
