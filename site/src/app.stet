import widgets/toasts { ToastList }
import widgets/tooltips { Tooltips }
import ./editor
import ./views/comparison { Comparison }
import ./views/solver_panel { SolverPanel }
import ./views/table_art { TableArt }
import ./views/top_bar { TopBar }

view Page() {
  <div class="app dark">
    <TopBar/>
    <Workbench/>
    <ToastList/>
    <Tooltips/>
  </div>
}

view Workbench() {
  <main class="workbench">
    <div class="table-area">
      <TableArt plan={editor.plan} branches={editor.branches} role="img" aria-label="The table"/>
    </div>
    <aside>
      <Comparison/>
      <SolverPanel/>
    </aside>
  </main>
}
