import widgets/toasts { ToastList }
import widgets/tooltips { Tooltips }
import ./editor
import ./views/branch_table { BranchTable }
import ./views/light_panel { LightPanel }
import ./views/comparison { Comparison }
import ./views/solver_panel { SolverPanel }
import ./views/table_art { BeamLine, TableArt }
import ./views/top_bar { TopBar }

view Page() {
  <div class="app dark">
    <TopBar/>
    <Workbench/>
    <ToastList/>
    <Tooltips/>
  </div>
}

view Workbench() {
  <main class="workbench">
    <div class="table-area">
      <TableArt plan={editor.plan} branches={editor.branches} role="img" aria-label="The table">
        if editor.branches.first_where(it => it.beam.forks == branch_table.pointed_at)
            is some(branch) {
          <BeamLine beam={branch.beam} class="pointed-at"/>
        }
      </TableArt>
    </div>
    <aside>
      <Comparison/>
      <SolverPanel/>
      <LightPanel/>
    </aside>
    <BranchTable/>
  </main>
}
