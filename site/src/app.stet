import widgets/tooltips { Tooltips }
import ./editor
import ./views/table_art { TableArt }
import ./views/top_bar { TopBar }

view Page() {
  <div class="app dark">
    <TopBar/>
    <TableArt plan={editor.plan} branches={editor.branches} role="img" aria-label="The table"/>
    <Tooltips/>
  </div>
}
