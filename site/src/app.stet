import ./editor
import ./views/table_art { TableArt }

view Page() {
  <div class="app dark">
    <TableArt plan={editor.plan} branches={editor.branches} role="img" aria-label="The table"/>
  </div>
}
