// Every branch, with its lengths and how it ends.
import fields { Fields }
import extra/data_table { column }
import ../beam { Branch }
import ../editor
import ../light { Light }
import ../paths { path_of }
import ../plan { Side }
import ../units { delay_ps, mm, optical_mm }
import ../wording { ending_text, route_text, share_text }

// The forks of the branch whose row is under the pointer, or has the focus.
pub var pointed_at: Text? = none

data BranchRow {
  forks: Text,
  route: Text,
  ending: Text,
  tone: Tone,
  share: Int,
  length: Int,
  glass: Int,
  optical: Int,
  time: Int,
}

type Tone = success | muted | warning

pub BranchRow is Fields
pub Tone is Fields

fn row_for(branch: Branch, light: Light) -> BranchRow {
  optical = branch.beam.optical_length(light)
  BranchRow {
    forks: branch.beam.forks,
    route: route_text(branch),
    ending: ending_text(branch),
    tone: match branch.ending {
      :detected(_) => :success
      :blocked(_) => :muted
      else => :warning
    },
    share: branch.beam.share,
    length: branch.beam.length(),
    glass: branch.beam.length_in_glass(),
    optical,
    time: optical,
  }
}

pub view BranchTable() {
  live columns = [
    column("route", "Route", cell_class: "wrap"),
    column("ending", "End"),
    column("share", "Power"),
    column("length", "Length"),
    column("glass", "In glass"),
    column("optical", "Optical"),
    column("time", "Time"),
    column("compare", "Compare", has_data: false),
  ]
  live rows = editor.branches.map(branch => row_for(branch, editor.plan.light))
  live table =
    data_table.table(@rows, row => "branch-{row.forks}", @columns, default_sort: "-share")

  <div class="branches">
    <data_table.Table
      table={@table}
      label="Branches"
      empty="There's no light yet. Put a laser on the table."
      on.pointerleave={@pointed_at = none}
    >
      view row(index, row) {
        <data_table.TableRow
          table={@table}
          index={index}
          row={row}
          cell={Cell}
          tabindex="0"
          on.focusin={@pointed_at = row.record.forks}
          on.focusout={@pointed_at = none}
          on.pointerenter={@pointed_at = row.record.forks}
        />
      }
    </data_table.Table>
    if @table.page_count > 1 { <data_table.Footer table={@table}/> }
  </div>
}

view Cell(row: BranchRow, field: Text) {
  match field {
    "route" => "{row.route}"
    "ending" => <span class="status {row.tone.name}">{row.ending}</span>
    "share" => <span>{share_text(row.share)}</span>
    "length" => <span>{mm(row.length)}</span>
    "glass" => <span>{mm(row.glass)}</span>
    "optical" => <span>{optical_mm(row.optical)}</span>
    "time" => <span>{delay_ps(row.time)}</span>
    else => if row.tone == :success { <SideButtons row={row}/> }
  }
}

view SideButtons(row: BranchRow) {
  pair = editor.plan.pair else return
  path = path_of(editor.branches.first_where(it => it.beam.forks == row.forks) else return)

  for side in Side.all {
    <button
      class="small side-button side-{side.name}"
      aria-label="Use {row.route} as path {side.letter}"
      aria-pressed={pair.path(side) == path}
      on.click={editor.change(it => it.pair = pair.choosing(side, path))}
    >
      {side.letter}
    </button>
  }
}
