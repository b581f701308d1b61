// The table as it's edited: the drawing, with a handle over each part.
import extra/zoomable { Zoomable }
import ../editor
import ../hand
import ../parts { Part }
import ./branch_table
import ./part_art { Outline }
import ./table_art { BeamLine, TableArt }

pub view Board() {
  <Zoomable label="Optical table" most={4.0}>
    <TableArt
      id="board"
      plan={editor.plan}
      branches={editor.branches}
      role="group"
      aria-label="Parts and beams"
      on.pointerdown={hand.let_go()}
    >
      if editor.branches.first_where(it => it.beam.forks == branch_table.pointed_at)
          is some(branch) {
        <BeamLine beam={branch.beam} class="pointed-at"/>
      }
      for name, part in editor.plan.bench.parts key name { <Handle name={name} part={part}/> }
    </TableArt>
  </Zoomable>
}

view Handle(name: Str, part: Part) {
  <Outline
    patch={part.footprint()}
    class="handle"
    role="button"
    tabindex="0"
    aria-label="{part.kind.title()} {name}"
    aria-pressed={hand.selected?.0 == name}
    on.focus={hand.select(name)}
    on.pointerdown={
      event.stop_propagation()
      hand.select(name)
    }
  />
}
