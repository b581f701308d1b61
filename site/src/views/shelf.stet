// The parts that can be added. Each can be dragged to the table, or clicked and then put down.
import ../carrying
import ../editor
import ../grid { Hole }
import ../parts { Block, Kind, Part, Stage }
import ./board { carry_under, point_under }
import ./part_art { Base, Optics }
import ./pinch

const kinds: List<Kind> = [
  :mirror(true),
  :splitter,
  :glass(Block {}),
  :detector,
  :iris(6000),
  :dump,
  :stage(Stage {}),
  :laser,
]

pub view Shelf() {
  <div class="shelf" role="group" aria-label="Parts to add">
    for i, kind in kinds key i { <ShelfItem kind={kind}/> }
  </div>
}

view ShelfItem(kind: Kind) {
  live is_offered = editor.plan.bench.can_take_another(kind)

  fn press_by_key() {
    if carrying.cargo == :fresh(kind) { return carrying.put_down() }
    carrying.take_new(kind)
    carrying.move_over(carrying.middle)
  }

  // A finger that has come from here may be one of two on the table.
  fn follow(pointer: PointerEvent) {
    if point_under(pointer) is not none { pinch.add(pointer) }
    carry_under(pointer)
  }

  <button
    class="plain"
    aria-label="Add {kind.title().lower_ascii()}"
    aria-pressed={carrying.cargo == :fresh(kind)}
    disabled={not @is_offered}
    on.click={if event.click_count == 0 { press_by_key() }}
    on.pointerdown={if @is_offered and event.button == 0 { carrying.take_new(kind) }}
    on.pointermove={follow(event)}
    on.pointerup={carrying.put_down()}
    on.pointercancel={carrying.cancel()}
  >
    <Portrait kind={kind}/>
    {kind.title()}
  </button>
}

view Portrait(kind: Kind) {
  part = Part { kind, hole: Hole { column: 0, row: 0 }, facing: :west }
  (x, y, size) = match kind {
    :stage(_) => (-38, -38, 101)
    :laser => (12, -25, 75)
    else => (-2, -2, 29)
  }

  <svg viewBox="{x} {y} {size} {size}" aria-hidden="true">
    if kind is :stage(_) {
      <Base part={part}/>
    } else {
      <rect class="mount" width="25" height="25" rx="3"/>
    }
    <Optics part={part}/>
  </svg>
}
