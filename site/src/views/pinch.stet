// The frame that zooms the table. Zoomable would pan under a finger that's carrying a part, so it
// isn't told of those, and can't see every pinch. Pinches are followed here instead.
import page
import extra/gestures { Pointers }
import extra/zoomable { Zoom, Zoomable }
import extra/zoomable/zoom { Extent }
import ../carrying

const most_zoom = 4.0

var shown = Zoom.new()
var fingers = Pointers.new()
var finger_ids = Set<Int>()

// Where the pinch has got to. It overrules Zoomable, which goes by the fingers that it knows of.
var pinched: Zoom? = none

// From when a second finger lands until the last one lifts. Meanwhile no finger moves a part.
pub live is_on = @pinched is not none

pub view PinchFrame(children: view()) {
  task start_with_the_whole_table {
    (@shown, @fingers, @finger_ids, @pinched) = (Zoom.new(), Pointers.new(), Set(), none)
  }

  <Zoomable
    id="board-frame"
    label="Optical table"
    most={most_zoom}
    zoom={edit @shown}
    on.pointerdown={add(event)}
  >
    children()
  </Zoomable>
}

// Whatever keeps a finger on the table from the frame has to pass it to this.
pub fn add(pointer: PointerEvent) {
  if not pointer.touch or @finger_ids.has(pointer.id) { return }
  @finger_ids.add(pointer.id)
  @fingers.press(in_frame(pointer))
  if @finger_ids.size > 1 {
    @pinched = @shown
    carrying.hold_back()
  }
}

// This has to be called from outside the frame, so that it comes after Zoomable's own handler.
pub fn follow(pointer: PointerEvent) {
  if not @finger_ids.has(pointer.id) { return }
  moved = in_frame(pointer)
  motion = @fingers.move(moved)
  if edit @pinched is some(latest) {
    (across, down) = (Extent(moved.width, moved.width), Extent(moved.height, moved.height))
    if motion is some(it) { latest.follow(it, across, down, most_zoom) }
    @shown = latest
  }
}

pub fn remove(pointer: PointerEvent) {
  @fingers.cancel(pointer)
  @finger_ids.swap_remove(pointer.id)
  if @finger_ids.size == 0 { @pinched = none }
}

// The event as the frame would have it, which stays still while the table moves.
fn in_frame(pointer: PointerEvent) -> PointerEvent {
  frame = page.rect("#board-frame") else panic("the frame is drawn")
  PointerEvent {
    ..pointer,
    x: pointer.client_x - frame.x,
    y: pointer.client_y - frame.y,
    width: frame.width,
    height: frame.height,
  }
}
