// How a pointer that has pressed on a part moves it.
import ./grid { Hole, Point, pitch }
import ./units { divide_to_nearest }

// A click or a tap may slip by this many pixels.
const slack = 8.0

// Where a pointer is in the window, in pixels.
pub data Pixel { x: F64, y: F64 }

// `point` is the place on the table that was pressed, so it holds through a zoom or a scroll.
pub data Grip { pixel: Pixel, point: Point, is_drag: Bool = false }

// Once it's a drag it stays one, even if the pointer comes back.
pub fn Grip.follow(edit self, pointer: Pixel) {
  (across, down) = (pointer.x - @pixel.x, pointer.y - @pixel.y)
  if across * across + down * down > slack * slack { @is_drag = true }
}

// Where a hole goes that's carried as far as the pointer has gone, now that it's over this point.
pub fn Grip.carry(self, hole: Hole, pointer: Point) -> Hole {
  claim 2 * ((result.column - hole.column) * pitch - (pointer.x - @point.x)).abs() <= pitch
  claim 2 * ((result.row - hole.row) * pitch - (pointer.y - @point.y)).abs() <= pitch

  Hole {
    column: hole.column + divide_to_nearest(pointer.x - @point.x, pitch),
    row: hole.row + divide_to_nearest(pointer.y - @point.y, pitch),
  }
}

test "a press becomes a drag once the pointer is more than 8 pixels away, and stays one" {
  var grip = Grip { pixel: Pixel { x: 100.0, y: 50.0 }, point: Point { x: 0, y: 0 } }
  for (x, y, is_drag) in [
    (108.0, 50.0, false), (100.0, 42.0, false), (95.0, 56.0, false),
    (94.0, 56.0, true), (100.0, 50.0, true),
  ] {
    grip.follow(Pixel { x, y })
    expect grip.is_drag == is_drag
  }
}
