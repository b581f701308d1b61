import ./grid { Hole }

fn optic(role: Role, facing: Heading) -> Optic {
  Optic { part: "X", role, center: Point { x: 100_000, y: 0 }, facing }
}

// A 3 mm beam, which passes this far south of the optic's middle.
fn eastward(south: Int = 0) -> Ray {
  Ray { from: Point { x: 0, y: south }, heading: :east, radius: 1500 }
}

test "a mirror reflects from its front only" {
  expect optic(:flat_mirror, :west).meet(eastward()) == :reflected(:west)
  expect optic(:flat_mirror, each(:east, :north, :south)).meet(eastward()) == :blocked
  expect optic(:angled_mirror, :west).meet(eastward()) == :reflected(:north)
  expect optic(:angled_mirror, :south).meet(eastward()) == :reflected(:south)
  expect optic(:angled_mirror, each(:east, :north)).meet(eastward()) == :blocked
}

test "a splitter works from every side" {
  expect optic(:splitter, each(:west, :east)).meet(eastward()) == :split(:north)
  expect optic(:splitter, each(:north, :south)).meet(eastward()) == :split(:south)
}

test "a beam is clipped one micrometre past each opening" {
  (role, room) = each(
    (Role.flat_mirror, 8500),
    (Role.angled_mirror, 5571),
    (Role.splitter, 7500),
    (Role.glass(Block {}), 8500),
    (Role.iris(4000), 500),
    (Role.detector, 3500),
  )
  side = each(1, -1)
  expect optic(role, :west).meet(eastward(side * room)) is not (:clipped | :blocked)
  expect optic(role, :west).meet(eastward(side * (room + 1))) == :clipped
}

test "the edge of a beam can catch a mount" {
  expect optic(:dump, :west).distance_along(eastward(13_499)) == 88_000
  expect optic(:dump, :west).distance_along(eastward(13_500)) is none
  expect optic(:dump, :west).distance_along(Ray { ..eastward(), heading: :west }) is none
}

test "a long block is met early from its end, and stops a beam from the side" {
  long = Role.glass(Block { thickness: 60_000 })
  expect optic(long, :east).distance_along(eastward()) == 70_000
  expect optic(long, :north).distance_along(eastward(25_000)) == 88_000
  expect optic(long, :north).meet(eastward()) == :blocked
}

expect optic(:angled_mirror, :west).distance_to_surface(eastward(2000), :north) == 98_000
expect optic(:angled_mirror, :south).distance_to_surface(eastward(2000), :south) == 102_000

test "no mount sticks out past its part's holes" (kind: parts.Kind, facing: Heading) {
  part = Part { kind, hole: Hole { column: 9, row: 9 }, facing }
  for mounted in optics_of("X", part) {
    for heading in Heading.all {
      side = mounted.center.moved(heading, mounted.reach(heading))
      expect part.footprint().has(side.nearest_hole())
    }
  }
}
