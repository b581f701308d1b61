// A plain model of all that stands at the beam's height, for generated tests to hold a trace
// against. It's worked out from the parts and their screws, and uses nothing in optics.stet.
import ../../beam { Leg }
import ../../bench { Bench }
import ../../grid { Heading, Point }
import ../../parts { Part }
import ../../tracing { trace_bench }

pub data Area { west: Int, north: Int, east: Int, south: Int }

// The rectangle that runs from a to b, with this much on each side.
fn strip(a: Point, b: Point, along: Heading, half_width: Int) -> Area {
  (c, d) = (a.moved(along.left(), half_width), b.moved(along.right(), half_width))
  Area { west: min(c.x, d.x), north: min(c.y, d.y), east: max(c.x, d.x), south: max(c.y, d.y) }
}

// Two that only touch don't overlap.
fn Area.overlaps(self, other: Area) -> Bool {
  max(@west, other.west) < min(@east, other.east)
    and max(@north, other.north) < min(@south, other.south)
}

// It has an opening in each of its `open_sides`, in line with `center`.
pub data Solid { center: Point, area: Area, open_sides: List<Heading>, opening: Int }

pub fn Solid.moved(self, east: Int, south: Int) -> Solid {
  area = Area {
    west: @area.west + east,
    north: @area.north + south,
    east: @area.east + east,
    south: @area.south + south,
  }

  Solid { ..self, center: @center.moved(:east, east).moved(:south, south), area }
}

fn mount(center: Point, open_sides: [Heading], opening: Int) -> Solid {
  area = strip(center.moved(:west, 12_000), center.moved(:east, 12_000), :east, 12_000)
  Solid { center, area, open_sides, opening }
}

fn angled_mirror(center: Point, a: Heading, b: Heading) -> Solid { mount(center, [a, b], 14_142) }

pub fn solids_of(part: Part) -> List<Solid> {
  (center, front, back) = (part.hole.center(), part.facing, part.facing.opposite())
  match part.kind {
    :laser => {
      rear = part.screws()[1].center()
      area = strip(center.moved(front, 12_000), rear.moved(back, 12_000), front, 12_000)
      [Solid { center, area, open_sides: [], opening: 0 }]
    }
    :glass(block) => {
      half = max(24_000, block.thickness).ceil_div(2)
      area = strip(center.moved(front, half), center.moved(back, half), front, 12_000)
      [Solid { center, area, open_sides: [front, back], opening: 20_000 }]
    }
    :mirror(false) => [mount(center, [front], 20_000)]
    :mirror(true) => [angled_mirror(center, front, front.right())]
    :splitter => [mount(center, Heading.all, 18_000)]
    :iris(opening) => [mount(center, [front, back], opening)]
    :detector => [mount(center, [front], 10_000)]
    :dump => [mount(center, [], 0)]
    :stage(stage) => {
      carriage = center.moved(back, stage.position - stage.travel.length / 2)
      match stage.load {
        :flat => [mount(carriage, [front], 20_000)]
        :left => [angled_mirror(carriage, front, front.right())]
        :right => [angled_mirror(carriage, front, front.left())]
        :pair => [front.left(), front.right()].map(
          side => angled_mirror(carriage.moved(side, 25_000), front, side.opposite())
        )
      }
    }
  }
}

// Whether all of the leg's width is in the opening, and it keeps to the sides that have one.
fn Solid.admits(self, leg: Leg, radius: Size) -> Bool {
  off_center = @center.distance_to(leg.from, leg.heading.right()).abs()
  crosses_closed_side = [(leg.from, leg.heading.opposite()), (leg.to(), leg.heading)].any(
    ((end, side)) => not @surrounds(end) and not @open_sides.has(side)
  )
  2 * (off_center + radius) <= @opening and not crosses_closed_side
}

fn Solid.surrounds(self, point: Point) -> Bool {
  @area.west < point.x < @area.east and @area.north < point.y < @area.south
}

// No beam is in anything solid except by an opening, and each that's stopped is at a face of the
// part that it names.
pub fn expect_solids_stop_beams(bench: Bench, radius: Size) {
  for branch in trace_bench(bench, radius) {
    (at, heading) = (branch.beam.at, branch.beam.heading)
    for name, part in bench.parts {
      solids = solids_of(part)
      for i, leg in branch.beam.legs {
        if i == 0 and part.kind == :laser { continue }  // That's where the light comes from.
        lit = strip(leg.from, leg.to(), leg.heading, radius)
        expect solids.all(solid => not solid.area.overlaps(lit) or solid.admits(leg, radius))
      }

      if branch.ending == :blocked(name) or branch.ending == :clipped(name) {
        next = strip(at, at.moved(heading, 1), heading, radius)
        expect solids.any(solid => solid.area.overlaps(next))
      }
    }
  }
}
