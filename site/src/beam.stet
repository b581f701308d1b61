// One way that light takes from the laser, and how it ends.
import ./grid { Heading, Point }
import ./lengths { length_of, optical_length_of }
import ./light { Light, Material }

// The laser's light is counted in 256ths, so it can be halved eight times.
pub const whole_share = 256

// A straight stretch, in glass or outside it.
pub data Leg { from: Point, heading: Heading, length: Int, glass: Material? }

pub fn Leg.to(self) -> Point { @from.moved(@heading, @length) }

// An optic that the beam got past cleanly, and which ways it was going as it came and left.
pub data Visit { part: Text, arriving: Heading, leaving: Heading, is_mirror: Bool }

// `forks` has a T for each splitter that the beam went through, and an R for each that reflected
// it. That tells it from every other branch of the same trace.
pub data Beam {
  at: Point,
  heading: Heading,
  share: Size = whole_share,
  forks: Text = "",
  legs: List<Leg> = [],
  route: List<Visit> = [],
}

pub fn Beam.advance(edit self, length: Int, glass: Material? = none) {
  @legs.push(Leg { from: @at, heading: @heading, length, glass })
  @at = @at.moved(@heading, length)
}

pub fn Beam.leave(edit self, part: Str, heading: Heading, is_mirror: Bool = false) {
  @route.push(Visit { part, arriving: @heading, leaving: heading, is_mirror })
  @heading = heading
}

// Where it begins, each place where it turns, and where it has got to.
pub fn Beam.corners(self) -> List<Point> {
  var corners = List<Point>()
  for i, leg in @legs {
    if i == 0 or leg.heading != @legs[i - 1].heading { corners.push(leg.from) }
  }

  corners + [@at]
}

// What a ruler would measure, in micrometres.
pub fn Beam.length(self) -> Int {
  claim result == length_of(@legs)

  @legs.sum(leg => leg.length)
}

pub fn Beam.length_in_glass(self) -> Int {
  @legs.sum(leg => if leg.glass is none { 0 } else { leg.length })
}

// How far light would go through a vacuum in the same time, in picometres.
pub fn Beam.optical_length(self, light: Light) -> Int {
  claim result == optical_length_of(@legs, light)

  var total = 0
  for i, leg in @legs {
    invariant total == optical_length_of(@legs[..i], light)

    total += leg.optical_length(light)
  }

  total
}

// Where a pulse is once it has gone this optical length, or none if it has reached the end.
pub fn Beam.place_after(self, picometres: Int, light: Light) -> Point? {
  var left = picometres
  for leg in @legs {
    if left < leg.optical_length(light) {
      return leg.from.moved(leg.heading, left / leg.index(light))
    }

    left -= leg.optical_length(light)
  }

  none
}

fn Leg.optical_length(self, light: Light) -> Int { @length * @index(light) }

fn Leg.index(self, light: Light) -> Int {
  @glass.map(material => light.index_in(material)) else light.surrounding_index()
}

pub type Ending =
  | detected(by: Text)
  | clipped(by: Text)
  | blocked(by: Text)
  | escaped
  | bounce_limit(before: Text)

pub data Branch { beam: Beam, ending: Ending }

pub fn Branch.is_detected(self) -> Bool { @ending is :detected(_) }
