// How much light slows in glass and in air.
import json { Json }

pub table Material | label: Str {
  bk7              | "N-BK7"
  silica           | "Fused silica"
  sf11             | "N-SF11"
  fluorite         | "Calcium fluoride"
}

pub table Wavelength | nanometres: Int {
  nm532              | 532
  nm633              | 633
  nm780              | 780
  nm810              | 810
  nm850              | 850
  nm1064             | 1064
  nm1550             | 1550
}

// A pulse travels at the group velocity, which is slower than that of the waves inside it.
pub table Timing | label: Str {
  group          | "Pulses (group)"
  phase          | "Waves (phase)"
}

pub table Surroundings | label: Str {
  air                  | "Air at 20 °C"
  vacuum               | "Vacuum"
}

pub const min_diameter = 100
pub const max_diameter = 20_000

pub type Diameter = Int where min_diameter <= it <= max_diameter

pub data Light {
  wavelength: Wavelength = :nm850,
  diameter: Diameter = 3000,
  timing: Timing = :group,
  surroundings: Surroundings = :air,
}

pub Material is Json
pub Wavelength is Json
pub Timing is Json
pub Surroundings is Json
pub Light is Json

// An index is in millionths, so micrometres times an index is an optical length in picometres.
pub const vacuum_index = 1_000_000

pub type Index = Int where vacuum_index <= it <= 2 * vacuum_index

// It's rounded up, so that a beam is never taken to be narrower than it is.
pub fn Light.radius(self) -> Size {
  claim @diameter <= 2 * result <= @diameter + 1

  (@diameter + 1) / 2
}

// A catalogue gives a glass's index against air, and an optical length needs it against a vacuum.
pub fn Light.index_in(self, material: Material) -> Index {
  @index_from(micrometres => catalogue_index(material, micrometres) * air_index(micrometres))
}

pub fn Light.surrounding_index(self) -> Index {
  match @surroundings {
    :air => @index_from(air_index)
    :vacuum => vacuum_index
  }
}

// What a micrometre of this glass adds to an optical length, in place of a micrometre around it.
pub spec fn Light.slowing_in(self, material: Material) -> Int {
  @index_in(material) - @surrounding_index()
}

// The group index is n − λ dn/dλ, where n is the phase index.
fn Light.index_from(self, phase_index: fn(F64) -> F64) -> Int {
  micrometres = F64(@wavelength.nanometres) / 1000.0
  step = 0.0001
  slope = (phase_index(micrometres + step) - phase_index(micrometres - step)) / (2.0 * step)
  index = match @timing {
    :phase => phase_index(micrometres)
    :group => phase_index(micrometres) - micrometres * slope
  }

  (index * F64(vacuum_index)).round().to_int() else panic("an index is finite")
}

fn catalogue_index(material: Material, micrometres: F64) -> F64 {
  squared = micrometres * micrometres
  var sum = 1.0
  for (strength, resonance) in sellmeier_terms(material) {
    sum += strength * squared / (squared - resonance)
  }

  sum.sqrt()
}

// Each term is a strength and a squared wavelength. They're from Schott's catalogue, and from
// Malitson's papers for silica and fluorite.
table sellmeier_terms(material: Material) -> List<(F64, F64)> {
  :bk7      => [(1.03961212, 0.00600069867), (0.231792344, 0.0200179144), (1.01046945, 103.560653)]
  :silica   => [(0.6961663, 0.00467914826), (0.4079426, 0.0135120631), (0.8974794, 97.9340025)]
  :sf11     => [(1.73759695, 0.013188707), (0.313747346, 0.0623068142), (1.89878101, 155.23629)]
  :fluorite => [(0.5675888, 0.00252642999), (0.4710914, 0.0100783328), (3.8484723, 1200.55597)]
}

// Ciddor's formula is for dry air at sea level and 15 °C. A laboratory's is warmer, and so thinner.
fn air_index(micrometres: F64) -> F64 {
  squared = 1.0 / (micrometres * micrometres)
  at_15_degrees = 0.05792105 / (238.0185 - squared) + 0.00167917 / (57.362 - squared)
  1.0 + at_15_degrees * 288.15 / 293.15
}
