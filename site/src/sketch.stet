// A short way to write a bench in code, for the examples and the tests.
import ./bench { Bench }
import ./grid { Heading, Hole }
import ./parts { Kind, Part }
import ./paths { LightPath, Reflection }

// Each entry has a hole's label, what stands there, and which way it faces.
pub fn sketch(entries: [(Str, Kind, Heading)]) -> Bench {
  var bench = Bench()
  for (label, kind, facing) in entries {
    name = bench.unused_name(kind)
    part = Part(kind, hole(label), facing)
    bench.put(name, bench.with_free_foot(name, part)) catch _ {
      panic("a sketched part doesn't fit")
    }
  }

  bench
}

// The path that reflects off just this splitter, after going through it so many times.
pub fn off(splitter: Str, passes: Size = 0) -> LightPath {
  :reflects_off([Reflection { splitter, passes }])
}

pub const straight_through = LightPath.reflects_off([])

pub fn hole(label: Str) -> Hole {
  number = label[1..].to_int() else panic("a hole's label is a letter and a number")
  Hole { column: number - 1, row: Int(label[0] - 'A') }
}
