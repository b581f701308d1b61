// Benches to start from.
import ./parts { Block, Kind, Stage }
import ./plan { Pair, Plan }
import ./sketch { off, sketch, straight_through }
import ./units { Target }

const fold = Kind.mirror(true)
const flat = Kind.mirror(false)

pub table Example | title: Str {
  delay_line      | "Mach–Zehnder with a delay line"
  michelson       | "Unbalanced Michelson"
  walk_off        | "A stage that walks the beam off"
  cavity          | "Light caught between mirrors"
  blank           | "Empty table"
}

pub fn Example.plan(self) -> Plan {
  match self {
    :delay_line => delay_line(@title)
    :michelson => michelson(@title)
    :walk_off => walk_off(@title)
    :cavity => cavity(@title)
    :blank => Plan { bench: sketch([("J5", :laser, :east)]) }
  }
}

fn delay_line(title: Str) -> Plan {
  bench = sketch([
    ("O5", :laser, :east),
    ("O7", :iris(6000), :west),
    ("O10", :splitter, :west),
    ("C10", fold, :east),
    ("D22", :stage(Stage { load: :pair, travel: :long, position: 30_000 }), :west),
    ("E14", fold, :east),
    ("J14", fold, :north),
    ("O16", :glass(Block { material: :silica, thickness: 40_000 }), :east),
    ("O23", fold, :west),
    ("J23", :splitter, :east),
    ("J28", :detector, :west),
    ("H23", :dump, :south),
  ])
  Plan {
    title,
    bench,
    pair: Pair { a: off("BS2"), b: off("BS1") },
    target: Target { amount: 2500, unit: :ps },
  }
}

fn michelson(title: Str) -> Plan {
  bench = sketch([
    ("J6", :laser, :east),
    ("J12", :splitter, :west),
    ("D12", flat, :south),
    ("G12", :glass(Block {}), :south),
    ("J24", :stage(Stage {}), :west),
    ("P12", :detector, :north),
  ])
  Plan {
    title,
    bench,
    pair: Pair { a: off("BS1"), b: off("BS1", passes: 1) },
    target: Target { amount: 300 },
  }
}

fn walk_off(title: Str) -> Plan {
  bench = sketch([
    ("N6", :laser, :east),
    ("N11", :splitter, :west),
    ("N19", :stage(Stage { load: :left }), :west),
    ("H19", fold, :south),
    ("H15", :detector, :east),
    ("D11", fold, :east),
    ("D19", :detector, :west),
  ])
  Plan {
    title,
    bench,
    pair: Pair { a: off("BS1"), b: straight_through },
    target: Target { amount: 20 },
  }
}

fn cavity(title: Str) -> Plan {
  bench = sketch([
    ("J6", :laser, :east),
    ("J15", :splitter, :west),
    ("D15", flat, :south),
    ("P15", flat, :north),
  ])
  Plan { title, bench }
}
