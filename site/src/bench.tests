import json
import ./grid { Hole }
import ./parts { Travel }

fn mirror_at(column: Int, row: Int) -> Part {
  Part { kind: :mirror(true), hole: Hole { column, row } }
}

test "a mount can't take the hole that another's foot is screwed to" {
  var bench = Bench()
  bench.put("MR1", mirror_at(5, 5))
  expect bench.put("MR2", mirror_at(5, 6)) fails Refusal.in_the_way("MR1")
  expect bench.put("MR2", Part { ..mirror_at(5, 7), foot: :north }) fails Refusal.in_the_way("MR1")
  bench.put("MR1", mirror_at(5, 6))
  expect bench.refusal("MR2", mirror_at(5, 7)) == Refusal.in_the_way("MR1")
  expect bench.refusal("MR2", mirror_at(5, 4)) is none
}

test "a foot swings away from the edge" {
  corner = mirror_at(29, 17)
  expect Bench().refusal("MR1", corner) == Refusal.off_table
  expect Bench().with_free_foot("MR1", corner).foot == :north
}

test "a stage is held by its four corners, and there's only one" {
  stage = Part { kind: :stage(Stage {}), hole: Hole { column: 4, row: 3 }, facing: :south }
  expect stage.screws().map(hole => hole.label()).sorted() == ["B4", "B6", "F4", "F6"]
  var bench = Bench()
  bench.put("ST1", stage)
  second = Part { ..stage, hole: Hole { column: 20, row: 9 } }
  expect bench.put("ST2", second) fails Refusal.only_one("ST1")
}

test "a name is used again once its part has gone" {
  var bench = Bench()
  bench.put("MR1", mirror_at(1, 1))
  bench.put("MR2", mirror_at(2, 1))
  expect bench.unused_name(:mirror(false)) == "MR3"
  bench.remove("MR1")
  expect bench.unused_name(:mirror(false)) == "MR1" and bench.parts.keys() == ["MR2"]
}

test "a saved bench is refused if two mounts share a hole" {
  var bench = Bench()
  bench.put("MR1", mirror_at(11, 1))
  bench.put("MR2", mirror_at(22, 1))
  saved = json.encode(bench)
  expect json.try_decode<Bench>(saved) == bench
  expect json.try_decode<Bench>(saved.replace("22", "11")) is none
  expect json.try_decode<Bench>(saved.replace(`"row":1`, `"row":9223372036854775807`)) is none
}

expect Stage { position: 30_000 }.with_travel(:long).position == 55_000
expect Stage { position: 50_000 }.with_travel(:short).position == 25_000

test "a stage keeps its division, and stays on a mark, with any travel" {
  stage = Stage { position: 35_457 }.with_division(each(Division.all))
  expect stage.with_travel(each(Travel.all)).division == stage.division
}

test "a saved stage is refused if it's between marks, and has 1 µm if it gives no division" {
  expect json.try_decode<Stage>(`{"position":35457}`) == Stage { position: 35_457, division: :um1 }
  expect json.try_decode<Stage>(`{"position":35450,"division":"um50"}`)?.division == Division.um50
  expect json.try_decode<Stage>(`{"position":35457,"division":"um50"}`) is none
}
