// The marks on a stage's micrometer, which are the whole divisions from 0. They're taken to go on
// past both ends of the travel, as a search range may.
import json { Json }

pub table Division | micrometres: Int {
  um1              | 1
  um2              | 2
  um5              | 5
  um10             | 10
  um20             | 20
  um50             | 50
  um100            | 100
}

pub Division is Json

pub fn Division.label(self) -> Text { "{@micrometres} µm" }

pub fn Division.has_mark(self, reading: Int) -> Bool { reading % @micrometres == 0 }

// The mark that's at this reading, or else the next one below.
pub fn Division.round_down(self, reading: Int) -> Int {
  claim @has_mark(result) and result <= reading < result + @micrometres

  reading - reading.floor_mod(@micrometres)
}

pub fn Division.round_up(self, reading: Int) -> Int {
  claim @has_mark(result) and result - @micrometres < reading <= result

  @round_down(reading + @micrometres - 1)
}

// A half goes up.
pub fn Division.round(self, reading: Int) -> Int {
  claim @has_mark(result) and -@micrometres < 2 * (result - reading) <= @micrometres

  @round_down(reading + @micrometres / 2)
}

expect Division.all.map(it => it.round(12_345))
  == [12_345, 12_346, 12_345, 12_350, 12_340, 12_350, 12_300]

expect [12_342, 12_343].map(it => Division.um5.round(it)) == [12_340, 12_345]
expect [-11, -10, 10, 11].map(it => Division.um10.round_down(it)) == [-20, -10, 10, 10]
expect [-11, -10, 10, 11].map(it => Division.um10.round_up(it)) == [-10, -10, 10, 20]
