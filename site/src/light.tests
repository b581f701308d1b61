test "each glass has its catalogue index at the helium d line" {
  (material, listed) = each(
    (Material.bk7, 1.5168),
    (Material.silica, 1.45846),
    (Material.sf11, 1.78472),
    (Material.fluorite, 1.43385),
  )
  expect catalogue_index(material, 0.5875618).is_near(listed, 0.00001)
}

// Against air, they're 1.444024 and 1.462596.
test "silica has its well-known indexes at 1550 nm" {
  expect Light { wavelength: :nm1550, timing: :phase }.index_in(:silica) == 1_444_411
  expect Light { wavelength: :nm1550, timing: :group }.index_in(:silica) == 1_462_991
}

// A catalogue's index compares the glass with the air that it was measured in.
test "at 1550 nm, a metre of silica takes as long as 1.444024 m of air" {
  light = Light { wavelength: :nm1550, timing: :phase }
  expect (F64(light.index_in(:silica)) / F64(light.surrounding_index())).is_near(1.444024, 2e-6)
}

expect Light { wavelength: :nm633, timing: :phase }.surrounding_index() == 1_000_272
expect Light { surroundings: :vacuum }.surrounding_index() == 1_000_000
expect Light { diameter: 101 }.radius() == 51

test "glass slows waves more than air does, and pulses more still" (light: Light, glass: Material) {
  waves = Light { ..light, timing: :phase }
  pulses = Light { ..light, timing: :group }
  expect vacuum_index <= light.surrounding_index() < waves.index_in(glass) < pulses.index_in(glass)
}

// Phase indexes at the F, d, r, s and t lines and in the infrared, as Schott and Malitson list
// them. They were written from memory, and not worked out from the Sellmeier terms.
const listed_lines = [0.48613, 0.58756, 0.70652, 0.85211, 1.01398, 2.3254]

table listed_indexes(material: Material) -> List<F64> {
  :bk7      => [1.52238, 1.5168, 1.51289, 1.5098, 1.50731, 1.48921]
  :silica   => [1.46313, 1.45846, 1.45515, 1.45247, 1.45024, 1.43293]
  :sf11     => [1.80651, 1.78472, 1.77119, 1.76182, 1.75542, 1.72937]
  :fluorite => [1.43701, 1.43385, 1.43167, 1.43002, 1.42879, 1.42212]
}

// Schott's older formula has the six powers of λ from λ⁴ to λ⁻⁶. This is the one such curve that
// goes through all the listed indexes.
fn interpolated_index(material: Material, micrometres: F64) -> F64 {
  x = 1.0 / (micrometres * micrometres)
  knots = listed_lines.map(line => 1.0 / (line * line))
  var sum = 0.0
  for i, knot in knots {
    var term = listed_indexes(material)[i] * (knot * knot) / (x * x)
    for j, other in knots {
      if j != i { term *= (x - other) / (knot - other) }
    }

    sum += term
  }

  sum
}

// The tables have five places, and a slope that's taken from them is good to about four. They're
// against air, whose phase index is 1.000273 to within 0.000005 at all of these wavelengths.
test "at each wavelength, a glass's indexes are those that its catalogue's lines give" {
  (material, wavelength) = (each(Material.all), each(Wavelength.all))
  at = F64(wavelength.nanometres) / 1000.0
  phase = interpolated_index(material, at)
  rise = interpolated_index(material, at + 0.001) - interpolated_index(material, at - 0.001)
  group = phase - at * rise / 0.002
  air = 1_000_273.0
  for surroundings in Surroundings.all {
    waves = Light { wavelength, timing: :phase, surroundings }
    expect F64(waves.index_in(material)).is_near(phase * air, 50.0)
    expect F64(Light { ..waves, timing: :group }.index_in(material)).is_near(group * air, 150.0)
  }
}

// These were worked out apart from the page, with each formula's exact derivative. The columns are
// air, N-BK7, silica, N-SF11 and calcium fluoride.
table group_indexes(wavelength: Wavelength) -> List<Int> {
  :nm532  => [1_000_285, 1_549_377, 1_485_765, 1_910_205, 1_452_573]
  :nm633  => [1_000_280, 1_537_172, 1_475_790, 1_854_711, 1_445_414]
  :nm780  => [1_000_276, 1_527_896, 1_468_219, 1_815_454, 1_439_807]
  :nm810  => [1_000_275, 1_526_684, 1_467_236, 1_810_371, 1_439_052]
  :nm850  => [1_000_274, 1_525_308, 1_466_126, 1_804_553, 1_438_181]
  :nm1064 => [1_000_272, 1_521_059, 1_462_796, 1_785_233, 1_435_293]
  :nm1550 => [1_000_270, 1_520_482, 1_462_991, 1_771_718, 1_433_650]
}

test "every group index is right to six places" {
  light = Light { wavelength: each(Wavelength.all) }
  expect [light.surrounding_index()] + Material.all.map(material => light.index_in(material))
    == group_indexes(light.wavelength)
}
