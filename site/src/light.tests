test "each glass has its catalogue index at the helium d line" {
  (material, listed) = each(
    (Material.bk7, 1.5168),
    (Material.silica, 1.45846),
    (Material.sf11, 1.78472),
    (Material.fluorite, 1.43385),
  )
  expect glass_index(material, 0.5875618).is_near(listed, 0.00001)
}

test "silica has its well-known indexes at 1550 nm" {
  expect Light { wavelength: :nm1550, timing: :phase }.index_in(:silica) == 1_444_024
  expect Light { wavelength: :nm1550, timing: :group }.index_in(:silica) == 1_462_596
}

expect Light { wavelength: :nm633, timing: :phase }.surrounding_index() == 1_000_272
expect Light { surroundings: :vacuum }.surrounding_index() == 1_000_000
expect Light { diameter: 101 }.radius() == 51

test "glass slows waves more than air does, and pulses more still" (light: Light, glass: Material) {
  waves = Light { ..light, timing: :phase }
  pulses = Light { ..light, timing: :group }
  expect vacuum_index <= light.surrounding_index() < waves.index_in(glass) < pulses.index_in(glass)
}
