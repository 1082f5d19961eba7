import ../sky { Sky }

fn middle_of(size: F32, age: F32, fades: Bool) -> Rgba {
  seedling = Seedling { at: vec2(3, 4), size, sown: 0 }
  color_at(seedling, vec2(3.09, 4), Light(Sky(), age, 0.02, fades: fades))
}

test "an engraved seedling grows and flowers as the night's does, and then never withers" {
  size = each(F32(0.9), F32(1.6))
  for age in [0, 3, 10, 20] {
    expect middle_of(size, F32(age), false) == middle_of(size, F32(age), true)
  }

  expect middle_of(size, 60, true).a == 0
  for age in [60, 720, 1_000_000] {
    color = middle_of(size, F32(age), false)
    expect color.a > 0.5
    if size > 1.4 {
      expect color.r > color.g > color.b
    } else {
      expect color.g > color.r * 1.5 and color.g > color.b * 1.2  // Starlight is blue.
    }
  }
}
