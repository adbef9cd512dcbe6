fn brightness(color: Color) -> F64 { max(color.red, max(color.green, color.blue)) }

test "at every distance from the set, a point is plainly lit until the last sixth of its steps" {
  level = each(0..=plane.last_level)
  palette = Palette(level)
  limit = 200 + 60 * level
  for halvings in 0..80 {
    early = Orbit { steps: 1, x: 100.0, y: 30.0, dx: F64(halvings).exp2(), dy: 0.0 }
    expect brightness(palette.color(early)) >= 20.0
    expect palette.color(Orbit { ..early, steps: limit * 5 / 6 - 1 }) == palette.color(early)
    expect brightness(palette.color(Orbit { ..early, steps: limit - 1 })) < 10.0
  }
}
