fn brightness(color: Color) -> F64 { max(color.red, max(color.green, color.blue)) }

test "at every distance from the set, a point is plainly lit, even on its last step" {
  level = each(0..=plane.last_level)
  palette = Palette(level)
  for halvings in 0..80 {
    for steps in [1, 200 + 60 * level] {
      escape = Orbit { steps, x: 100.0, y: 30.0, dx: F64(halvings).exp2(), dy: 0.0 }
      expect brightness(palette.color(escape)) >= 20.0
    }
  }
}
