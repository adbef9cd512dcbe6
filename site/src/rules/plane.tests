expect to_float(-3 * units_per_one / 4) == -0.75
expect radius_at(0) == 2 * units_per_one
expect radius_at(75) == units_per_one
expect radius_at(sea_floor) == 2048

test "the view shrinks by the same share on every tick" {
  for depth in 0..sea_floor {
    shrinkage = F64(radius_at(depth + 1)) / F64(radius_at(depth))
    expect shrinkage.is_near(0.9908, 0.0006)
  }
}
