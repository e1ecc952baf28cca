test "every half-life's lifetime is the nearest second to when a tenth is left" {
  for half_life in shortest_half_life..=longest_half_life {
    (curve, lifetime) = (Curve { speed: 10.0, half_life }, F64(whole_lifetime(half_life)))
    expect curve.speed_at(lifetime - 0.5) > 1.0 > curve.speed_at(lifetime + 0.5)
  }
}

test "the growth is the speed added up over time" {
  curve = Curve { speed: 80.0, half_life: 35 }
  var total = 0.0
  for millisecond in 0..5000 {
    total += curve.speed_at(F64(millisecond) / 1000.0) / 1_000_000.0
  }

  expect curve.growth_at(0.0) == 0.0 and curve.growth_at(5.0).is_near(total, 0.0001)
}
