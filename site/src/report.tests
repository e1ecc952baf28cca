// These are the sizes that a curve's first speed and its half-life can have.
type Speed = Int where 5 <= it <= 300
type HalfLife = Int where shortest_half_life <= it <= longest_half_life

test "any curve's motion is told as a change in its own direction, once it has begun" (
  speed: Speed,
  half_life: HalfLife,
  is_swelling: Bool,
) {
  curve = Fade { speed: F64(if is_swelling { speed } else { -speed }), half_life }
  expect change(curve.growth_at(0.0)) == "no change"
  for seconds in [0.1, 12.0] {
    expect change(curve.growth_at(seconds))
      .ends_with(if is_swelling { "larger" } else { "smaller" })
  }
}
