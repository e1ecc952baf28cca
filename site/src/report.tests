import random
import ./curves { longest_half_life, shortest_half_life }
import ./notebook { Notebook }
import ./players { measured_at, play_session }
import ./verdict

// These are the sizes that a curve's first speed and its half-life can have.
type Speed = Int where 5 <= it <= 300
type HalfLife = Int where shortest_half_life <= it <= longest_half_life

test "any curve's motion is told as a change in its own direction, once it has begun" (
  speed: Speed,
  half_life: HalfLife,
  is_swelling: Bool,
) {
  curve = Curve { speed: F64(if is_swelling { speed } else { -speed }), half_life }
  expect growth_in_words(curve.growth_at(0.0)) == "no change"
  for seconds in [0.1, 12.0] {
    expect growth_in_words(curve.growth_at(seconds))
      .ends_with(if is_swelling { "larger" } else { "smaller" })
  }
}

// Only the range under a figure says how far to trust it.
test "every half-life and lifetime is printed as a bare number of seconds" {
  for tenths_of_a_second in shortest_half_life..=longest_half_life {
    curve = Curve { speed: 40.0, half_life: tenths_of_a_second }
    expect half_life(curve).strip_suffix(" s")?.to_float() == curve.half_life_seconds()
    expect lifetime(curve).strip_suffix(" s")?.to_int() == whole_lifetime(curve.half_life)
  }
}

// Each large figure with the range that's under it, or nothing if there's no curve.
fn figures_and_ranges(tally: Tally) -> List<(Text, Text)> {
  :fading(curve) = verdict.find(tally) else return []
  likely = tally.likely()
  [
    (first_speed(tally) else "", likely_speed(tally, likely) else ""),
    (half_life(curve), likely_half_life(curve, likely)),
    (lifetime(curve), likely_lifetime(curve, likely)),
  ]
}

fn numbers_in(text: Str) -> List<F64> {
  text.replace("%/s", "").words().list().filter_map(word => word.to_float())
}

test "every range that's printed includes the figure that's printed above it" (
  speed: Speed,
  half_life: HalfLife,
  seed: u32,
) {
  var rng = random.new(seed), book = Notebook()
  truth = Curve { speed: F64(if seed % 2 == 0 { speed } else { -speed }), half_life }
  for _ in 0..=rng.below(3) {
    illusion =
      Wait.all.map(it => truth.speed_at(F64(it.seconds)).to_int_clamped() + rng.below(21) - 10)
    play_session(edit book, :clockwise, illusion, slips: [rng.below(25)])
  }

  for (large, words) in figures_and_ranges(book.tally(:clockwise)) {
    figure = numbers_in(large)[0]
    expect match numbers_in(words) {
      [low, high] => low <= figure <= high
      [end] => if words.ends_with("or more") { end <= figure } else { figure <= end }
      else => words == "not pinned down"
    }
  }
}

// A separate search found likely starts of 4.2 to 5.9 for both, and half-lives of 2.5 to 4.2.
test "a range is stretched, up or down, to a figure that no likely candidate has" {
  (first, expected) = each(
    (21, "likely 2.0 to 5.9, likely 2.5 to 10.6, likely 8 to 35"),
    (101, "likely 4.2 to 10.0, likely 1.5 to 4.2, likely 5 to 14"),
  )
  var book = Notebook()
  for _ in 0..2 { play_session(edit book, :clockwise, [first, 31, 21, 11]) }

  expect figures_and_ranges(book.tally(:clockwise)).map(it => it.1).join(", ") == expected
}

test "a speed's range stops at 25.0 either way, and a half-life's can reach both limits" {
  sign = each(1, -1)
  book = measured_at(:clockwise, [40, 62, 40, 26].map(speed => sign * speed))
  expect figures_and_ranges(book.tally(:clockwise)) == [
    ("4.0%/s", "likely 3.2 or more"),
    ("11.7 s", "not pinned down"),
    ("39 s", "not pinned down"),
  ]
}
