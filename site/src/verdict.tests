import random
import ./answer { Motion }
import ./curves { longest_half_life, shortest_half_life }
import ./notebook { Notebook }
import ./players { bracketed, measured_at, play_session, seen_by }
import ./range

// The finding for these speeds, if the answers behind them leave no doubt.
fn judged(speeds: [F64]) -> Finding {
  points = Wait.all.map(wait => Point { seconds: F64(wait.seconds), speed: speeds[Int(wait)] })
  judge(points, true, _ => true)
}

test "speeds that halve every two seconds are fitted exactly, in either direction" {
  sign = each(1.0, -1.0)
  :fading(curve) =
    judged([80.0 * sign, 40.0 * sign, 20.0 * sign, 5.0 * sign]) else panic("no curve")
  expect curve.half_life == 20 and curve.speed.is_near(80.0 * sign, 0.001)
  expect curve.motion() == if sign > 0.0 { :swelling } else { :shrinking }
}

test "speeds that don't fade, or that vanish at once, get the limits of the half-life" {
  expect judged([40.0, 40.0, 44.0, 48.0]) is :fading(Curve { half_life: 200, .. })
  expect judged([40.0, 0.0, 0.0, 0.0]) is :fading(Curve { half_life: 5, .. })
}

test "tiny or erratic speeds get no curve" {
  expect judged([0.0, 0.0, 0.0, 0.0]) == :no_illusion
  expect judged([4.0, -4.0, 0.0, 2.0]) == :no_illusion
  expect judged([60.0, -60.0, 50.0, -40.0]) == :scattered
}

// This fit starts at 4.4, which is over twice the first speed.
test "a curve that's too faint says so, even if it starts far from the first speed" {
  expect judged([2.0, 6.0, 4.0, 4.0]) == :no_illusion
}

// The speeds are all tiny in the first case, and only their fit is in the second.
test "tiny speeds are no illusion just if the answers at once are from −1.0 to +1.0" {
  (speeds, sign) = (each([4, 0, 0, 0], [2, 6, 4, 4]), each(1, -1))
  for room in 1..=12 {
    drifts = speeds.map(speed => (sign * speed - room, sign * speed + room))
    expect find(bracketed(:clockwise, drifts).tally(:clockwise))
      == if speeds[0] + room <= 10 {
        Finding.no_illusion
      } else {
        Finding.too_close(:faint_or_none)
      }
  }
}

test "exactly a third above or below is within, and a hair more isn't" {
  sign = each(1.0, -1.0)
  for speed in [40.0, 80.0] { expect is_within_a_third(speed * sign, 60.0 * sign) }
  for speed in [39.999, 80.001, -60.0] { expect not is_within_a_third(speed * sign, 60.0 * sign) }
}

// The lifetime that a player with these speeds is given, if they get a curve.
fn lifetime_of(illusion: [Int]) -> Int? {
  :fading(curve) = find(measured_at(:clockwise, illusion).tally(:clockwise)) else return none
  whole_lifetime(curve.half_life)
}

test "a lifetime answers to each wait that's as long, and to speeds that go the same way" {
  sign = each(1, -1)
  cases: List<(List<Int>, Int?)> = [
    ([90, 6, 0, 30], 2),
    ([90, 6, 0, 31], none),
    ([90, 6, 0, -40], 2),
    // The lifetime is 4.3 seconds, which is shown as 4.
    ([90, 16, 30, 0], 4),
    ([90, 16, 31, 0], none),
    ([90, 20, 31, 0], 5),
    ([90, 44, 20, 31], 9),
  ]

  for (illusion, expected) in cases {
    expect lifetime_of(illusion.map(speed => sign * speed)) == expected
  }
}

test "a lifetime that the table contradicts is no curve, even if it's also too close to call" {
  expect find(measured_at(:clockwise, [9, 0, 0, 3]).tally(:clockwise)) == :too_close(:direction)
  expect find(measured_at(:clockwise, [9, 0, 0, 4]).tally(:clockwise)) == :scattered
}

type Speed = Int where 10 <= it <= 240
type HalfLife = Int where shortest_half_life <= it <= longest_half_life

test "any illusion that really fades gets its own curve" (
  speed: Speed,
  half_life: HalfLife,
  is_swelling: Bool,
) {
  truth = Curve { speed: F64(if is_swelling { speed } else { -speed }), half_life }
  finding = judged(Wait.all.map(wait => truth.speed_at(F64(wait.seconds))))
  expect finding is :fading(curve)
    and curve.half_life == half_life
    and curve.speed.is_near(truth.speed, 0.001)
}

// Each of these grows by at least 30% in eight seconds.
test "no illusion that steadily grows gets a curve" (
  speed: Speed,
  doubling: HalfLife,
  is_swelling: Bool,
) {
  growing = Curve { speed: F64(if is_swelling { speed } else { -speed }), half_life: -doubling }
  expect judged(Wait.all.map(wait => growing.speed_at(F64(wait.seconds)))) == :scattered
}

// The large speed has no sign, and takes its direction from the headline, which is the curve's.
test "a curve never goes the other way from the speed that was measured at once" {
  speeds = [-250.0, -40.0, 0.0, 6.0, 200.0, 250.0]
  for first in [-250.0, -2.0, 0.0] {
    for short in speeds {
      for medium in speeds {
        for long in speeds {
          if judged([first, short, medium, long]) is :fading(curve) {
            expect first < 0.0 and curve.motion() == :shrinking
          }
        }
      }
    }
  }
}

test "whatever the four speeds, a curve starts at two to four thirds of the first" (
  first: Speed,
  short: Speed,
  medium: Speed,
  long: Speed,
  is_swelling: Bool,
) {
  illusion = [first, short, medium, long].map(speed => if is_swelling { speed } else { -speed })
  if find(measured_at(:clockwise, illusion).tally(:clockwise)) is :fading(curve) {
    expect 2.0 <= 3.0 * curve.speed / F64(illusion[0]) <= 4.0
  }
}

test "a wait with answers on one side only leaves no curve" {
  var book = Notebook()
  play_session(edit book, :clockwise, [81, 49, 33, 999])
  expect find(book.tally(:clockwise)) == :incomplete
}

// Each player's judgment wobbles by up to 1.5% a second, and one press in 25 is the wrong key.
test "one session measures four in five unsteady players fairly" {
  truth = Curve { speed: 60.0, half_life: 40 }
  var rng = random.new(7), fair = 0, curves = 0, covered = 0
  for _ in 0..200 {
    var book = Notebook()
    while book.tally(:clockwise).finished_sessions == 0 {
      // The checks draw no random numbers, so they don't change what these players answer.
      check = book.tally(:clockwise).next_trial(0)
      if check.is_check {
        _ = book.record(check.reply(:clockwise, seen_by([0; 4], check)))
        continue
      }

      trial = book.tally(:clockwise).next_trial(rng.below(12))
      felt = F64(trial.drift) + truth.speed_at(F64(trial.wait.seconds)) + 30.0 * (rng.float() - 0.5)
      seen: Motion = if (felt > 0.0) != (rng.below(25) == 0) { :swelling } else { :shrinking }
      _ = book.record(trial.reply(:clockwise, seen))
    }

    tally = book.tally(:clockwise)
    if find(tally) is :fading(curve) and 40.0 < curve.speed < 80.0 and 20 <= curve.half_life <= 80 {
      fair += 1
    }

    :fading(curve) = find(tally) else continue
    ends = range.of_half_life(curve, tally.likely())
    curves += 1
    if (ends.low else 0) <= truth.half_life <= (ends.high else 200) { covered += 1 }
  }

  expect fair >= 160

  // The range of the half-life has the true one at least as often.
  expect 5 * covered >= 4 * curves
}

// It was one in seven before there were checks, and a guesser passes those 5 times in 16.
test "pressing keys at random earns a curve in under one session of twenty" {
  set_time_limit(120s)
  var rng = random.new(7), curves = 0
  for _ in 0..2000 {
    var book = Notebook()
    loop {
      trial = book.tally(:clockwise).next_trial(rng.below(12))
      reply = trial.reply(:clockwise, Motion.all[rng.below(2)])
      if book.record(reply) != :goes_on { break }
    }

    if find(book.tally(:clockwise)) is :fading(_) { curves += 1 }
  }

  expect curves < 100
}
