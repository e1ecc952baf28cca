// Decides what a tally's answers show: a curve, or the reason why there's none.
import ./answer { Drift, Motion, Wait }
import ./curves { Curve, whole_lifetime }
import ./fit { Point }
import ./tally { Tally }

// A speed that's slower than this is within a step or so of no illusion at all.
const faintest_speed = 5.0

// Only answers this close to zero, on both sides, show that there was no illusion.
const widest_still_drift = 10

// An illusion that hardly fades can be measured this many times faster at the end, just by chance.
const most_growth = 1.25

pub type Finding =
  | incomplete  // Some wait has no speed yet.
  | no_illusion
  | scattered  // The speeds don't make a curve.
  | too_close(Doubt)
  | fading(Curve)

// What the answers leave open: whether tiny speeds are an illusion, or which way a curve goes.
pub type Doubt = faint_or_none | direction

pub fn find(tally: Tally) -> Finding {
  // A curve implies a speed at every wait, so there's none until each has answers on both sides.
  claim (result == :incomplete) == any wait in Wait.all { tally.bracket_at(wait) is none }

  // Nobody is told that they had no illusion, if the table leaves room for one of over 1.0% a
  // second as the spin stopped.
  claim if result == :no_illusion {
    tally.bracket_at(:at_once) is some(first) and first.low.abs() <= 10 and first.high.abs() <= 10
  }

  // Nobody is told that their illusion faded, if it was over a quarter faster at the last wait than
  // at the first.
  claim if result is :fading(_) {
    tally.bracket_at(:at_once) is some(first)
      and tally.bracket_at(:long) is some(last)
      and 4 * last.canceling.abs() <= 5 * first.canceling.abs()
  }

  // Nor is anybody given a curve that starts over a third above or below the speed that was
  // measured as the spin stopped.
  claim if result is :fading(curve) and tally.bracket_at(:at_once) is some(first) {
    measured = -F64(first.canceling)
    3.0 * (curve.speed - measured).abs() <= measured.abs()
  }

  // Nor one that's gone by a wait at which the table has over a third of the first speed left.
  claim if result is :fading(curve) and tally.bracket_at(:at_once) is some(first) {
    every wait in Wait.all {
      if wait.seconds >= whole_lifetime(curve.half_life) and tally.bracket_at(wait) is some(late) {
        left = if first.canceling < 0 { -late.canceling } else { late.canceling }
        3 * left <= first.canceling.abs()
      }
    }
  }

  // Nor one that's in doubt, because a likely candidate starts at zero or goes the other way.
  claim if result is :fading(curve) { tally.likely().all_go(curve.motion()) }

  // It's fitted to the speed that was found at each wait, and to nothing else.
  claim before judge(fitted) {
    fitted.size == Wait.all.size and every at, wait in Wait.all {
      tally.bracket_at(wait) is some(found)
        and fitted[at].seconds == F64(wait.seconds)
        and fitted[at].speed == -F64(found.canceling)
    }
  }

  var points = List<Point>()
  for wait in Wait.all {
    found = tally.bracket_at(wait) else return :incomplete
    points.push(Point { seconds: F64(wait.seconds), speed: -F64(found.canceling) })
    proof if tally.bracket_at(:at_once) is some(first) {
      a_third_shows(first.canceling, found.canceling)
    }
  }

  proof if tally.bracket_at(:at_once) is some(first) and tally.bracket_at(:long) is some(last) {
    growth_shows(first.canceling, last.canceling)
  }

  judge(points, rules_out_an_illusion(tally), motion => tally.likely().all_go(motion))
}

// Every rule for a finding from four speeds. The first that applies decides, and its word is final.
// `all_likely_go` is a function, since finding the likely candidates is slow and may not be needed.
fn judge(
  points: [Point],
  is_illusion_ruled_out: Bool,
  all_likely_go: fn(Motion) -> Bool,
) -> Finding {
  too_slow: Finding = if is_illusion_ruled_out { :no_illusion } else { :too_close(:faint_or_none) }
  if points.all(point => is_tiny(point.speed)) { return too_slow }

  curve = fit.best_curve(points)
  (first, last) = (points[0], points[points.size - 1])
  if is_a_poor_fit(curve, points) { return :scattered }
  if is_tiny(curve.speed) { return too_slow }
  if has_grown(first, last) { return :scattered }
  if not is_within_a_third(curve.speed, first.speed) { return :scattered }
  if points.any(late => is_outlived(curve, first, late)) { return :scattered }
  if not all_likely_go(curve.motion()) { return :too_close(:direction) }
  :fading(curve)
}

fn rules_out_an_illusion(tally: Tally) -> Bool {
  tally.bracket_at(:at_once) is some(first)
    and -widest_still_drift <= first.low
    and first.high <= widest_still_drift
}

fn is_tiny(speed: F64) -> Bool { speed.abs() < faintest_speed }

// A curve has to account for three quarters of what was measured.
fn is_a_poor_fit(curve: Curve, points: [Point]) -> Bool {
  fit.squared_error(curve, points) > points.sum(point => point.speed * point.speed) / 4.0
}

// A nearly flat curve can fit well even if the speeds rose, which isn't a fading.
fn has_grown(first: Point, last: Point) -> Bool {
  last.speed.abs() > most_growth * first.speed.abs()
}

// The curve's start is played as what was seen, beside the speed that was measured then.
fn is_within_a_third(speed: F64, measured: F64) -> Bool {
  3.0 * (speed - measured).abs() <= measured.abs()
}

// Whether the curve's lifetime is over by this point, while the illusion that was measured there
// still has over a third of its first speed.
fn is_outlived(curve: Curve, first: Point, late: Point) -> Bool {
  late.seconds >= F64(whole_lifetime(curve.half_life))
    and (late.speed > 0.0) == (first.speed > 0.0)
    and 3.0 * late.speed.abs() > first.speed.abs()
}

// Rounding can't hide a speed that has grown by over a quarter.
proof fn growth_shows(first: Drift, last: Drift) {
  claim if 4 * last.abs() > 5 * first.abs() { (-F64(last)).abs() > 1.25 * (-F64(first)).abs() }
}

// Nor can it hide one that has over a third of the first speed left, going the same way.
proof fn a_third_shows(first: Drift, late: Drift) {
  claim if 3 * (if first < 0 { -late } else { late }) > first.abs() {
    (-F64(late) > 0.0) == (-F64(first) > 0.0) and 3.0 * (-F64(late)).abs() > (-F64(first)).abs()
  }
}
