// Decides what a tally's answers show: a curve, or the reason why there's none.
import ./answer { Drift, Wait }
import ./curves { Curve, whole_lifetime }
import ./fit { Point }
import ./tally { Tally }

// A curve that starts slower than this is within a step or so of no illusion at all.
const faintest_speed = 5.0

// Only answers this close to zero, on both sides, show that there was no illusion.
const widest_faint_drift = 10

// An illusion that hardly fades can be measured this many times faster at the end, just by chance.
const most_growth = 1.25

pub type Finding = incomplete | faint | faint_or_none | scattered | too_close | fading(Curve)

pub fn find(tally: Tally) -> Finding {
  // A curve implies a speed at every wait, so there's none until each has answers on both sides.
  claim (result == :incomplete) == any wait in Wait.all { tally.bracket_at(wait) is none }

  // Nobody is told that they had no illusion, if the table leaves room for one of over 1.0% a
  // second as the spin stopped.
  claim if result == :faint {
    tally.bracket_at(:at_once) is some(first) and first.low.abs() <= 10 and first.high.abs() <= 10
  }

  // Nobody is told that their illusion faded, if it was over a quarter faster at the last wait than
  // at the first.
  claim if result is :fading(_) {
    tally.bracket_at(:at_once) is some(first)
      and tally.bracket_at(:long) is some(last)
      and 4 * last.canceling.abs() <= 5 * first.canceling.abs()
  }

  // Nor is anybody given a curve that starts over a third above or below the speed that was
  // measured as the spin stopped.
  claim if result is :fading(curve) and tally.bracket_at(:at_once) is some(first) {
    measured = -F64(first.canceling)
    3.0 * (curve.speed - measured).abs() <= measured.abs()
  }

  // Nor one that's gone by a wait at which the table has over a third of the first speed left.
  claim if result is :fading(curve) and tally.bracket_at(:at_once) is some(first) {
    every wait in Wait.all {
      if wait.seconds >= whole_lifetime(curve.half_life) and tally.bracket_at(wait) is some(late) {
        left = if first.canceling < 0 { -late.canceling } else { late.canceling }
        3 * left <= first.canceling.abs()
      }
    }
  }

  // Nor one that's in doubt, because a likely candidate starts at zero or goes the other way.
  claim if result is :fading(curve) { tally.likely().all_go(curve.motion()) }

  // It's fitted to the speed that was found at each wait, and to nothing else.
  claim before judge(fitted) {
    fitted.size == Wait.all.size and every at, wait in Wait.all {
      tally.bracket_at(wait) is some(found)
        and fitted[at].seconds == F64(wait.seconds)
        and fitted[at].speed == -F64(found.canceling)
    }
  }

  var points = List<Point>()
  for wait in Wait.all {
    found = tally.bracket_at(wait) else return :incomplete
    points.push(Point { seconds: F64(wait.seconds), speed: -F64(found.canceling) })
  }

  proof if tally.bracket_at(:at_once) is some(first) and tally.bracket_at(:long) is some(last) {
    growth_shows(first.canceling, last.canceling)
  }

  finding = judge(points)
  match finding {
    :faint if not rules_out_an_illusion(tally) => :faint_or_none
    :fading(curve) if Wait.all.any(wait => is_outlived(curve, tally, wait)) => :scattered
    :fading(curve) if not tally.likely().all_go(curve.motion()) => :too_close
    else => finding
  }
}

fn rules_out_an_illusion(tally: Tally) -> Bool {
  tally.bracket_at(:at_once) is some(first)
    and -widest_faint_drift <= first.low
    and first.high <= widest_faint_drift
}

// Whether the curve's lifetime is over by this wait, while the illusion that was measured there
// still has over a third of its first speed.
fn is_outlived(curve: Curve, tally: Tally, wait: Wait) -> Bool {
  if wait.seconds < whole_lifetime(curve.half_life) { return false }
  (some(first), some(late)) = (tally.bracket_at(:at_once), tally.bracket_at(wait)) else return false
  (late.canceling < 0) == (first.canceling < 0) and 3 * late.canceling.abs() > first.canceling.abs()
}

// Rounding can't hide a speed that has grown by over a quarter.
proof fn growth_shows(first: Drift, last: Drift) {
  claim if 4 * last.abs() > 5 * first.abs() { (-F64(last)).abs() > 1.25 * (-F64(first)).abs() }
}

fn judge(points: [Point]) -> Finding {
  if points.all(point => point.speed.abs() < faintest_speed) { return :faint }
  best = fit.best_curve(points)

  // A curve has to account for three quarters of what was measured.
  if fit.squared_error(best, points) > points.sum(point => point.speed * point.speed) / 4.0 {
    return :scattered
  }

  if best.speed.abs() < faintest_speed { return :faint }

  // A nearly flat curve passes that test even if the speeds rose, which isn't a fading.
  (first, last) = (points[0], points[points.size - 1])
  if last.speed.abs() > most_growth * first.speed.abs() { return :scattered }

  // The curve's start is played as what was seen, beside the speed that was measured then.
  if is_within_a_third(best.speed, first.speed) { :fading(best) } else { :scattered }
}

fn is_within_a_third(speed: F64, measured: F64) -> Bool {
  3.0 * (speed - measured).abs() <= measured.abs()
}
