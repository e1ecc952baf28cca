// Fits a fading curve to the canceling speeds. An illusion's speed is the opposite of the drift
// that cancels it, and has the same units: tenths of a percent a second, where shrinking is
// negative.
import ./answer { Drift, Motion, Wait }
import ./tally { Tally }

// The half-lives that the waits can tell apart, in tenths of a second.
pub const shortest_half_life = 5
pub const longest_half_life = 200

// A curve that starts slower than this is within a step or so of no illusion at all.
const faintest_speed = 5.0

// Only answers this close to zero, on both sides, show that there was no illusion.
const widest_faint_drift = 10

// An illusion that hardly fades can be measured this many times faster at the end, just by chance.
const most_growth = 1.25

// How many seconds of a curve are drawn and played.
pub const seconds_shown = 16.0

// An illusion that starts at `speed`, and loses half of what's left in each half-life.
pub data Fade { speed: F64, half_life: Int }

pub type Finding = incomplete | faint | faint_or_none | scattered | too_close | fading(Fade)

data Point { seconds: F64, speed: F64 }

pub fn find(tally: Tally) -> Finding {
  // A curve implies a speed at every wait, so there's none until each has answers on both sides.
  claim (result == :incomplete) == any wait in Wait.all { tally.bracket_at(wait) is none }

  // Nobody is told that they had no illusion, if the table leaves room for one of over 1.0% a
  // second as the spin stopped.
  claim if result == :faint {
    tally.bracket_at(:at_once) is some(first) and first.low.abs() <= 10 and first.high.abs() <= 10
  }

  // Nobody is told that their illusion faded, if it was over a quarter faster at the last wait than
  // at the first.
  claim if result is :fading(_) {
    tally.bracket_at(:at_once) is some(first)
      and tally.bracket_at(:long) is some(last)
      and 4 * last.canceling.abs() <= 5 * first.canceling.abs()
  }

  // Nor is anybody given a curve that starts over a third above or below the speed that was
  // measured as the spin stopped.
  claim if result is :fading(curve) and tally.bracket_at(:at_once) is some(first) {
    measured = -F64(first.canceling)
    3.0 * (curve.speed - measured).abs() <= measured.abs()
  }

  // Nor one that's gone by a wait at which the table has over a third of the first speed left.
  claim if result is :fading(curve) and tally.bracket_at(:at_once) is some(first) {
    every wait in Wait.all {
      if wait.seconds >= whole_lifetime(curve.half_life) and tally.bracket_at(wait) is some(late) {
        left = if first.canceling < 0 { -late.canceling } else { late.canceling }
        3 * left <= first.canceling.abs()
      }
    }
  }

  // Nor one that's in doubt, because a likely candidate starts at zero or goes the other way.
  claim if result is :fading(curve) { tally.likely().all_go(curve.motion()) }

  // It's fitted to the speed that was found at each wait, and to nothing else.
  claim before judge(fitted) {
    fitted.size == Wait.all.size and every at, wait in Wait.all {
      tally.bracket_at(wait) is some(found)
        and fitted[at].seconds == F64(wait.seconds)
        and fitted[at].speed == -F64(found.canceling)
    }
  }

  var points = List<Point>()
  for wait in Wait.all {
    found = tally.bracket_at(wait) else return :incomplete
    points.push(Point { seconds: F64(wait.seconds), speed: -F64(found.canceling) })
  }

  proof if tally.bracket_at(:at_once) is some(first) and tally.bracket_at(:long) is some(last) {
    growth_shows(first.canceling, last.canceling)
  }

  finding = judge(points)
  match finding {
    :faint if not rules_out_an_illusion(tally) => :faint_or_none
    :fading(curve) if Wait.all.any(wait => is_outlived(curve, tally, wait)) => :scattered
    :fading(curve) if not tally.likely().all_go(curve.motion()) => :too_close
    else => finding
  }
}

fn rules_out_an_illusion(tally: Tally) -> Bool {
  tally.bracket_at(:at_once) is some(first)
    and -widest_faint_drift <= first.low
    and first.high <= widest_faint_drift
}

// Whether the curve's lifetime is over by this wait, while the illusion that was measured there
// still has over a third of its first speed.
fn is_outlived(curve: Fade, tally: Tally, wait: Wait) -> Bool {
  if wait.seconds < whole_lifetime(curve.half_life) { return false }
  (some(first), some(late)) = (tally.bracket_at(:at_once), tally.bracket_at(wait)) else return false
  (late.canceling < 0) == (first.canceling < 0) and 3 * late.canceling.abs() > first.canceling.abs()
}

// Rounding can't hide a speed that has grown by over a quarter.
proof fn growth_shows(first: Drift, last: Drift) {
  claim if 4 * last.abs() > 5 * first.abs() { (-F64(last)).abs() > 1.25 * (-F64(first)).abs() }
}

pub fn Fade.motion(self) -> Motion {
  if @speed > 0.0 { :swelling } else { :shrinking }
}

pub fn Fade.half_life_seconds(self) -> F64 { F64(@half_life) / 10.0 }

// The time until only a tenth of the speed is left, which is 3.32193 half-lives, to the nearest
// second.
pub fn whole_lifetime(half_life: Int) -> Int { (half_life * 332_193 + 500_000) / 1_000_000 }

pub fn Fade.speed_at(self, seconds: F64) -> F64 {
  @speed * (-seconds / @half_life_seconds()).exp2()
}

// The area under the curve so far, which is the natural logarithm of how much larger a still thing
// has seemed to get.
pub fn Fade.growth_at(self, seconds: F64) -> F64 {
  (@speed - @speed_at(seconds)) / 1000.0 * @half_life_seconds() / F64(2).ln()
}

fn judge(points: [Point]) -> Finding {
  if points.all(point => point.speed.abs() < faintest_speed) { return :faint }
  best = best_fit(points)

  // A curve has to account for three quarters of what was measured.
  if squared_error(best, points) > points.sum(point => point.speed * point.speed) / 4.0 {
    return :scattered
  }

  if best.speed.abs() < faintest_speed { return :faint }

  // A nearly flat curve passes that test even if the speeds rose, which isn't a fading.
  (first, last) = (points[0], points[points.size - 1])
  if last.speed.abs() > most_growth * first.speed.abs() { return :scattered }

  // The curve's start is played as what was seen, beside the speed that was measured then.
  if is_within_a_third(best.speed, first.speed) { :fading(best) } else { :scattered }
}

fn is_within_a_third(speed: F64, measured: F64) -> Bool {
  3.0 * (speed - measured).abs() <= measured.abs()
}

// The least-squares fit. There are few enough half-lives to try them all.
fn best_fit(points: [Point]) -> Fade {
  var best = fit_speed(shortest_half_life, points)
  for half_life in shortest_half_life..=longest_half_life {
    candidate = fit_speed(half_life, points)
    if squared_error(candidate, points) < squared_error(best, points) { best = candidate }
  }

  best
}

fn fit_speed(half_life: Int, points: [Point]) -> Fade {
  shape = Fade { speed: 1.0, half_life }
  overlap = points.sum(point => point.speed * shape.speed_at(point.seconds))
  Fade { speed: overlap / points.sum(point => shape.speed_at(point.seconds).powi(2)), half_life }
}

fn squared_error(fade: Fade, points: [Point]) -> F64 {
  points.sum(point => (point.speed - fade.speed_at(point.seconds)).powi(2))
}
