// Where things go on the chart, in the units of its picture.
import ./candidates { Likely }
import ./fade { Fade, seconds_shown }
import ./tally { Tally }

pub const width = 600.0
pub const height = 400.0
pub const left = 48.0
pub const right = 584.0
pub const top = 36.0
pub const bottom = 344.0

// The speeds that the vertical axis spans, and the distance between its lines.
pub data Axis { lowest: Int, highest: Int, step: Int }

// One answer, drawn beside its wait at the speed of illusion that its drift would have canceled.
pub data Arrow { x: F64, y: F64, points_up: Bool }

// The axis has room for zero, for every answer, and for the start of the curve and its shading.
pub fn axis_for(tally: Tally, curve: Fade?, likely: Likely?) -> Axis {
  var speeds = tally.answers.map(given => -Int(given.drift))
  if curve is some(fade) { speeds.push(fade.speed.to_int_clamped()) }
  if likely is some(shaded) { speeds.extend(shaded.extreme_starts()) }
  lowest = min(speeds.min() else 0, -10)
  highest = max(speeds.max() else 0, 10)
  step = [10, 20, 50].first_where(it => highest - lowest <= 7 * it) else 100
  Axis { lowest: lowest.floor_div(step) * step, highest: highest.ceil_div(step) * step, step }
}

pub fn Axis.lines(self) -> List<Int> {
  List.filled_by((@highest - @lowest) / @step + 1, at => @lowest + at * @step)
}

pub fn Axis.y(self, speed: F64) -> F64 {
  bottom - (bottom - top) * (speed - F64(@lowest)) / F64(@highest - @lowest)
}

// The first wait is set in from the edge, to leave room for its arrows.
pub fn x(seconds: F64) -> F64 {
  left + 32.0 + (right - left - 32.0) * seconds / seconds_shown
}

// The points of a polyline that follows the curve between two times.
pub fn Axis.trace(self, fade: Fade, from: F64, to: F64) -> Text {
  times(from, to).map(time => @point(time, fade.speed_at(time))).join(" ")
}

// The points of a polygon that goes out along the highest likely speeds, and back along the lowest.
pub fn Axis.outline(self, fade: Fade, likely: Likely) -> Text {
  var out = List<Text>(), back = List<Text>()
  for time in times(0.0, seconds_shown) {
    (lowest, highest) = likely.speeds_at(time, fade)
    out.push(@point(time, highest))
    back.push(@point(time, lowest))
  }

  (out + back.reversed()).join(" ")
}

// Five to a second. The curve and its shading have the same ones, so neither cuts across the other.
fn times(from: F64, to: F64) -> List<F64> {
  List.filled_by((5.0 * (to - from)).to_int_clamped() + 1, at => from + F64(at) / 5.0)
}

fn Axis.point(self, seconds: F64, speed: F64) -> Text {
  "{x(seconds).to_fixed(1)},{@y(speed).to_fixed(1)}"
}

// "Swelling" means that the illusion is above the arrow. A repeated answer is moved aside a little,
// so that it doesn't hide the first.
pub fn Axis.arrows(self, tally: Tally) -> List<Arrow> {
  var arrows = List<Arrow>()
  for at, given in tally.answers {
    points_up = given.seen == :swelling
    aside = 13.0 + 4.0 * F64(min(tally.answers[..at].count(earlier => earlier == given), 3))
    center = x(F64(given.wait.seconds))
    arrows.push(Arrow {
      x: if points_up { center + aside } else { center - aside },
      y: @y(-F64(given.drift)),
      points_up,
    })
  }

  arrows
}
