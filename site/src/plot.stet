// Where things go on the chart, in the units of its picture.
import ./answer { Motion, Wait }
import ./candidates { Estimate }
import ./curves { Curve, seconds_shown }
import ./tally { Tally }

pub const width = 600.0
pub const left = 48.0
pub const right = 584.0
pub const top = 52.0

// How far an arrow's middle is from its wait's dot. That leaves room for the next wait's arrows.
const arrow_aside = 21.0

// A phone scales the picture down, so there it's taller, and its marks are larger.
pub table Layout | height: F64 | arrow_width: F64 | arrow_height: F64 {
  wide           | 416.0       | 14.0             | 12.0
  narrow         | 700.0       | 18.0             | 17.0
}

pub fn Layout.bottom(self) -> F64 { @height - 56.0 }

// The speeds that the vertical axis spans, and the distance between its lines.
pub data Axis { lowest: Int, highest: Int, step: Int, layout: Layout }

// Some like answers, drawn beside their wait at the speed of illusion that their drift would have
// canceled.
pub data Arrow { x: F64, y: F64, seen: Motion, count: Int }

// The axis has room for zero, for every answer, and for the start of the curve and its shading.
pub fn axis_for(tally: Tally, estimate: read Estimate?, layout: Layout) -> Axis {
  var speeds = tally.answers.map(given => -Int(given.drift))
  if estimate is some(found) {
    speeds.push(found.curve.speed.to_int_clamped())
    speeds.extend(found.likely.extreme_starts())
  }

  lowest = min(speeds.min() else 0, -10)
  highest = max(speeds.max() else 0, 10)
  step = [10, 20, 50].first_where(it => highest - lowest <= 7 * it) else 100
  Axis {
    lowest: lowest.floor_div(step) * step,
    highest: highest.ceil_div(step) * step,
    step,
    layout,
  }
}

pub fn Axis.lines(self) -> List<Int> {
  List.filled_by((@highest - @lowest) / @step + 1, at => @lowest + at * @step)
}

pub fn Axis.y(self, speed: F64) -> F64 {
  bottom = @layout.bottom()
  bottom - (bottom - top) * (speed - F64(@lowest)) / F64(@highest - @lowest)
}

// The first wait is set in from the edge, to leave room for its arrows.
pub fn x(seconds: F64) -> F64 {
  left + 32.0 + (right - left - 32.0) * seconds / seconds_shown
}

// The points of a polyline that follows the curve between two times.
pub fn Axis.trace(self, curve: Curve, from: F64, to: F64) -> Text {
  times(from, to).map(time => @point(time, curve.speed_at(time))).join(" ")
}

// The points of a polygon that goes out along the highest likely speeds, and back along the lowest.
pub fn Axis.outline(self, estimate: Estimate) -> Text {
  var out = List<Text>(), back = List<Text>()
  for time in times(0.0, seconds_shown) {
    (lowest, highest) = estimate.speeds_at(time)
    out.push(@point(time, highest))
    back.push(@point(time, lowest))
  }

  (out + back.reversed()).join(" ")
}

// Five to a second. The curve and its shading have the same ones, so neither cuts across the other.
fn times(from: F64, to: F64) -> List<F64> {
  List.filled_by((5.0 * (to - from)).to_int_clamped() + 1, at => from + F64(at) / 5.0)
}

fn Axis.point(self, seconds: F64, speed: F64) -> Text {
  "{x(seconds).to_fixed(1)},{@y(speed).to_fixed(1)}"
}

// "Swelling" means that the illusion is above the arrow. Each wait has a column of those on one
// side of its dot, and a column of "shrinking" on the other.
pub fn Axis.arrows(self, tally: Tally) -> List<Arrow> {
  Wait.all.flat_map(wait => Motion.all.flat_map(seen => @column(tally, wait, seen)))
}

// Answers that would cover each other share one arrow, at their average.
fn Axis.column(self, tally: Tally, wait: Wait, seen: Motion) -> List<Arrow> {
  answers = tally.answers_at(wait).filter(given => given.seen == seen)

  // On these sides, the arrows keep out of the way of this spin's usual curve.
  aside = if seen == tally.spin.aftereffect { -arrow_aside } else { arrow_aside }
  var column = List<Arrow>()
  for drift in answers.map(given => given.drift).sorted() {
    var lower = Arrow { x: x(F64(wait.seconds)) + aside, y: @y(-F64(drift)), seen, count: 1 }
    while column.last() is some(upper) and lower.y - upper.y < @room_between(upper, lower) {
      count = upper.count + lower.count
      y = (upper.y * F64(upper.count) + lower.y * F64(lower.count)) / F64(count)
      lower = Arrow { ..lower, y, count }
      _ = column.pop()
    }

    column.push(lower)
  }

  column
}

// A shared arrow has its number behind it, which takes a little more room than the arrow does.
fn Axis.room_between(self, upper: Arrow, lower: Arrow) -> F64 {
  ahead = if upper.seen == :swelling { upper } else { lower }
  @layout.arrow_height * if ahead.count > 1 { 2.3 } else { 1.0 }
}
