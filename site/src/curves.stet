// The curve that an illusion follows as it fades. An illusion's speed is the opposite of the drift
// that cancels it, and has the same units: tenths of a percent a second, where shrinking is
// negative.
import ./answer { Motion }

// The half-lives that the waits can tell apart, in tenths of a second.
pub const shortest_half_life = 5
pub const longest_half_life = 200

// How many seconds of a curve are drawn and played.
pub const seconds_shown = 16.0

// An illusion that starts at `speed`, and loses half of what's left in each half-life.
pub data Curve { speed: F64, half_life: Int }

pub fn Curve.motion(self) -> Motion {
  if @speed > 0.0 { :swelling } else { :shrinking }
}

pub fn Curve.half_life_seconds(self) -> F64 { F64(@half_life) / 10.0 }

// The time until only a tenth of the speed is left, which is 3.32193 half-lives, to the nearest
// second.
pub fn whole_lifetime(half_life: Int) -> Int { (half_life * 332_193 + 500_000) / 1_000_000 }

pub fn Curve.speed_at(self, seconds: F64) -> F64 {
  @speed * (-seconds / @half_life_seconds()).exp2()
}

// The area under the curve so far, which is the natural logarithm of how much larger a still thing
// has seemed to get.
pub fn Curve.growth_at(self, seconds: F64) -> F64 {
  (@speed - @speed_at(seconds)) / 1000.0 * @half_life_seconds() / F64(2).ln()
}
