// The likely range that's shown under each of the three large figures.
import ./bracket { Bracket }
import ./candidates { Likely, fastest_start }
import ./curves { Curve, longest_half_life, shortest_half_life, whole_lifetime }

// An end is none if it has reached a limit of the candidates, since the truth could lie beyond.
pub type Range { pub readonly low: Int?, pub readonly figure: Int, pub readonly high: Int? }
  // Every range includes its figure.
  claim if @low is some(low) { low <= @figure }
  claim if @high is some(high) { @figure <= high }

// In tenths of a percent a second. A speed has no sign, so only its fast end has a limit.
pub fn of_speed(measured: Bracket, likely: Likely) -> Range {
  claim result.figure == measured.canceling.abs()

  figure = measured.canceling.abs()
  (low, high) = stretch(figure, likely.extreme_starts().map(start => start.abs()))
  Range { low, figure, high: if high < fastest_start { high } else { none } }
}

// In tenths of a second.
pub fn of_half_life(curve: Curve, likely: Likely) -> Range {
  claim result.figure == curve.half_life

  (low, high) = stretch(curve.half_life, likely.half_lives())
  Range {
    low: if low > shortest_half_life { low } else { none },
    figure: curve.half_life,
    high: if high < longest_half_life { high } else { none },
  }
}

// In whole seconds.
pub fn of_lifetime(curve: Curve, likely: Likely) -> Range {
  claim result.figure == whole_lifetime(curve.half_life)

  half_life = of_half_life(curve, likely)
  Range {
    low: half_life.low.map(whole_lifetime),
    figure: whole_lifetime(half_life.figure),
    high: half_life.high.map(whole_lifetime),
  }
}

fn stretch(figure: Int, values: [Int]) -> (Int, Int) {
  (min(figure, values.min() else figure), max(figure, values.max() else figure))
}
