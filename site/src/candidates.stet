// Finds the curves that explain the answers about as well as any does. A candidate's start is in
// tenths of a percent a second, where shrinking is negative, and its half-life in tenths of a
// second.
import ./answer { Answer, Motion }
import ./curves { Curve, longest_half_life, shortest_half_life }

pub const fastest_start = 250

// The more answers there are, the more slips there are among them.
const answers_per_slip = 40

// The lowest and the highest start that's likely with one half-life.
data Starts { half_life: Int, lowest: Int, highest: Int }

pub type Likely { starts: List<Starts> }

// The curve that was found, with the candidates that are likely beside it.
pub data Estimate { curve: Curve, likely: Likely }

pub fn find(answers: [Answer]) -> Likely {
  table = List.filled_by(
    longest_half_life - shortest_half_life + 1,
    at => scores(answers, shortest_half_life + at),
  )
  best = table.filter_map(row => row.max()).max() else panic("there are always candidates")
  needed = best - 1 - answers.size / answers_per_slip

  var starts = List<Starts>()
  for at, row in table {
    first = row.find_where(score => score >= needed) else continue
    last = row.find_last_where(score => score >= needed) else continue
    starts.push(Starts {
      half_life: shortest_half_life + at,
      lowest: first - fastest_start,
      highest: last - fastest_start,
    })
  }

  Likely { starts }
}

// Whether none of them starts at zero, or goes the other way.
pub fn Likely.all_go(self, motion: Motion) -> Bool {
  @starts.all(it => if motion == :swelling { it.lowest > 0 } else { it.highest < 0 })
}

pub fn Likely.half_lives(self) -> List<Int> { @starts.map(it => it.half_life) }

// The lowest and the highest start of each half-life.
pub fn Likely.extreme_starts(self) -> List<Int> { @starts.flat_map(it => [it.lowest, it.highest]) }

// The lowest and the highest likely speed at this time, stretched to include the curve's.
pub fn Estimate.speeds_at(self, seconds: F64) -> (F64, F64) {
  var lowest = @curve.speed_at(seconds), highest = @curve.speed_at(seconds)
  for starts in @likely.starts {
    share_left = Curve { speed: 1.0, half_life: starts.half_life }.speed_at(seconds)
    lowest = min(lowest, F64(starts.lowest) * share_left)
    highest = max(highest, F64(starts.highest) * share_left)
  }

  (lowest, highest)
}

// How many answers each start explains with this half-life, from the lowest start up. An answer is
// explained by all the starts on one side of some speed, so only the changes have to be counted.
fn scores(answers: [Answer], half_life: Int) -> List<Int> {
  var changes = List.filled(2 * fastest_start + 2, 0)
  for given in answers {
    // This is the start that the drift cancels exactly, and so explains neither answer. It can be
    // whole only after a whole number of half-lives, and then nothing here is rounded.
    canceled = -F64(given.drift) * (F64(10 * given.wait.seconds) / F64(half_life)).exp2()
    match given.seen {
      :swelling => changes[starts_below(canceled.floor() + 1.0)] += 1
      :shrinking => {
        changes[0] += 1
        changes[starts_below(canceled.ceil())] -= 1
      }
    }
  }

  for at in 1..changes.size { changes[at] += changes[at - 1] }

  changes[..changes.size - 1]
}

// How many of the candidates' starts are lower than this whole speed.
fn starts_below(speed: F64) -> Int {
  speed.to_int_clamped(-fastest_start, fastest_start + 1) + fastest_start
}
