import ./bracket

// The answers of a player who never errs, and whose illusion is canceled at `canceling`.
fn steady_player(spin: Spin, canceling: Int, count: Int) -> List<Answer> {
  var answers = List<Answer>()
  for _ in 0..count {
    drift = next_drift(spin, answers)
    seen: Motion = if drift > canceling { :swelling } else { :shrinking }
    answers.push(Answer { spin, wait: :at_once, drift, seen })
  }

  answers
}

fn drifts(answers: [Answer]) -> List<Int> { answers.map(given => Int(given.drift)) }

test "the step halves each time that the answer changes" {
  expect drifts(steady_player(:clockwise, -76, 7)) == [-22, -54, -86, -70, -78, -74, -78]
  expect drifts(steady_player(:counterclockwise, 76, 7)) == [22, 54, 86, 70, 78, 74, 78]
}

test "the step doubles while the answer stays the same, and the drift stops at its limit" {
  expect drifts(steady_player(:clockwise, -999, 7)) == [-22, -54, -86, -150, -250, -250, -250]
}

test "two sessions find a steady player's speed" {
  spin = each(Spin.clockwise, Spin.counterclockwise)
  canceling = each(-149..150)
  found = bracket.find(steady_player(spin, canceling, 10)) else panic("no speed was found")
  expect found.low <= canceling < found.high
  expect (found.canceling - canceling).abs() <= 8
}

test "the rings always drift, whatever is answered" (spin: Spin, motions: List<Motion>) {
  var answers = List<Answer>()
  for seen in motions {
    drift = next_drift(spin, answers)
    expect drift.floor_mod(4) == 2
    answers.push(Answer { spin, wait: :at_once, drift, seen })
  }
}
