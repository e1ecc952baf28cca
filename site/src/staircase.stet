// Chooses the next drift to show, by stepping against whatever the player last saw.
import ./answer { Answer, Drift, Motion, Spin, max_drift }

// The first drift is 2 more than a multiple of 4, as the limit is, and each step is a multiple
// of 4. So the rings never stand quite still, and any two drifts have room for a speed between
// them.
const first_drift = 22
const smallest_step = 4
const first_step = 32
const largest_step = 128

type Step = Int where smallest_step <= it <= largest_step

// `answers` are those that have been given at one wait, oldest first. Every wait starts from the
// same drift, so that the page doesn't put a fading into the answers itself.
pub fn next_drift(spin: Spin, answers: [Answer]) -> Drift {
  // The drift moves against what was seen, until it reaches its limit.
  claim if answers.last() is some(latest) {
    match latest.seen {
      :swelling => result < latest.drift or result == -max_drift
      :shrinking => result > latest.drift or result == max_drift
    }
  }

  latest = answers.last() else return against(spin.aftereffect) * first_drift
  (latest.drift + against(latest.seen) * step_after(answers)).clamp(-max_drift, max_drift)
}

fn against(motion: Motion) -> Int {
  if motion == :swelling { -1 } else { 1 }
}

// The step halves when the answer changes, to close in. It doubles from the third like answer in a
// row, to catch up with a strong illusion or to recover from a slip.
fn step_after(answers: [Answer]) -> Step {
  var step: Step = first_step
  for at in 1..answers.size {
    if answers[at].seen != answers[at - 1].seen {
      step = max(step / 2, smallest_step)
    } else if at >= 2 and answers[at].seen == answers[at - 2].seen {
      step = min(step * 2, largest_step)
    }
  }

  step
}
