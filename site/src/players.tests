// Made-up players, for the other tests to use.
import ./answer { Answer, Motion, Spin, Wait }
import ./notebook { Notebook }

// Plays a whole session without a slip. `illusion` has the speed that the player sees after each
// wait, in tenths of a percent a second, where shrinking is negative.
pub fn play_session(edit book: Notebook, spin: Spin, illusion: [Int]) {
  for roll in 0..100 {
    trial = book.tally(spin).next_trial(roll * 7 / 3)
    seen: Motion = if trial.drift + illusion[Int(trial.wait)] > 0 { :swelling } else { :shrinking }
    if book.record(Answer { spin, wait: trial.wait, drift: trial.drift, seen }) { return }
  }

  panic("the session didn't end")
}

// Has one answer just to each side of each wait's speed, so that those very speeds are found.
pub fn measured_at(spin: Spin, illusion: [Int]) -> Notebook {
  var book = Notebook()
  for wait in Wait.all {
    canceling = -illusion[Int(wait)]
    _ = book.record(Answer { spin, wait, drift: canceling - 2, seen: :shrinking })
    _ = book.record(Answer { spin, wait, drift: canceling + 2, seen: :swelling })
  }

  book
}
