// Made-up players, for the other tests to use.
import json
import random
import ./answer { Answer, Drift, Motion, Spin, Trial, Wait }
import ./notebook { Notebook }

// A player's illusion is the speed that they see after each wait, in tenths of a percent a second,
// where shrinking is negative. This is the usual player's.
pub const usual_illusion: List<Int> = [81, 49, 33, 11]

pub fn add_answer(edit book: Notebook, spin: Spin, wait: Wait, drift: Drift, seen: Motion) {
  _ = book.record(:answer(Answer { spin, wait, drift, seen }))
}

pub fn seen_by(illusion: [Int], trial: Trial) -> Motion {
  if trial.drift + illusion[Int(trial.wait)] > 0 { :swelling } else { :shrinking }
}

// Plays until the session ends, or has had `up_to` questions. The player's only slips are at the
// questions whose numbers are in `slips`.
pub fn play_session(
  edit book: Notebook,
  spin: Spin,
  illusion: [Int],
  slips: [Int] = [],
  up_to: Int? = none,
) {
  for roll in 0..100 {
    asked = book.tally(spin).questions_asked()
    if asked == up_to { return }
    trial = book.tally(spin).next_trial(roll * 7 / 3)
    says_swelling = (seen_by(illusion, trial) == :swelling) != slips.has(asked + 1)
    reply = trial.reply(spin, if says_swelling { :swelling } else { :shrinking })
    if book.record(reply) != :goes_on { return }
  }

  panic("the session didn't end")
}

// Fifty clockwise sessions, which have about 1,000 answers. The player's judgment is out by up to
// `wobble` either way.
pub fn long_measured(wobble: Int) -> Notebook {
  var rng = random.new(1), book = Notebook()
  while book.tally(:clockwise).finished_sessions < 50 {
    trial = book.tally(:clockwise).next_trial(rng.below(12))
    illusion = usual_illusion.map(speed => speed + rng.below(2 * wobble + 1) - wobble)
    _ = book.record(trial.reply(:clockwise, seen_by(illusion, trial)))
  }

  book
}

// The first `count` answers of a clockwise session, in the text that the page saved before it had
// checks.
pub fn saved_before_checks(illusion: [Int], count: Int) -> Text {
  var book = Notebook()
  play_session(edit book, :clockwise, illusion)
  answers = book.tally(:clockwise).answers
  (finished, start) = if count == answers.size { (1, count) } else { (0, 0) }
  `{"clockwise":{"spin":"clockwise","answers":`
    + json.encode(answers[..count])
    + ",\"finished_sessions\":{finished},\"session_start\":{start}},"
    + `"counterclockwise":`
    + `{"spin":"counterclockwise","answers":[],"finished_sessions":0,"session_start":0}}`
}

// Has one answer just to each side of each wait's speed, so that those very speeds are found.
pub fn measured_at(spin: Spin, illusion: [Int]) -> Notebook {
  bracketed(spin, illusion.map(speed => (-speed - 2, -speed + 2)))
}

// Has a "shrinking" and a "swelling" at each wait, at these drifts.
pub fn bracketed(spin: Spin, drifts: [(Int, Int)]) -> Notebook {
  var book = Notebook()
  for wait in Wait.all {
    (low, high) = drifts[Int(wait)]
    add_answer(edit book, spin, wait, low, :shrinking)
    add_answer(edit book, spin, wait, high, :swelling)
  }

  book
}
