// A proof about the checks of a whole session, which is never run. It keeps its own count of the
// questions, the answers and the misses, so it doesn't rely on the tally's.
import ./answer { Answer, Motion }
import ./tally { Tally }

// Whatever is rolled and pressed, the 5th, 10th, 15th and 20th questions are the checks, and the
// tally gains just the answers to the others. The session is discarded just at its second miss,
// which leaves the whole tally as it was before the session began.
pub fn mishandles_a_session(before: Tally, presses: [(Size, Motion)]) -> Bool {
  require before.questions_asked() == 0
  claim not result

  var tally = copy before, measured = copy before.answers, misses = 0
  for asked, (roll, seen) in presses {
    invariant tally.spin == before.spin and tally.session_start == before.session_start
    invariant tally.answers == measured and measured[..before.session_start] == before.answers
    invariant tally.questions_asked() == asked and tally.session_checks.size == min(asked / 5, 4)
    invariant misses == tally.session_checks.count(given => given.seen != given.shown)

    trial = tally.next_trial(roll)
    if trial.is_check != (asked + 1 is 5 | 10 | 15 | 20) { return true }
    if trial.is_check and (trial.drift > 0) != (seen == :swelling) { misses += 1 }
    outcome = match trial.reply(tally.spin, seen) {
      :answer(given) => tally.record_answer(given)
      :check(given) => tally.record_check(given)
    }

    if (outcome == :discarded) != (misses == 2) { return true }
    if outcome == :discarded { return tally != before }
    if not trial.is_check {
      measured.push(Answer { spin: before.spin, wait: trial.wait, drift: trial.drift, seen })
    }

    if tally.answers != measured { return true }
    if outcome == :finished { return false }
  }

  false
}
