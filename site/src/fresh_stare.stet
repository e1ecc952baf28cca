// A proof about whole sessions, which is never run. It follows a session with a stopwatch of its
// own, so it doesn't rely on the session's count of the staring.
import ./answer { Motion, Spin, Trial }
import ./session { Interruption, Session }

// Everything that the page can do to a session.
pub type Event =
  | frame(now: Int)
  | pause(Interruption)
  | resume(now: Int)
  | plan(Trial)
  | answer(seen: Motion, now: Int)

// Whatever happens, in whatever order, an answer counts only if the spiral has turned for twenty
// seconds since the session began, was paused, or went 0.4 seconds without a frame.
pub fn counts_a_stale_answer(spin: Spin, first: Trial, start: Int, events: [Event]) -> Bool {
  claim not result

  var session = Session(spin, first, start), stopwatch = 0
  for event in events {
    invariant 0 <= stopwatch and session.stared <= stopwatch

    match event {
      :frame(now) => {
        gap = now - session.last_frame
        if not 0 <= gap <= 400 {
          stopwatch = 0
        } else if session.phase == :staring {
          stopwatch += gap
        }

        session.next_frame(now)
      }
      :pause(cause) => {
        stopwatch = 0
        session.pause(cause)
      }
      :resume(now) => session.resume(now)
      :plan(trial) => session.plan(trial)
      :answer(seen, now) => {
        if session.answer(seen, now) is not none and stopwatch < 20_000 { return true }
      }
    }

    if session.is_paused() { stopwatch = 0 }
  }

  false
}
