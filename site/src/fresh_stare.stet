// Proofs about staring, which are never run.
import ./answer { Spin, Trial }
import ./picture { year }
import ./session { Session }
import ./session_events { Event }

// Whatever happens, in whatever order, an answer counts only if the spiral has turned for twenty
// seconds since the session began, was paused, or went 0.3 seconds without a frame. This has a
// stopwatch of its own, so it doesn't rely on the session's timekeeping.
pub fn counts_a_stale_answer(spin: Spin, first: Trial, start: Int, events: [Event]) -> Bool {
  claim not result

  var session = Session(spin, first, start), stopwatch = 0, last_tick = start
  for event in events {
    invariant 0 <= stopwatch and session.stared <= stopwatch
    invariant session.is_paused() or session.last_frame == last_tick

    match event {
      :frame(now) => {
        if not 0 <= now - last_tick <= 300 {
          stopwatch = 0
        } else if session.phase == :staring {
          stopwatch += now - last_tick
        }

        last_tick = now
        session.next_frame(now)
      }
      :pause(cause) => {
        stopwatch = 0
        session.pause(cause)
      }
      :resume(now) => {
        if session.is_paused() { last_tick = now }
        session.resume(now)
      }
      :plan(trial) => session.plan(trial)
      :answer(seen, now) => {
        if session.answer(seen, now) is not none {
          if stopwatch < 20_000 or not 0 <= now - last_tick <= 300 { return true }
          last_tick = now
        }
      }
      :change(seen, now) => _ = session.change_reply(seen, now)
      :settle => session.settle()
    }

    if session.is_paused() { stopwatch = 0 }
  }

  false
}

// Nobody is credited with staring at a snake that stands still, or that seems to turn the other
// way, as it would if it jumped half a turn or more. This is how far clockwise it turns between two
// frames that both show it.
pub fn turn_between_frames(earlier: Session, now: Int) -> F64? {
  claim if result is some(turn) and earlier.last_frame < now and earlier.stared + 300 <= year {
    if earlier.spin == :clockwise { 0.0 < turn < 0.5 } else { -0.5 < turn < 0.0 }
  }

  var later = earlier
  later.next_frame(now)
  :snake(from, _) = picture.of_session(earlier).pattern else return none
  :snake(to, _) = picture.of_session(later).pattern else return none
  to - from
}
