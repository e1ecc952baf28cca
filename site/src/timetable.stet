// A proof about whole sessions, which is never run. It notes the time at which each phase begins,
// so it doesn't rely on the session's own timekeeping.
import ./answer { Reply, Spin, Trial, Wait }
import ./session { Phase, Session }
import ./session_events { Event }

// Whatever happens, in whatever order, each phase runs for its full time, gives way to the right
// one at the first frame after that, and can otherwise be ended only by a pause. The exception is
// the question, which is ended by an answer that counts. That comes within eight seconds, and has
// the wait that was timed and the drift that was shown. A check keeps just that drift's direction.
pub fn breaks_the_timetable(spin: Spin, first: Trial, start: Int, events: [Event]) -> Bool {
  claim not result

  var session = Session(spin, first, start), began = start, is_fresh = true, timed = first
  for event in events {
    invariant session.spin == spin and session.trial == timed
    invariant session.is_paused() or session.time_in_phase == session.last_frame - began
    invariant if session.phase == :staring {
      if is_fresh {
        session.stared == session.time_in_phase
      } else {
        session.stared - session.time_in_phase >= 20_000
      }
    }

    phase = session.phase
    var expected = phase
    match event {
      :frame(now) => {
        session.next_frame(now)
        if now - began >= length(phase, timed.wait, is_fresh) {
          (expected, began) = (following(phase, timed.wait), now)
        }
      }
      :pause(cause) => session.pause(cause)
      :resume(now) => {
        if session.is_paused() { (expected, began, is_fresh) = (:staring, now, true) }
        session.resume(now)
      }
      :plan(trial) => {
        if phase == :staring { timed = trial }
        session.plan(trial)
      }
      :answer(seen, now) => if session.answer(seen, now) is some(reply) {
        if phase != :asking or now - began >= 8_000 { return true }
        if not is_reply_to(timed, spin, reply) { return true }
        (expected, began, is_fresh) = (:staring, now, false)
      }
      :change(seen, now) => _ = session.change_reply(seen, now)
      :settle => session.settle()
    }

    if not session.is_paused() and session.phase != expected { return true }
  }

  false
}

fn is_reply_to(timed: Trial, spin: Spin, reply: Reply) -> Bool {
  match reply {
    :answer(given) => not timed.is_check
      and (given.spin, given.wait, given.drift) == (spin, timed.wait, timed.drift)
    :check(given) =>
      timed.is_check and given.spin == spin and (given.shown == :swelling) == (timed.drift > 0)
  }
}

// These are README.md's figures, in milliseconds. They're written out again on purpose.
table length(phase: Phase, wait: Wait, is_fresh: Bool) -> Int {
  :staring   | _        | true  => 20_000
  :staring   | _        | false => 8_000
  :waiting   | :at_once | _     => 0
  :waiting   | :short   | _     => 2_000
  :waiting   | :medium  | _     => 4_000
  :waiting   | :long    | _     => 8_000
  :watching  | _        | _     => 1_000
  :asking    | _        | _     => 8_000
  :paused(_) | _        | _     => 0
}

table following(phase: Phase, wait: Wait) -> Phase {
  :staring              | :at_once => :watching
  :staring              | _        => :waiting
  :waiting              | _        => :watching
  :watching             | _        => :asking
  :asking or :paused(_) | _        => :paused(:no_answer)
}
