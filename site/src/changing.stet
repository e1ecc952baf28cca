// Proofs about fixing a wrong key, which are never run.
import ./answer { Motion, Spin, Trial }
import ./notebook { Notebook }
import ./session { Session }
import ./session_events { Event }

// One player slips and changes their reply, and another gives that reply in the first place. Unless
// the slip ended the session, they're left with the same notebook, and their sessions go the same
// way. The results and the next drifts are worked out from nothing else.
pub fn leaves_a_trace(
  before: Notebook,
  spin: Spin,
  trial: Trial,
  slip: Motion,
  meant: Motion,
) -> Bool {
  require slip != meant
  claim not result

  var hasty = copy before, careful = copy before
  if hasty.record(trial.reply(spin, slip)) != :goes_on { return false }
  reply = trial.reply(spin, meant)
  outcome = hasty.change_reply(before, reply)
  if outcome != careful.record(reply) or hasty != careful { return true }

  // Both of those go through `Tally.record`, so this tells an answer from a check again.
  var by_hand = copy before.tally(spin)
  expected = match reply {
    :answer(given) => by_hand.record_answer(given)
    :check(given) => by_hand.record_check(given)
  }

  outcome != expected or hasty.tally(spin) != by_hand
}

// Whatever happens, in whatever order, a key changes a reply just if it's the opposite one, comes
// less than two seconds after the reply with no pause or gap, and the reply hasn't been changed or
// settled already. The change is to the question that was answered, and not to the next one.
pub fn mishandles_a_change(spin: Spin, first: Trial, start: Int, events: [Event]) -> Bool {
  claim not result

  var session = Session(spin, first, start)
  var is_open = false, answered = first, said = Motion.swelling, said_at = start
  for event in events {
    invariant session.spin == spin and is_open == (session.latest is :changeable(_))
    invariant if session.latest is :changeable(reply) {
      reply == answered.reply(spin, said) and session.time_in_phase == session.last_frame - said_at
    }

    match event {
      :frame(now) => session.next_frame(now)
      :pause(cause) => session.pause(cause)
      :resume(now) => session.resume(now)
      :plan(trial) => session.plan(trial)
      :answer(seen, now) => {
        asked = session.trial
        if session.answer(seen, now) is not none {
          (is_open, answered, said, said_at) = (true, asked, seen, now)
        }
      }
      :change(seen, now) => {
        is_in_time = now - said_at < 2_000 and 0 <= now - session.last_frame <= 300
        changed = session.change_reply(seen, now)
        if is_open and seen != said and is_in_time {
          if changed != answered.reply(spin, seen) { return true }
          is_open = false
        } else if changed is not none {
          return true
        }
      }
      :settle => {
        is_open = false
        session.settle()
      }
    }

    if session.phase != :staring { is_open = false }
  }

  false
}
