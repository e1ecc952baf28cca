// Everything that the page can do to a session. The proofs in fresh_stare.stet, timetable.stet and
// changing.stet try every list of these, so a new method of a session needs a case here.
import ./answer { Motion, Trial }
import ./session { Interruption }

pub type Event =
  | frame(now: Int)
  | pause(Interruption)
  | resume(now: Int)
  | plan(Trial)
  | answer(seen: Motion, now: Int)
  | change(seen: Motion, now: Int)
  | settle
