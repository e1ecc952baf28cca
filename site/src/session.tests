import ./answer { Wait }

fn begin(wait: Wait) -> Session { Session(:counterclockwise, Trial { wait, drift: 22 }, 0) }

// Draws a frame every tenth of a second until the phase changes, and returns how long that took.
fn finish_phase(edit session: Session) -> Int {
  (phase, start) = (session.phase, session.last_frame)
  while session.phase == phase { session.next_frame(session.last_frame + 100) }

  session.last_frame - start
}

fn run_until(edit session: Session, phase: Phase) {
  while session.phase != phase { _ = finish_phase(edit session) }
}

test "a full stare, the wait and the rings lead to an answer, and then a top-up" {
  var session = begin(:medium)
  expect finish_phase(edit session) == 20_000 and session.phase == :waiting
  expect finish_phase(edit session) == 4_000 and session.phase == :watching
  expect finish_phase(edit session) == 1_000 and session.phase == :asking
  expect session.answer(:shrinking, 25_050)
    == Reply.answer(Answer { spin: :counterclockwise, wait: :medium, drift: 22, seen: :shrinking })
  expect session.answer(:shrinking, 25_060) is none

  session.plan(Trial { wait: :at_once, drift: 54 })
  expect finish_phase(edit session) == 8_000 and session.phase == :watching
}

test "a pause in any phase brings back the full stare" {
  var session = begin(:short)
  run_until(edit session, :asking)
  expect session.answer(:swelling, session.last_frame) is not none
  run_until(edit session, each(Phase.staring, Phase.waiting, Phase.watching, Phase.asking))

  session.pause(:left_page)
  session.pause(:asked_for)
  expect session.phase == :paused(:left_page)
  expect session.answer(:swelling, session.last_frame) is none
  session.resume(900_000)
  expect finish_phase(edit session) == 20_000
}

test "eight seconds without an answer are a pause" {
  var session = begin(:at_once)
  run_until(edit session, :asking)
  expect finish_phase(edit session) == 8_000 and session.phase == :paused(:no_answer)
}

test "an answer that's late doesn't count, even if no frame has noticed yet" {
  (delay, counts) = each((7_999, true), (8_000, false), (8_200, false))
  var session = begin(:at_once)
  run_until(edit session, :asking)
  asked = session.last_frame
  for frame in 1..=79 { session.next_frame(asked + frame * 100) }

  expect (session.answer(:swelling, asked + delay) is not none) == counts
  expect session.phase == if counts { :staring } else { :paused(:no_answer) }
}

test "a gap between frames is a pause, and so is a clock that goes back" {
  var session = begin(:long)
  session.next_frame(300)
  expect session.phase == :staring
  session.next_frame(each(601, 299, 86_400_000))
  expect session.phase == :paused(:frozen)
}

test "an answer that comes after a gap, and before any frame, doesn't count" {
  var session = begin(:at_once)
  run_until(edit session, :asking)
  expect session.answer(:swelling, session.last_frame + 301) is none
  expect session.phase == :paused(:frozen)
}

test "resuming a session that isn't paused changes nothing" {
  var session = begin(:at_once)
  session.next_frame(300)
  session.resume(350)
  expect session.stared == 300
}

// Returns a session whose first question was answered "swelling" at 21 seconds.
fn just_answered() -> Session {
  var session = begin(:at_once)
  run_until(edit session, :asking)
  expect session.answer(:swelling, 21_000) is not none
  session.plan(Trial { wait: :long, drift: 54 })
  session
}

test "the opposite key changes an answer once, and keeps its question and the stare" {
  var session = just_answered()
  expect session.change_reply(:swelling, 21_050) is none
  expect session.change_reply(:shrinking, 21_060)
    == Reply.answer(Answer { spin: :counterclockwise, wait: :at_once, drift: 22, seen: :shrinking })
  for seen in Motion.all { expect session.change_reply(seen, 21_070) is none }

  _ = finish_phase(edit session)
  expect session.last_frame == 29_000
}

test "two seconds is too late for a change, even if no frame has noticed yet" {
  (delay, counts) = each((1_999, true), (2_000, false), (2_100, false))
  var session = just_answered()
  for frame in 1..=19 { session.next_frame(21_000 + frame * 100) }

  expect (session.change_reply(:shrinking, 21_000 + delay) is not none) == counts
}

test "an answer can't be changed after a gap, a clock that goes back, or a pause" {
  var session = just_answered()
  for now in [21_301, 20_999] { expect session.change_reply(:shrinking, now) is none }

  session.pause(:asked_for)
  expect session.change_reply(:shrinking, 21_100) is none
  session.resume(21_200)
  expect session.change_reply(:shrinking, 21_300) is none
}
