// Which screen is up, and the session or the demonstration that's running on it.
import ./answer { Motion, Reply, Spin, Trial }
import ./demo { Demo }
import ./curves { Curve }
import ./saving
import ./session { Interruption, Session, change_time }
import ./tally { Outcome, rolls }

pub type Screen =
  | home
  | measuring(Session)
  | results(spin: Spin, was_discarded: Bool)
  | demonstrating(Demo)

pub var screen = Screen.home

pub live is_running = match @screen {
  :measuring(session) => not session.is_paused()
  :demonstrating(demo) => demo.is_running()
  :home | :results(_, _) => false
}

pub fn go_home() { @screen = :home }

pub fn show_results(spin: Spin) { @screen = :results(spin, false) }

pub fn start_session(spin: Spin) {
  claim @screen is :measuring(session) and session.spin == spin and session.stared == 0

  @screen = :measuring(Session(spin, next_trial(spin), now()))
}

pub fn start_demo(spin: Spin, curve: Curve?) { @screen = :demonstrating(Demo(spin, curve, now())) }

pub fn pause(cause: Interruption) {
  claim if @screen is :measuring(session) { session.is_paused() }

  if edit @screen is :measuring(session) { session.pause(cause) }
}

// Frames keep coming while there's no picture, so no gap between them would show it.
pub fn lose_picture() {
  claim if @screen is :measuring(session) { session.is_paused() }
  claim if @screen is :demonstrating(demo) { not demo.is_running() }

  pause(:frozen)
  if edit @screen is :demonstrating(demo) { demo.break_off(:frozen) }
}

pub fn resume() {
  claim if old @screen is :measuring(paused) and paused.is_paused() {
    @screen is :measuring(session) and session.spin == paused.spin and session.stared == 0
  }

  if edit @screen is :measuring(session) { session.resume(now()) }

  // Another tab may have added to the tally during the pause.
  plan_next_trial()
}

// This is called whenever another tab's save is taken in. If that tab has ended this session, the
// question may rest on answers that are gone. Resuming plans a new one.
pub fn pause_if_question_is_left_over() {
  :measuring(session) = @screen else return
  if saving.notebook.tally(session.spin).is_left_over(session.trial) { pause(:left_page) }
}

// Answers the question, or changes the answer that was just given. Either is saved at once, so a
// session can be left and taken up again.
pub fn answer(seen: Motion) {
  if take_change(seen) is some(changed) {
    // The session already says "Changed to…". If the answer has to stand, settling takes that back.
    outcome = saving.change_reply(changed) else return settle()
    return carry_on(changed.spin(), outcome)
  }

  reply = take_reply(seen) else return
  carry_on(reply.spin(), saving.record_reply(reply))
}

fn carry_on(spin: Spin, outcome: Outcome) {
  match outcome {
    :goes_on => {
      plan_next_trial()
      settle_soon()
    }
    :finished => show_results(spin)
    :discarded => @screen = :results(spin, true)
  }
}

// The news of a change shows for as long as the offer of one does. A frame could end either late.
action settle_soon() {
  restart if running

  await sleep(Duration.from_ms(change_time))
  settle()
}

fn settle() {
  if edit @screen is :measuring(session) { session.settle() }
}

fn take_reply(seen: Motion) -> Reply? {
  if edit @screen is :measuring(session) { return session.answer(seen, now()) }
  none
}

fn take_change(seen: Motion) -> Reply? {
  if edit @screen is :measuring(session) { return session.change_reply(seen, now()) }
  none
}

fn plan_next_trial() {
  :measuring(current) = @screen else return
  trial = next_trial(current.spin)
  if edit @screen is :measuring(session) { session.plan(trial) }
}

fn next_trial(spin: Spin) -> Trial { saving.notebook.tally(spin).next_trial(Random.below(rolls)) }

// Unlike a frame's own time, the clock keeps going while the device sleeps.
fn now() -> Int { Clock.now().ms() }

task count_frames {
  run while @is_running

  loop {
    _ = await Window.next_frame()
    if edit @screen is :measuring(session) { session.next_frame(now()) }
    if edit @screen is :demonstrating(demo) { demo.next_frame(now()) }
  }
}

// A hidden tab may be shown again before a frame has been missed, so any change of visibility
// counts.
task pause_when_left {
  loop {
    await Window.wait_for(["visibilitychange", "blur"])
    pause(:left_page)
  }
}

// Unlike a session, a demonstration goes on in a window that has only lost the focus.
task break_off_when_hidden {
  loop {
    await Window.wait_for(["visibilitychange"])
    if edit @screen is :demonstrating(demo) { demo.break_off(:left_page) }
  }
}
