// The page's state: what's been saved, which screen is up, and the session that's running.
import storage
import widgets/dialog
import ./answer { Motion, Reply, Spin, Trial }
import ./demo { Demo }
import ./draft { Draft }
import ./fade { Fade }
import ./notebook { Notebook }
import ./session { Interruption, Session, change_time }
import ./tally { Outcome }
import ./wake_lock { WakeLock }

pub type Screen =
  | home
  | measuring(Session)
  | results(spin: Spin, was_discarded: Bool)
  | watching(Demo)

// Twelve rolls divide evenly among the four, three or two waits or checks that are left.
const rolls = 12

const notebook_key = "notebook"

pub var screen = Screen.home

// The notebook that this tab's latest reply was added to. A change starts again from there.
var before_reply: Notebook? = none

// A slot whose save has failed stops hearing other tabs. So this one only reads.
live saved = storage.slot(notebook_key, Notebook(), on.outside_change: catch_up())

// The screens say when a save has failed, since Stet's own notice would hide the answer buttons.
live writer = storage.slot(notebook_key, Notebook(), shows_notice: false)

var draft = Draft(@saved.value)

pub live notebook = @draft.book
pub live is_unsaved = @draft.is_unsaved()
pub live dropped = Spin.all.filter(spin => @draft.dropped.has(spin))
pub live is_unreadable = @saved.is_unreadable

live is_running = match @screen {
  :measuring(session) => not session.is_paused()
  :watching(demo) => demo.is_running()
  :home | :results(_, _) => false
}

pub fn go_home() { @screen = :home }

pub fn show_results(spin: Spin) { @screen = :results(spin, false) }

pub fn start_session(spin: Spin) {
  claim @screen is :measuring(session) and session.spin == spin and session.stared == 0

  @screen = :measuring(Session(spin, next_trial(spin), now()))
}

pub fn start_demo(spin: Spin, cancel: Fade?) { @screen = :watching(Demo(spin, cancel, now())) }

pub fn pause(cause: Interruption) {
  claim if @screen is :measuring(session) { session.is_paused() }

  if edit @screen is :measuring(session) { session.pause(cause) }
}

// Frames keep coming while there's no picture, so no gap between them would show it.
pub fn lose_picture() {
  claim if @screen is :measuring(session) { session.is_paused() }
  claim if @screen is :watching(demo) { not demo.is_running() }

  pause(:frozen)
  if edit @screen is :watching(demo) { demo.break_off(:frozen) }
}

pub fn resume() {
  claim if old @screen is :measuring(paused) and paused.is_paused() {
    @screen is :measuring(session) and session.spin == paused.spin and session.stared == 0
  }

  if edit @screen is :measuring(session) { session.resume(now()) }

  // Another tab may have added to the tally during the pause.
  plan_next_trial()
}

// Answers the question, or changes the answer that was just given. Either is saved at once, so a
// session can be left and taken up again.
pub fn answer(seen: Motion) {
  if take_change(seen) is some(changed) {
    outcome = save_change(changed) else return settle()
    return carry_on(changed.spin(), outcome)
  }

  reply = take_reply(seen) else return
  carry_on(reply.spin(), save_reply(reply))
}

fn carry_on(spin: Spin, outcome: Outcome) {
  match outcome {
    :goes_on => {
      plan_next_trial()
      settle_soon()
    }
    :finished => show_results(spin)
    :discarded => @screen = :results(spin, true)
  }
}

// The news of a change shows for as long as the offer of one does. A frame could end either late.
action settle_soon() {
  restart if running

  await sleep(Duration.from_ms(change_time))
  settle()
}

fn settle() {
  if edit @screen is :measuring(session) { session.settle() }
}

pub action ask_to_erase(spin: Spin) {
  skip if running

  question = "Erase your {spin.name} answers?"
  detail = "The {spin.opposite().name} ones are kept."
  if await dialog.confirm(question, detail, accept: "Erase", is_destructive: true) {
    erase_answers(spin)
  }
}

fn save_reply(reply: Reply) -> Outcome {
  claim Notebook.record(_, reply) called

  var book = newest_notebook()
  @before_reply = book
  outcome = book.record(reply)
  save(book)
  outcome
}

fn save_change(changed: Reply) -> Outcome? {
  var book = newest_notebook()
  outcome = book.change_reply(try @before_reply, changed)
  save(book)
  outcome
}

fn erase_answers(spin: Spin) {
  var book = newest_notebook()
  book.erase(spin)
  save(book)
}

// A save replaces whatever is there, so each change starts here. Reading again runs `catch_up` if
// there's a save that this tab hasn't heard of.
fn newest_notebook() -> Notebook {
  @saved.read_again()
  @notebook
}

fn save(book: Notebook) {
  @writer.set(book)
  @draft.keep(book, not @writer.has_failed)
}

fn catch_up() {
  newest = @saved.value
  if newest == @draft.saved { return }  // It was this tab's own save.

  // Another tab's answer can be exactly like a refused one, and mustn't be changed in its place.
  if @screen is :measuring(session)
      and newest.tally(session.spin) != @draft.saved.tally(session.spin) {
    @before_reply = none
  }

  @draft.catch_up(newest)
  drop_stale_trial()
}

fn take_reply(seen: Motion) -> Reply? {
  if edit @screen is :measuring(session) { return session.answer(seen, now()) }
  none
}

fn take_change(seen: Motion) -> Reply? {
  if edit @screen is :measuring(session) { return session.change_reply(seen, now()) }
  none
}

fn plan_next_trial() {
  :measuring(current) = @screen else return
  trial = next_trial(current.spin)
  if edit @screen is :measuring(session) { session.plan(trial) }
}

// If another tab has just ended this session, its question may rest on answers that were discarded.
// Resuming plans a new one.
fn drop_stale_trial() {
  :measuring(session) = @screen else return
  tally = @notebook.tally(session.spin)
  possible = List.filled_by(rolls, roll => tally.next_trial(roll))
  if tally.questions_asked() == 0 and not possible.has(session.trial) { pause(:left_page) }
}

fn next_trial(spin: Spin) -> Trial { @notebook.tally(spin).next_trial(Random.below(rolls)) }

// Unlike a frame's own time, the clock keeps going while the device sleeps.
fn now() -> Int { Clock.now().ms() }

task count_frames {
  run while @is_running

  loop {
    _ = await Window.next_frame()
    if edit @screen is :measuring(session) { session.next_frame(now()) }
    if edit @screen is :watching(demo) { demo.next_frame(now()) }
  }
}

// A hidden tab may be shown again before a frame has been missed, so any change of visibility
// counts.
task pause_when_left {
  loop {
    await Window.wait_for(["visibilitychange", "blur"])
    pause(:left_page)
  }
}

// Unlike a session, a demonstration goes on in a window that has only lost the focus.
task break_off_when_hidden {
  loop {
    await Window.wait_for(["visibilitychange"])
    if edit @screen is :watching(demo) { demo.break_off(:left_page) }
  }
}

// A hidden tab loses its lock. It also stops whatever was running, so the next stare asks again.
task keep_screen_awake {
  loop {
    await until @is_running
    _ = await WakeLock.request()
    await until not @is_running
    _ = await WakeLock.release()
  }
}
