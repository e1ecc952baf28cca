// The timing of a session: stare, wait, watch the rings, answer, and round again. Times are in
// milliseconds, and `now` is the clock's.
import ./answer { Answer, Check, Motion, Reply, Spin, Trial }

// A full spell of staring comes first, and again after any pause. Otherwise a top-up is enough.
pub const full_stare = 20_000
const top_up = 8_000
const rings_time = 1_000

// The illusion drains away while the player thinks, so a long silence is a pause too.
const answer_time = 8_000

// So is a longer gap than this between two frames, when the page froze or the device slept. In a
// third of a second the snake makes half a turn, and could seem to have gone either way.
const longest_frame = 300

// A wrong key can be put right for this long.
pub const change_time = 2_000

pub type Interruption = asked_for | left_page | frozen | no_answer

// The player stares at the snake, waits on still scales, watches the rings, and is asked.
pub type Phase = staring | waiting | watching | asking | paused(Interruption)

// What has become of the latest reply. Before the first, there's nothing to change either.
pub type Latest = changeable(Reply) | changed(to: Motion) | settled

pub type Session {
  pub readonly spin: Spin,
  pub readonly trial: Trial,
  pub readonly phase: Phase,
  pub readonly time_in_phase: Int,
  pub readonly stared: Int,  // How long the spiral has turned since the last pause.
  pub readonly last_frame: Int,
  pub readonly latest: Latest = :settled,
}
  claim if @phase is :waiting | :watching | :asking { @stared >= full_stare }
  claim if @phase is :paused(_) { @stared == 0 }
  claim @phase == :staring or @latest == :settled
  claim @stared >= 0 and @time_in_phase >= 0

  // These cover a method that's added later too, which the proofs about whole sessions wouldn't.
  claim every pub method { @spin == old @spin and earns_its_staring(old self, self) }
  claim every pub method { cuts_no_corners(old self, self) }

// Staring adds up only by the time between two close frames of the snake, and starts from nothing
// after a pause.
spec fn earns_its_staring(earlier: Session, later: Session) -> Bool {
  if earlier.is_paused() or later.is_paused() { return later.stared == 0 }
  gap = later.last_frame - earlier.last_frame
  0 <= gap <= 300
    and later.stared == earlier.stared + if earlier.phase == :staring { gap } else { 0 }
}

// Short of a pause, the wait and the rings are never skipped or cut short, and the question that
// they belong to stays the same.
spec fn cuts_no_corners(earlier: Session, later: Session) -> Bool {
  if later.phase is :staring | :paused(_) {
    return later.is_paused() or earlier.phase is not :waiting | :watching
  }

  time = earlier.time_in_phase + later.last_frame - earlier.last_frame
  if later.trial != earlier.trial { return false }
  if later.phase == earlier.phase { return later.time_in_phase == time }
  later.time_in_phase == 0 and match (earlier.phase, later.phase) {
    (:staring, :waiting) => time >= 8_000
    (:staring, :watching) => time >= 8_000 and earlier.trial.wait == :at_once
    (:waiting, :watching) => time >= earlier.trial.wait.seconds * 1000
    (:watching, :asking) => time >= 1_000
    else => false
  }
}

pub fn Session.new(spin: Spin, trial: Trial, now: Int) -> Session {
  Session { spin, trial, phase: :staring, time_in_phase: 0, stared: 0, last_frame: now }
}

pub fn Session.is_paused(self) -> Bool { @phase is :paused(_) }

// How long the current phase lasts, from its start.
pub fn Session.phase_length(self) -> Int {
  match @phase {
    :staring => max(top_up, full_stare - (@stared - @time_in_phase))
    :waiting => @trial.wait.seconds * 1000
    :watching => rings_time
    :asking => answer_time
    :paused(_) => 0
  }
}

pub fn Session.next_frame(edit self, now: Int) {
  // A session pauses by itself after a gap, or eight seconds without an answer, and never
  // otherwise.
  spec gap = now - old @last_frame
  spec is_overdue = old @phase == :asking and old @time_in_phase + gap >= 8_000
  claim @is_paused() == (old @is_paused() or not 0 <= gap <= 300 or is_overdue)

  if @is_paused() { return }
  if has_frozen(@last_frame, now) { return @pause(:frozen) }
  elapsed = now - @last_frame
  @last_frame = now
  @time_in_phase += elapsed
  if @phase == :staring { @stared += elapsed }
  if @time_in_phase >= @phase_length() { @end_phase() }
}

// The first interruption is the one that the player is told about.
pub fn Session.pause(edit self, cause: Interruption) {
  claim @is_paused() and @stared == 0

  if @is_paused() { return }
  (@phase, @time_in_phase, @stared, @latest) = (:paused(cause), 0, 0, :settled)
}

pub fn Session.resume(edit self, now: Int) {
  claim if old @is_paused() { @phase == :staring } else { identical(self, old self) }

  if @is_paused() { self = Session(@spin, @trial, now) }
}

// Sets the question that follows this stare. Once the spiral has stopped, it can't be changed.
pub fn Session.plan(edit self, trial: Trial) {
  claim @trial == if old @phase == :staring { trial } else { old @trial }
  claim @phase == old @phase

  if @phase == :staring { @trial = trial }
}

// Returns the reply to record, or none if it doesn't count.
pub fn Session.answer(edit self, seen: Motion, now: Int) -> Reply? {
  spec gap = now - old @last_frame
  claim (result is not none)
    == (old @phase == :asking and 0 <= gap <= 300 and old @time_in_phase + gap < 8_000)
  claim if result is some(:answer(given)) {
    not old @trial.is_check
      and given == Answer { spin: old @spin, wait: old @trial.wait, drift: old @trial.drift, seen }
  }

  claim if result is some(:check(given)) {
    shown: Motion = if old @trial.drift > 0 { :swelling } else { :shrinking }
    old @trial.is_check and given == Check { spin: old @spin, shown, seen }
  }

  // One showing of the rings gets one answer, and a key that's pressed too soon changes nothing.
  claim @phase != :asking
  claim if result is not none { @phase == :staring }
  claim if old @phase != :asking { identical(self, old self) }

  if @phase != :asking { return none }

  // A key can arrive before the frame that would have noticed a gap, or that the time is up.
  @next_frame(now)
  if @is_paused() { return none }

  reply = @trial.reply(@spin, seen)
  (@phase, @time_in_phase, @latest) = (:staring, 0, :changeable(reply))
  reply
}

pub fn Session.can_change_to(self, seen: Motion) -> Bool {
  @latest is :changeable(given) and given.seen() != seen
}

// Returns the reply to put in place of the latest, or none if that stands.
pub fn Session.change_reply(edit self, seen: Motion, now: Int) -> Reply? {
  // The stare goes on exactly as it would have, and a key that changes nothing uses nothing up.
  claim identical(self, Session { ..old self, latest: @latest })
  claim @latest == if result is none { old @latest } else { Latest.changed(seen) }

  :changeable(given) = @latest else return none
  if given.seen() == seen or has_frozen(@last_frame, now) { return none }

  // This stare began with the reply. A key isn't a frame, so it doesn't move the stare on.
  if @time_in_phase + (now - @last_frame) >= change_time { return none }
  @latest = :changed(seen)
  given.opposite()
}

// Ends the offer of a change, or the news of one.
pub fn Session.settle(edit self) { @latest = :settled }

// A clock that's been set back can't say how long the gap was, so that counts too.
pub fn has_frozen(last_frame: Int, now: Int) -> Bool { not 0 <= now - last_frame <= longest_frame }

fn Session.end_phase(edit self) {
  proved require @time_in_phase >= @phase_length()

  @settle()
  match @phase {
    :staring => @phase = if @trial.wait == :at_once { :watching } else { :waiting }
    :waiting => @phase = :watching
    :watching => @phase = :asking
    :asking | :paused(_) => @pause(:no_answer)
  }

  @time_in_phase = 0
}
