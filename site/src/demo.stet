// One stare with no questions, after which the snake stops. Times are in milliseconds.
import ./answer { Spin }
import ./curves { Curve }
import ./picture { Picture, turns_after }
import ./session { Interruption, full_stare, has_frozen }

pub const seconds_stopped = 12

pub type Part = staring | stopped | over | broken_off(Interruption)

// With a `curve`, the stopped snake really moves against it, and so should look still.
pub type Demo {
  pub readonly spin: Spin,
  pub readonly curve: Curve?,
  elapsed: Int,
  last_frame: Int,
  interruption: Interruption?,
}
  // Its time passes only between two close frames. No method, even one that's added later, can skip
  // ahead, or silently go back to the start.
  claim every pub method {
    gap = @last_frame - old @last_frame
    0 <= gap <= 300 and @elapsed == old @elapsed + gap
  }

  // One that's been broken off keeps its first reason, and one that's over keeps its ending.
  claim every pub method {
    if old @part() is :broken_off(_) | :over { identical(self, old self) }
  }

pub fn Demo.new(spin: Spin, curve: Curve?, now: Int) -> Demo {
  claim result.elapsed == 0 and result.last_frame == now and result.part() == :staring

  Demo { spin, curve, elapsed: 0, last_frame: now, interruption: none }
}

pub fn Demo.part(self) -> Part {
  claim (result == :staring) == (@interruption is none and @elapsed < 20_000)
  claim (result == :over) == (@interruption is none and @elapsed >= 32_000)

  if @interruption is some(cause) { return :broken_off(cause) }
  if @elapsed < full_stare { return :staring }
  if @elapsed < full_stare + seconds_stopped * 1000 { :stopped } else { :over }
}

pub fn Demo.is_running(self) -> Bool { @part() is :staring | :stopped }

pub fn Demo.next_frame(edit self, now: Int) {
  // A gap breaks it off, and any other frame moves it on.
  claim if old @part() is :staring | :stopped {
    if 0 <= now - old @last_frame <= 300 {
      @last_frame == now and @part() is not :broken_off(_)
    } else {
      @part() == :broken_off(:frozen)
    }
  }

  if not @is_running() { return }
  if has_frozen(@last_frame, now) { return @break_off(:frozen) }
  @elapsed += now - @last_frame
  @last_frame = now
}

pub fn Demo.break_off(edit self, cause: Interruption) {
  claim if old @part() is :staring | :stopped { @part() == :broken_off(cause) }

  if @is_running() { @interruption = cause }
}

// How much the snake has really grown since it stopped, as a natural logarithm.
pub fn Demo.growth(self) -> F64 {
  curve = @curve else return 0.0
  seconds = F64(@elapsed - full_stare) / 1000.0
  0.0 - curve.growth_at(seconds.clamp(0.0, F64(seconds_stopped)))
}

pub fn Demo.picture(self) -> Picture {
  if @part() is :broken_off(_) { return Picture { pattern: :blank, mark: :nothing } }
  stared = min(@elapsed, full_stare)
  Picture {
    pattern: :snake(turns_after(@spin, stared), @growth()),
    mark: if @part() == :over { :nothing } else { :eye(1.0 - F64(stared) / F64(full_stare)) },
  }
}
