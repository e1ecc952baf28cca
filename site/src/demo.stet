// One stare with no questions, after which the snake stops. Times are in milliseconds.
import ./answer { Spin }
import ./fade { Fade }
import ./picture { Picture, turns_after }
import ./session { full_stare, has_frozen }

pub const seconds_stopped = 12

pub type Part = staring | stopped | over

// With a curve to `cancel`, the stopped snake really moves against it, and so should look still.
pub type Demo { pub readonly spin: Spin, pub readonly cancel: Fade?, elapsed: Int, last_frame: Int }
  // Its time passes only between two close frames. No method, even one that's added later, can skip
  // ahead, or silently go back to the start.
  claim every pub method {
    gap = @last_frame - old @last_frame
    0 <= gap <= 300 and @elapsed == old @elapsed + gap
  }

pub fn Demo.new(spin: Spin, cancel: Fade?, now: Int) -> Demo {
  Demo { spin, cancel, elapsed: 0, last_frame: now }
}

pub fn Demo.part(self) -> Part {
  if @elapsed < full_stare { return :staring }
  if @elapsed < full_stare + seconds_stopped * 1000 { :stopped } else { :over }
}

// Nothing is being measured, so after a gap the stare just begins again.
pub fn Demo.next_frame(edit self, now: Int) {
  if @part() == :over { return }
  @elapsed = if has_frozen(@last_frame, now) { 0 } else { @elapsed + now - @last_frame }
  @last_frame = now
}

// How much the snake has really grown since it stopped, as a natural logarithm.
pub fn Demo.growth(self) -> F64 {
  fade = @cancel else return 0.0
  seconds = F64(@elapsed - full_stare) / 1000.0
  0.0 - fade.growth_at(seconds.clamp(0.0, F64(seconds_stopped)))
}

pub fn Demo.picture(self) -> Picture {
  stared = min(@elapsed, full_stare)
  Picture {
    pattern: :snake(turns_after(@spin, stared), @growth()),
    mark: if @part() == :over { :nothing } else { :eye(1.0 - F64(stared) / F64(full_stare)) },
  }
}
