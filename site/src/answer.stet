// The words that the whole experiment is written in.
import json { Json }

// What a pattern does, or seems to do.
pub table Motion | label: Str {
  swelling       | "Swelling"
  shrinking      | "Shrinking"
}

pub fn Motion.opposite(self) -> Motion {
  if self == :swelling { :shrinking } else { :swelling }
}

// The snake coils outward clockwise. Turned clockwise, it seems to pour into its center, and the
// aftereffect goes the other way.
pub table Spin     | label: Str         | aftereffect: Motion {
  clockwise        | "Clockwise"        | :swelling
  counterclockwise | "Counterclockwise" | :shrinking
}

pub fn Spin.opposite(self) -> Spin {
  claim result != self

  if self == :clockwise { :counterclockwise } else { :clockwise }
}

// The time between the spiral's stopping and the rings' appearing.
pub table Wait | seconds: Int {
  at_once      | 0
  short        | 2
  medium       | 4
  long         | 8
}

pub const max_drift = 250

// How fast the rings really grow, in tenths of a percent a second. Shrinking is negative. A rate of
// growth is the same on any screen and from any distance, which a speed in pixels wouldn't be.
pub type Drift = Int where -max_drift <= it <= max_drift

// One question to put to the player. A check's drift is so fast that the right answer is plain.
pub data Trial { wait: Wait, drift: Drift, is_check: Bool = false }

// What the player saw when rings with this drift were shown, this long after this spin.
pub data Answer { spin: Spin, wait: Wait, drift: Drift, seen: Motion }

// What the player saw at a check. It has no wait or drift, so nothing can be measured from it.
pub data Check { spin: Spin, shown: Motion, seen: Motion }

pub fn Check.is_miss(self) -> Bool { @seen != @shown }

pub type Reply = answer(Answer) | check(Check)

pub fn Reply.spin(self) -> Spin {
  match self {
    :answer(given) => given.spin
    :check(given) => given.spin
  }
}

pub fn Reply.seen(self) -> Motion {
  match self {
    :answer(given) => given.seen
    :check(given) => given.seen
  }
}

// The other reply to the same question.
pub fn Reply.opposite(self) -> Reply {
  match self {
    :answer(given) => :answer(Answer { ..given, seen: given.seen.opposite() })
    :check(given) => :check(Check { ..given, seen: given.seen.opposite() })
  }
}

pub fn Trial.reply(self, spin: Spin, seen: Motion) -> Reply {
  if not @is_check {
    return :answer(Answer { spin, wait: @wait, drift: @drift, seen })
  }

  :check(Check { spin, shown: if @drift > 0 { :swelling } else { :shrinking }, seen })
}

pub Motion is Json
pub Spin is Json
pub Wait is Json
pub Answer is Json
pub Check is Json
