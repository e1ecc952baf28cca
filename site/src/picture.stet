// What the disc shows at each moment, as plain values.
import ./answer { Drift, Spin }
import ./session { Session }

// Each point of the disc goes dark and light once a turn, so a faster snake would flicker.
const turns_per_second = 1.5

// Rounding grows with a session's length, so the claims about angles and sizes stop at a year.
pub const year = 366 * 86_400_000

// `turns` are clockwise. `growth` is the natural logarithm of how much larger the pattern has got.
pub type Pattern = snake(turns: F64, growth: F64) | scales | rings(growth: F64) | blank

// The mark in the middle holds the player's gaze. The ring round the eye is the share of a stare
// that's left.
pub type Mark = eye(left: F64) | question | nothing

pub data Picture { pattern: Pattern, mark: Mark }

pub fn of_session(session: Session) -> Picture {
  // The snake is on show just when the session counts the time as staring.
  claim (result.pattern is :snake(_, _)) == (session.phase == :staring)
  claim (result.pattern is :rings(_)) == (session.phase == :watching)
  claim (result.pattern == :scales) == (session.phase == :waiting)
  claim (result.mark == :question) == (session.phase == :asking)

  // It has made one and a half turns for each second of staring, the session's way, and not grown.
  claim if result.pattern is :snake(turns, growth) and session.stared <= year {
    clockwise_turns = if session.spin == :clockwise { turns } else { -turns }
    (clockwise_turns - 0.0015 * F64(session.stared)).abs() <= 1e-6 and growth == 0.0
  }

  // The rings have grown at the drift that will be saved with the answer.
  claim if result.pattern is :rings(growth) and session.time_in_phase <= year {
    (growth - F64(session.trial.drift) * F64(session.time_in_phase) / 1e6).abs() <= 1e-6
  }

  match session.phase {
    :staring => {
      left = 1.0 - F64(session.time_in_phase) / F64(session.phase_length())
      Picture { pattern: :snake(turns_after(session.spin, session.stared), 0.0), mark: :eye(left) }
    }

    // A blank would store the illusion up. It needs something still to look at in order to fade.
    :waiting => Picture { pattern: :scales, mark: :eye(0.0) }
    :watching => {
      growth = growth_after(session.trial.drift, session.time_in_phase)
      Picture { pattern: :rings(growth), mark: :eye(0.0) }
    }
    :asking => Picture { pattern: :blank, mark: :question }
    :paused(_) => Picture { pattern: :blank, mark: :nothing }
  }
}

pub fn turns_after(spin: Spin, milliseconds: Int) -> F64 {
  turns = turns_per_second * F64(milliseconds) / 1000.0
  if spin == :clockwise { turns } else { -turns }
}

fn growth_after(drift: Drift, milliseconds: Int) -> F64 {
  F64(drift) / 1000.0 * F64(milliseconds) / 1000.0
}

// For screen readers.
pub fn Pattern.label(self) -> Str {
  match self {
    :snake(_, _) => "A snake coiled in a spiral"
    :scales => "Still scales"
    :rings(_) => "Rings"
    :blank => "A blank disc"
  }
}

expect turns_after(:clockwise, 2000) == 3.0 and turns_after(:counterclockwise, 2000) == -3.0
expect growth_after(-80, 500) == -0.04
