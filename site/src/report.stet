// Puts a tally's findings into words and figures.
import fields
import ./answer { Spin, Wait }
import ./candidates { Likely }
import ./curves { Curve, whole_lifetime }
import ./range { Range }
import ./tally { Tally }
import ./verdict { Finding }

// One line of the table of waits.
pub data Reading { wait: Text, answers: Text, bracket: Text, canceling: Text }

pub Reading is fields.Fields

pub fn reading(tally: Tally, wait: Wait) -> Reading {
  // No speed is printed unless answers have fallen on both sides of it.
  claim result.canceling == match tally.bracket_at(wait) {
    some(found) => signed_rate(found.canceling)
    none => "Not found yet"
  }

  // Its row names its own wait, and the two answers that it lies between.
  claim result.wait == "{wait.seconds} s"
  claim if tally.bracket_at(wait) is some(found) {
    result.bracket == "{signed_rate(found.low)} and {signed_rate(found.high)}"
  }

  answers = tally.answers_at(wait)
  shrinking = answers.count(given => given.seen == :shrinking)
  swelling = answers.size - shrinking
  (bracket, canceling) = match tally.bracket_at(wait) {
    some(found) =>
      ("{signed_rate(found.low)} and {signed_rate(found.high)}", signed_rate(found.canceling))
    none => (Text(what_is_missing(shrinking, swelling)), "Not found yet")
  }

  Reading {
    wait: "{wait.seconds} s",
    answers: "{shrinking} shrinking, {swelling} swelling",
    bracket,
    canceling,
  }
}

table what_is_missing(shrinking: Int, swelling: Int) -> Str {
  0 | 0 => "Nothing asked yet"
  0 | _ => "Only “swelling” so far"
  _ | 0 => "Only “shrinking” so far"
  _ | _ => "The answers disagree"
}

pub fn headline(finding: Finding) -> Str {
  match finding {
    :incomplete => "There’s no curve yet"
    :no_illusion => "The snake didn’t fool you"
    :scattered => "Your answers don’t make a curve"
    :too_close(_) => "Too close to call"
    :fading(curve) if curve.motion() == :swelling => "You saw still things swell"
    :fading(_) => "You saw still things shrink"
  }
}

pub fn explanation(finding: Finding, spin: Spin) -> Text {
  match finding {
    :incomplete => "A curve needs a canceling drift at all four waits, and each of those needs "
      + "answers on both sides of it."
    :no_illusion => "Any illusion was too slow to measure. Try sitting closer, and not letting "
      + "your gaze leave the eye."
    :scattered => "The four speeds don’t follow a steady fading. Another session adds to these "
      + "answers, and may settle them."
    :too_close(:faint_or_none) => "Your answers leave room for a faint illusion, or for none. "
      + "Another session adds to them, and may settle it."
    :too_close(:direction) => "Having no illusion, or one that goes the other way, would explain "
      + "your answers nearly as well. Another session adds to them, and may settle it."
    :fading(curve) if curve.motion() == spin.aftereffect => "That motion was never on the screen. "
      + "It was your own vision, leaning against the {spin.name} spin."
    :fading(_) => "That’s the opposite of what most people see after a {spin.name} spin. Another "
      + "session would tell whether it holds."
  }
}

// The illusion's speed as the spiral stops. It's the measured one, and not the curve's.
pub fn first_speed(tally: Tally) -> Text? {
  claim (result is none) == (tally.bracket_at(:at_once) is none)
  claim if tally.bracket_at(:at_once) is some(found) {
    result == "{in_percent(found.canceling)}%/s"
  }

  found = try tally.bracket_at(:at_once)
  "{tenths(found.canceling.abs())}%/s"
}

pub fn half_life(curve: Curve) -> Text { "{tenths(curve.half_life)} s" }

pub fn lifetime(curve: Curve) -> Text { "{whole_lifetime(curve.half_life)} s" }

pub fn likely_speed(tally: Tally, likely: Likely) -> Text? {
  in_words(range.of_speed(try tally.bracket_at(:at_once), likely), tenths)
}

pub fn likely_half_life(curve: Curve, likely: Likely) -> Text {
  in_words(range.of_half_life(curve, likely), tenths)
}

pub fn likely_lifetime(curve: Curve, likely: Likely) -> Text {
  in_words(range.of_lifetime(curve, likely), seconds => "{seconds}")
}

fn in_words(ends: Range, write: fn(Int) -> Text) -> Text {
  match (ends.low, ends.high) {
    (some(low), some(high)) => "likely {write(low)} to {write(high)}"
    (some(low), none) => "likely {write(low)} or more"
    (none, some(high)) => "likely {write(high)} or less"
    (none, none) => "not pinned down"
  }
}

pub fn status(tally: Tally) -> Text {
  if tally.answers.is_empty() { return "Not measured yet" }
  answers = tally.answers.size.with_noun("answer", "answers")
  if tally.finished_sessions == 0 { return "{answers} so far" }
  sessions = tally.finished_sessions.with_noun("session", "sessions")
  if tally.session_size() == 0 {
    "{answers} in {sessions}"
  } else {
    "{answers} in {sessions} and a bit"
  }
}

pub fn checks(tally: Tally) -> Text? {
  given = tally.checks()
  if given.is_empty() { return none }
  "Checks: {given.count(check => not check.is_miss())} of {given.size} right"
}

// What the button that starts a session says.
pub fn invitation(tally: Tally) -> Text {
  if tally.session_size() > 0 { return "Continue {tally.spin.name}" }
  if tally.finished_sessions > 0 { "Refine {tally.spin.name}" } else { "Measure {tally.spin.name}" }
}

// `growth` is the natural logarithm of how much larger something has got.
pub fn growth_in_words(growth: F64) -> Text {
  if growth == 0.0 { return "no change" }
  percent = (100.0 * growth.expm1()).abs().round().to_int_clamped()
  direction = if growth > 0.0 { "larger" } else { "smaller" }
  if percent == 0 { "under 1% {direction}" } else { "{percent}% {direction}" }
}

pub fn signed_rate(speed: Int) -> Text {
  claim if speed < 0 { result == "−{in_percent(speed)}%/s" }
  claim if speed == 0 { result == "0.0%/s" }
  claim if speed > 0 { result == "+{in_percent(speed)}%/s" }

  sign = if speed < 0 { "−" } else if speed > 0 { "+" } else { "" }
  "{sign}{tenths(speed.abs())}%/s"
}

fn tenths(count: Int) -> Text { "{count / 10}.{count % 10}" }

// The size of a speed in percent, to one decimal place.
spec fn in_percent(speed: Int) -> Text { "{speed.abs() / 10}.{speed.abs() % 10}" }

expect signed_rate(-6) == "−0.6%/s"
  and signed_rate(0) == "0.0%/s"
  and signed_rate(250) == "+25.0%/s"

expect half_life(Curve { speed: 40.0, half_life: 5 }) == "0.5 s"
expect lifetime(Curve { speed: 40.0, half_life: 200 }) == "66 s"
