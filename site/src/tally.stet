// All the answers that have been given after one direction of spin, and what's left to ask.
import json { Json }
import ./answer { Answer, Spin, Trial, Wait }
import ./bracket { Bracket }
import ./staircase

// A session asks this many times at each wait. It asks a few more times at a wait whose answers
// haven't yet fallen on both sides of a speed.
const usual_per_wait = 5
const most_per_wait = 8
pub const usual_session_size = usual_per_wait * Wait.all.size

pub type Tally {
  pub readonly spin: Spin,
  pub readonly answers: List<Answer>,
  pub readonly finished_sessions: Size,
  session_start: Size,  // The answers from here on belong to a session that isn't finished.
}
  claim every given in @answers { given.spin == @spin }
  claim @session_start <= @answers.size

pub Tally is Json

pub fn Tally.new(spin: Spin) -> Tally {
  Tally { spin, answers: [], finished_sessions: 0, session_start: 0 }
}

pub fn Tally.answers_at(self, wait: Wait) -> List<Answer> {
  @answers.filter(given => given.wait == wait)
}

pub fn Tally.bracket_at(self, wait: Wait) -> Bracket? {
  // The answers on both sides of a speed were given after the same spin, and at the same wait.
  claim if result is some(found) {
    @answers.has(Answer { spin: @spin, wait, drift: found.low, seen: :shrinking })
      and @answers.has(Answer { spin: @spin, wait, drift: found.high, seen: :swelling })
  }

  // It rests on all the answers at that wait, so `find`'s claims say which speed it is.
  claim result == bracket.find(@answers.filter(given => given.wait == wait))

  bracket.find(@answers_at(wait))
}

// How many answers the unfinished session has.
pub fn Tally.session_size(self) -> Int { @answers.size - @session_start }

// The waits are asked in rounds, so that tiring eyes affect them all alike. `roll` is a random
// number, which picks among those that are left in this round.
pub fn Tally.next_trial(self, roll: Size) -> Trial {
  turns = Wait.all.map(it => @turn_of(it))
  round = Wait.all.filter(it => @turn_of(it) == turns.min())
  wait = round[roll % round.size]
  Trial { wait, drift: staircase.next_drift(@spin, @answers_at(wait)) }
}

// Returns true if this answer finishes a session.
pub fn Tally.record(edit self, given: Answer) -> Bool {
  proved require given.spin == @spin
  claim @spin == old @spin and @answers == old @answers + [given]

  @answers.push(given)
  if Wait.all.any(wait => @is_due(wait)) { return false }
  @finished_sessions += 1
  @session_start = @answers.size
  true
}

// Waits that are due come first, and among them, those that have been asked least.
fn Tally.turn_of(self, wait: Wait) -> (Bool, Int) { (not @is_due(wait), @times_asked(wait)) }

fn Tally.is_due(self, wait: Wait) -> Bool {
  @times_asked(wait) < if @bracket_at(wait) is none { most_per_wait } else { usual_per_wait }
}

fn Tally.times_asked(self, wait: Wait) -> Int {
  @answers[@session_start..].count(given => given.wait == wait)
}
