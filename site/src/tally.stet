// All the answers that have been given after one direction of spin, and what's left to ask.
import json { Json }
import ./answer { Answer, Check, Motion, Reply, Spin, Trial, Wait, max_drift }
import ./bracket { Bracket }
import ./candidates { Likely }
import ./staircase

// A session asks this many times at each wait. It asks a few more times at a wait whose answers
// haven't yet fallen on both sides of a speed.
const usual_per_wait = 5
const most_per_wait = 8

// A check follows every fourth answer, until the session has had these, in any order.
const answers_per_check = 4
const checks_to_show: List<Motion> = [:swelling, :swelling, :shrinking, :shrinking]

pub const usual_questions = usual_per_wait * Wait.all.size + checks_to_show.size

// Twelve rolls divide evenly among the four, three or two waits or checks that are left.
pub const rolls = 12

// What a reply does to its session.
pub type Outcome = goes_on | finished | discarded

pub type Tally {
  pub readonly spin: Spin,
  pub readonly answers: List<Answer>,
  pub readonly finished_sessions: Size,
  // The answers from here on belong to a session that isn't finished.
  pub readonly session_start: Size,
  pub readonly finished_checks: List<Check> = [],
  pub readonly session_checks: List<Check> = [],
}
  claim every given in @answers { given.spin == @spin }
  claim @session_start <= @answers.size
  claim every given in @finished_checks { given.spin == @spin }
  claim every given in @session_checks { given.spin == @spin }

  // No session that's kept has two misses.
  claim @session_checks.count(given => given.seen != given.shown) <= 1

  // No method, even one that's added later, takes anything from a finished session, and only a
  // check or a changed reply can take anything from the unfinished one.
  claim every pub method { keeps_finished_sessions(old self, self) }
  claim every pub method except [record, record_check, change_reply] {
    begins_with(@answers, old @answers) and begins_with(@all_checks(), old @all_checks())
  }

spec fn keeps_finished_sessions(earlier: Tally, later: Tally) -> Bool {
  begins_with(later.answers[..later.session_start], earlier.answers[..earlier.session_start])
    and begins_with(later.finished_checks, earlier.finished_checks)
    and later.finished_sessions >= earlier.finished_sessions
}

spec fn begins_with<T: Equal>(whole: [T], start: [T]) -> Bool {
  start.size <= whole.size and whole[..start.size] == start
}

spec fn differs_only_at_end(one: [Check], other: [Check]) -> Bool {
  one.size == other.size and every at in 0..one.size - 1 { one[at] == other[at] }
}

spec fn Tally.all_checks(self) -> [Check] { @finished_checks + @session_checks }

pub Tally is Json

pub fn Tally.new(spin: Spin) -> Tally {
  Tally { spin, answers: [], finished_sessions: 0, session_start: 0 }
}

pub fn Tally.answers_at(self, wait: Wait) -> List<Answer> {
  @answers.filter(given => given.wait == wait)
}

pub fn Tally.bracket_at(self, wait: Wait) -> Bracket? {
  // The answers on both sides of a speed were given after the same spin, and at the same wait.
  claim if result is some(found) {
    @answers.has(Answer { spin: @spin, wait, drift: found.low, seen: :shrinking })
      and @answers.has(Answer { spin: @spin, wait, drift: found.high, seen: :swelling })
  }

  // It rests on all the answers at that wait, so `find`'s claims say which speed it is.
  claim result == bracket.find(@answers.filter(given => given.wait == wait))

  bracket.find(@answers_at(wait))
}

pub fn Tally.likely(self) -> Likely {
  claim result == candidates.find(@answers)

  candidates.find(@answers)
}

// How many answers the unfinished session has.
pub fn Tally.session_size(self) -> Int { @answers.size - @session_start }

// How many questions it has had, with its checks.
pub fn Tally.questions_asked(self) -> Int { @session_size() + @session_checks.size }

pub fn Tally.checks(self) -> List<Check> { @finished_checks + @session_checks }

// The waits are asked in rounds, so that tiring eyes affect them all alike. `roll` is a random
// number, which picks among those that are left in this round, or among the checks that are left.
pub fn Tally.next_trial(self, roll: Size) -> Trial {
  // A check is asked just when one is owed, and has the 4-second wait and a drift of 25% a second.
  claim result.is_check == (@session_checks.size < min(@session_size() / 4, 4))
  claim if result.is_check { result.wait.seconds == 4 and result.drift.abs() == 250 }

  // Any other drift rests on the answers at its wait, and on nothing else.
  claim if not result.is_check {
    result.drift == staircase.next_drift(@spin, @answers.filter(given => given.wait == result.wait))
  }

  checks = @possible_checks()
  if not checks.is_empty() {
    drift = if checks[roll % checks.size] == :swelling { max_drift } else { -max_drift }
    return Trial { wait: :medium, drift, is_check: true }
  }

  turns = Wait.all.map(it => @turn_of(it))
  round = Wait.all.filter(it => @turn_of(it) == turns.min())
  wait = round[roll % round.size]
  Trial { wait, drift: staircase.next_drift(@spin, @answers_at(wait)) }
}

// Whether this question must be from a session that has ended: none is under way, and a new one
// couldn't begin with it. A question doesn't say which roll picked it, so each roll is tried.
pub fn Tally.is_left_over(self, trial: Trial) -> Bool {
  @questions_asked() == 0 and not List.filled_by(rolls, roll => @next_trial(roll)).has(trial)
}

pub fn Tally.record(edit self, reply: Reply) -> Outcome {
  proved require reply.spin() == @spin

  // An answer is never recorded as a check, and takes nothing away.
  claim if reply is :answer(given) {
    @answers == old @answers + [given] and @all_checks() == old @all_checks()
  }

  match reply {
    :answer(given) => @record_answer(given)
    :check(given) => @record_check(given)
  }
}

pub fn Tally.record_answer(edit self, given: Answer) -> Outcome {
  proved require given.spin == @spin
  claim @spin == old @spin and @answers == old @answers + [given]
  claim result != :discarded

  @answers.push(given)
  @finish_if_done()
}

pub fn Tally.record_check(edit self, given: Check) -> Outcome {
  proved require given.spin == @spin
  claim @spin == old @spin

  // A session is discarded just at its second miss, and then only its own answers and checks go.
  spec counts = old @possible_checks().has(given.shown)
  spec misses = (old @session_checks + [given]).count(check => check.seen != check.shown)
  claim (result == :discarded) == (counts and misses == 2)
  claim if result == :discarded {
    @answers == old @answers[..@session_start] and @all_checks() == old @finished_checks
  }

  // Otherwise a check changes no answer.
  claim if result != :discarded {
    @answers == old @answers
      and @all_checks() == old @all_checks() + if counts { [given] } else { [] }
  }

  // Another tab has had this check already, and may even have ended its session.
  if not @possible_checks().has(given.shown) { return :goes_on }
  if given.is_miss() and @session_checks.any(earlier => earlier.is_miss()) {
    @answers.truncate(@session_start)
    @session_checks.clear()
    return :discarded
  }

  @session_checks.push(given)
  @finish_if_done()
}

// Puts `changed` in place of its opposite, which was recorded when the tally was `before`. Returns
// none if that reply ended its session, or if another tab has changed the tally since.
pub fn Tally.change_reply(edit self, before: Tally, changed: Reply) -> Outcome? {
  proved require before.spin == @spin and changed.spin() == @spin

  // Whatever `before` is, nothing is altered but the last answer or check, and nothing is added.
  claim if result is none { identical(self, old self) }
  claim if result is some(outcome) and changed is :answer(given) {
    outcome != :discarded
      and old @answers.last() is some(slip)
      and slip.seen != given.seen
      and (slip.wait, slip.drift) == (given.wait, given.drift)
      and @answers == old @answers[..@answers.size - 1] + [given]
      and @all_checks() == old @all_checks()
  }

  // The exception is a check that becomes a second miss, which takes its own session with it.
  claim if result is some(outcome) and changed is :check(given) {
    if outcome == :discarded {
      given.seen != given.shown
        and old @session_checks.any(check => check.seen != check.shown)
        and @answers == old @answers[..@session_start]
        and @all_checks() == old @finished_checks
    } else {
      @answers == old @answers and differs_only_at_end(@all_checks(), old @all_checks())
    }
  }

  var expected = copy before
  if expected.record(changed.opposite()) != :goes_on or self != expected { return none }
  self = before
  @record(changed)
}

fn Tally.finish_if_done(edit self) -> Outcome {
  if @is_check_owed() or Wait.all.any(wait => @is_due(wait)) { return :goes_on }
  @finished_sessions += 1
  @session_start = @answers.size
  @finished_checks.extend(@session_checks)
  @session_checks.clear()
  :finished
}

// A session that was saved before there were checks can be owed several in a row.
fn Tally.is_check_owed(self) -> Bool {
  @session_checks.size < min(@session_size() / answers_per_check, checks_to_show.size)
}

// What a check could show now, which is nothing unless one is owed.
fn Tally.possible_checks(self) -> List<Motion> {
  if not @is_check_owed() { return [] }
  var left = checks_to_show
  for check in @session_checks {
    if left.find(check.shown) is some(at) { _ = left.remove(at) }
  }

  left
}

// Waits that are due come first, and among them, those that have been asked least.
fn Tally.turn_of(self, wait: Wait) -> (Bool, Int) { (not @is_due(wait), @times_asked(wait)) }

fn Tally.is_due(self, wait: Wait) -> Bool {
  @times_asked(wait) < if @bracket_at(wait) is none { most_per_wait } else { usual_per_wait }
}

fn Tally.times_asked(self, wait: Wait) -> Int {
  @answers[@session_start..].count(given => given.wait == wait)
}
