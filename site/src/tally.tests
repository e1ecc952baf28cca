import json
import random
import ./answer { Reply }
import ./notebook { Notebook }
import ./players { play_session, saved_before_checks, seen_by, usual_illusion }

// Plays the rest of a clockwise session, and returns the number and the drift of each check.
fn checks_asked(edit book: Notebook, illusion: [Int], rolls: [Int]) -> List<(Int, Int)> {
  var checks = List<(Int, Int)>()
  loop {
    tally = book.tally(:clockwise)
    trial = tally.next_trial(rolls[checks.size % rolls.size])
    if trial.is_check {
      expect trial.wait.seconds == 4
      checks.push((tally.questions_asked() + 1, trial.drift))
    }

    reply = trial.reply(:clockwise, seen_by(illusion, trial))
    if book.record(reply) == :finished { return checks }
  }
}

test "every session's 5th, 10th, 15th and 20th questions are checks, and no extra one is" {
  illusion = each(usual_illusion, [999, 999, 33, 999])
  var book = Notebook()
  for _ in 0..2 {
    checks = checks_asked(edit book, illusion, [1])
    expect checks.map(it => it.0) == [5, 10, 15, 20]
    expect checks.map(it => it.1).sorted() == [-250, -250, 250, 250]
  }
}

test "each of the six orders of two swelling and two shrinking checks is as likely" {
  var orders = Map<List<Int>, Int>()
  for roll in 0..24 {
    var book = Notebook()
    drifts = checks_asked(edit book, usual_illusion, [roll % 4, roll / 4 % 3, roll / 12, 0])
      .map(it => it.1)
    expect drifts.sum() == 0
    orders.get_or_insert(drifts, 0) += 1
  }

  expect orders.values() == [4, 4, 4, 4, 4, 4]
}

test "a session that was left before there were checks catches up first" {
  (answers, numbers) =
    each((3, [5, 10, 15, 20]), (4, [5, 10, 15, 20]), (9, [10, 11, 15, 20]), (19, [20, 21, 22, 23]))
  var book = json.decode<Notebook>(saved_before_checks(usual_illusion, answers))
  checks = checks_asked(edit book, usual_illusion, [2])
  expect checks.map(it => it.0) == numbers and checks.count(it => it.1 == 250) == 2
  expect book.tally(:clockwise).answers.size == 20
}

test "a session isn't finished while it's owed a check" {
  var book = json.decode<Notebook>(saved_before_checks(usual_illusion, 19))
  for wait in Wait.all {
    expect book.record(:answer(Answer { spin: :clockwise, wait, drift: 2, seen: :swelling }))
      == :goes_on
  }

  expect checks_asked(edit book, usual_illusion, [0]).map(it => it.0) == [24, 25, 26, 27]
}

test "a check that another tab has had already changes nothing" {
  var book = Notebook()
  play_session(edit book, :clockwise, usual_illusion, up_to: each(5, 99))
  before = book
  expect book.record(:check(Check { spin: :clockwise, shown: :swelling, seen: :shrinking }))
    == :goes_on
  expect book == before
}

test "a session ends at its second miss, and leaves the notebook as it was before" {
  earlier_sessions = each(0, 2)
  (first, second) = each((5, 10), (5, 15), (5, 20), (10, 15), (10, 20), (15, 20))
  var book = Notebook()
  for _ in 0..earlier_sessions {
    play_session(edit book, :clockwise, usual_illusion, slips: [20])
  }

  play_session(edit book, :counterclockwise, usual_illusion, slips: [5], up_to: 7)
  before = book
  play_session(edit book, :clockwise, usual_illusion, slips: [first], up_to: second - 1)
  expect book.tally(:clockwise).questions_asked() == second - 1
  play_session(edit book, :clockwise, usual_illusion, slips: [second])
  expect book == before
}

test "a session from before there were checks is discarded whole" {
  var book = json.decode<Notebook>(saved_before_checks(usual_illusion, 9))
  play_session(edit book, :clockwise, usual_illusion, slips: [10, 11])
  expect book == Notebook()
}

test "a miss isn't counted twice if two tabs ask the same check" {
  var book = Notebook()
  play_session(edit book, :clockwise, usual_illusion, up_to: 4)
  miss = Check { spin: :clockwise, shown: :swelling, seen: :shrinking }
  expect book.record(:check(miss)) == :goes_on and book.record(:check(miss)) == :goes_on
  expect book.tally(:clockwise).checks() == [miss]
}

// The model keeps a session's replies to one side, and adds them to the rest only as it finishes.
test "whatever is pressed, just the sessions with two misses are lost" (seed: u32) {
  var rng = random.new(seed), book = Notebook()
  var kept = List<Reply>(), current = List<Reply>()
  for _ in 0..120 {
    trial = book.tally(:clockwise).next_trial(rng.below(12))
    expect trial.is_check == (current.size + 1 is 5 | 10 | 15 | 20)
    reply = trial.reply(:clockwise, if rng.below(2) == 0 { :swelling } else { :shrinking })
    current.push(reply)
    misses = current.count(it => it is :check(check) and check.seen != check.shown)
    outcome = book.record(reply)
    expect (outcome == :discarded) == (misses == 2)
    if outcome == :finished { kept.extend(current) }
    if outcome != :goes_on { current.clear() }

    tally = book.tally(:clockwise)
    expect tally.answers.map(it => Reply.answer(it))
      == (kept + current).filter(it => it is :answer(_))
    expect tally.checks().map(it => Reply.check(it))
      == (kept + current).filter(it => it is :check(_))
  }
}

test "a player who changes every slip has the notebook of one who never slips" (
  seed: u32,
  spin: Spin,
) {
  var rng = random.new(seed), careful = Notebook(), hasty = Notebook()
  for _ in 0..60 {
    trial = careful.tally(spin).next_trial(rng.below(12))
    key = rng.below(2)
    (meant, slip) = (trial.reply(spin, Motion.all[key]), trial.reply(spin, Motion.all[1 - key]))
    before = hasty
    if hasty.record(slip) == :goes_on {
      expect hasty.change_reply(before, meant) == careful.record(meant)
    } else {
      // A slip that ends its session stands.
      expect hasty.change_reply(before, meant) is none
      _ = careful.record(slip)
    }

    expect hasty == careful
  }
}

test "an answer isn't changed once another tab has added to its tally, ended its session or erased it" {
  var book = Notebook()
  play_session(edit book, :clockwise, usual_illusion, slips: [5], up_to: 6)
  before = book
  given = book.tally(:clockwise).next_trial(0).reply(:clockwise, :swelling)
  _ = book.record(given)
  match each("the same answer", "finished", "discarded", "erased") {
    "the same answer" => _ = book.record(given)
    "finished" => play_session(edit book, :clockwise, usual_illusion)
    "discarded" => play_session(edit book, :clockwise, usual_illusion, slips: [10])
    else => book.erase(:clockwise)
  }

  theirs = book
  expect book.change_reply(before, given.opposite()) is none and book == theirs
}

test "changing a check that another tab had already leaves that tab's reply alone" {
  var book = Notebook()
  play_session(edit book, :clockwise, usual_illusion, up_to: 5)
  before = book
  given = book.tally(:clockwise).checks()[0]
  _ = book.record(:check(given))
  expect book.change_reply(before, Reply.check(given).opposite()) == Outcome.goes_on
  expect book == before
}
