import ./answer { Motion, Wait }
import ./players { add_answer, play_session, usual_illusion }

fn speeds(tally: Tally) -> List<Int?> {
  Wait.all.map(wait => tally.bracket_at(wait).map(found => Int(found.canceling)))
}

fn counts(tally: Tally) -> List<Int> { Wait.all.map(wait => Int(tally.answers_at(wait).size)) }

test "a session asks five times at each wait, and finds each speed" {
  var book = Notebook()
  play_session(edit book, :clockwise, usual_illusion)
  tally = book.tally(:clockwise)
  expect counts(tally) == [5, 5, 5, 5]
  expect speeds(tally) == [some(-82), some(-50), some(-34), some(-10)]
  expect tally.finished_sessions == 1 and tally.session_size() == 0
  expect book.tally(:counterclockwise).answers.is_empty()
}

test "a wait whose answers are all on one side is asked three more times, and has no speed" {
  var book = Notebook()
  play_session(edit book, :clockwise, [999, 49, 33, 11])
  expect counts(book.tally(:clockwise)) == [8, 5, 5, 5]
  expect speeds(book.tally(:clockwise)) == [none, some(-50), some(-34), some(-10)]
}

test "a second session goes on from the first one's answers" {
  var book = Notebook()
  play_session(edit book, :clockwise, usual_illusion)
  play_session(edit book, :clockwise, usual_illusion)
  tally = book.tally(:clockwise)
  expect counts(tally) == [10, 10, 10, 10] and tally.finished_sessions == 2
  expect speeds(tally) == [some(-80), some(-48), some(-32), some(-12)]
}

test "each round has every wait, and a session ends whatever is answered" (
  replies: List<(u8, Motion)>,
) {
  var book = Notebook()
  for (roll, seen) in replies + replies + replies {
    trial = book.tally(:clockwise).next_trial(roll)
    _ = book.record(trial.reply(:clockwise, seen))
    tally = book.tally(:clockwise)
    expect tally.session_size() < 32
    if tally.finished_sessions == 0 and tally.answers.size <= 20 {
      expect counts(tally).all(count => count - tally.answers.size / 4 is 0 | 1)
    }
  }
}

test "any wait can come first" {
  expect Wait.all.map(wait => Tally(:clockwise).next_trial(Int(wait)).wait) == Wait.all
}

test "a saved notebook is read back, unless an answer is in the wrong tally" {
  var book = Notebook()
  add_answer(edit book, :clockwise, :short, -22, :swelling)
  saved = json.encode(book)
  expect json.try_decode<Notebook>(saved) == book
  mixed = saved.replace(`"spin":"clockwise","wait"`, `"spin":"counterclockwise","wait"`)
  expect mixed != saved and json.try_decode<Notebook>(mixed) is none
}

test "a notebook is read from the text that a browser has saved" {
  saved = `{"clockwise":{"spin":"clockwise","answers":[`
    + `{"spin":"clockwise","wait":"at_once","drift":-22,"seen":"swelling"},`
    + `{"spin":"clockwise","wait":"at_once","drift":-54,"seen":"shrinking"}],`
    + `"finished_sessions":0,"session_start":0},"counterclockwise":`
    + `{"spin":"counterclockwise","answers":[],"finished_sessions":0,"session_start":0}}`
  book = json.decode<Notebook>(saved)
  expect speeds(book.tally(:clockwise)) == [some(-38), none, none, none]
  expect json.encode(book) == saved.replace(
    `"session_start":0`,
    `"session_start":0,"finished_checks":[],"session_checks":[]`,
  )

  // A drift or a session that's out of range is refused.
  for (right, wrong) in [("-54", "-251"), (`"session_start":0`, `"session_start":3`)] {
    expect json.try_decode<Notebook>(saved.replace(right, wrong)) is none
  }
}

test "saved checks are read back, unless they're in the wrong tally or a session has two misses" {
  var book = Notebook()
  play_session(edit book, :clockwise, usual_illusion, slips: [5], up_to: 5)
  saved = json.encode(book)
  expect json.try_decode<Notebook>(saved) == book
  miss = json.encode(book.tally(:clockwise).checks()[0])
  for wrong in ["{miss},{miss}", miss.replace("clockwise", "counterclockwise")] {
    expect json.try_decode<Notebook>(saved.replace(miss, wrong)) is none
  }
}

test "a saved notebook isn't read if its tallies have changed places" {
  (right, left) = (json.encode(Tally(:clockwise)), json.encode(Tally(:counterclockwise)))
  expect json.try_decode<Notebook>("\{\"clockwise\":{right},\"counterclockwise\":{left}}")
    == Notebook()
  expect json.try_decode<Notebook>("\{\"clockwise\":{left},\"counterclockwise\":{right}}") is none
}
