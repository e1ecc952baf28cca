import test_tabs { css, wait }
import ./answer { Spin }
import ./notebook { Notebook }
import ./players { play_session }
import ./visitor {
  continuing, give_answer, growth_during, in_first_session, measured_both_ways, open_with, progress,
  saved_in, seconds_showing, seconds_staring, turn_during, wait_for_question,
}

with test_tabs

test "the answer that's saved has the wait and the drift that were really shown" {
  spin = each(Spin.clockwise, Spin.counterclockwise)
  tab = in_first_session(spin)
  for round in 0..2 {
    _ = seconds_staring(tab)
    waited = seconds_showing(tab, "Still scales")
    per_second = growth_during(tab, css(".disc"), 500ms).ln() / 0.5
    wait_for_question(tab)
    tab.click("Shrinking")

    given = saved_in(tab).tally(spin).answers[round]
    expect given.wait.seconds == waited and given.seen == :shrinking
    expect given.drift == if spin == :clockwise { -22 } else { 22 }
    expect per_second.is_near(F64(given.drift) / 1000.0, 0.006)
  }

  expect saved_in(tab).tally(spin.opposite()).answers.is_empty()
}

test "an answer adds one to its own direction's tally, and leaves the other as it was" {
  spin = each(Spin.clockwise, Spin.counterclockwise)
  book = measured_both_ways()
  tab = open_with(book)
  tab.click("Refine {spin.name}")
  give_answer(tab, "down")

  answers = saved_in(tab).tally(spin).answers
  expect answers.size == 21 and answers[..20] == book.tally(spin).answers
  expect saved_in(tab).tally(spin.opposite()) == book.tally(spin.opposite())
}

test "a clockwise snake pours inward, and a counterclockwise one outward" {
  spin = each(Spin.clockwise, Spin.counterclockwise)
  tab = in_first_session(spin)
  tab.set_frame_rate(20)
  wait(2s)
  growth = growth_during(tab, css(".disc"), 100ms)
  expect growth.is_near(if spin == :clockwise { 0.94 } else { 1.06 }, 0.02)
}

// A snake that was drawn in a mirror would pour the same way, but turn the wrong one.
test "the snake turns the way that's being measured, in the first stare and in a later one" {
  (spin, degrees) = each((Spin.clockwise, 135), (Spin.counterclockwise, -135))
  tab = in_first_session(spin)
  wait(2s)
  expect (turn_during(tab, 250ms) - degrees).abs() <= 10
  give_answer(tab, "up")
  wait(2s)
  expect (turn_during(tab, 250ms) - degrees).abs() <= 10
}

test "the first stare is twenty seconds, and the next is eight" {
  tab = in_first_session(:clockwise)
  expect seconds_staring(tab) == 20
  give_answer(tab, "up")
  expect progress(tab) == "Clockwise · 2 of 24"
  expect seconds_staring(tab) == 8
  expect saved_in(tab).tally(:clockwise).answers[0].seen == :swelling
}

test "an answer counts only once, and only when it's asked for" {
  tab = in_first_session(:clockwise)
  tab.press("up")
  tab.key_down("down")
  wait_for_question(tab)
  tab.key_repeat("down")
  tab.key_up("down")
  expect progress(tab) == "Clockwise · 1 of 24"
  tab.double_click("Swelling")
  wait(2s)
  tab.press("down")
  expect progress(tab) == "Clockwise · 2 of 24"

  // The keys still work after a button has been used.
  give_answer(tab, "down")
  expect saved_in(tab).tally(:clockwise).answers.map(it => it.seen) == [:swelling, :shrinking]
}

test "a wait whose answers are all on one side leads to extra questions" {
  var book = Notebook()
  play_session(edit book, :clockwise, [999, 49, 33, 11], up_to: 24)
  tab = continuing(book)
  expect progress(tab) == "Clockwise · extra 1"
}
