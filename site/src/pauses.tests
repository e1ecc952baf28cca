// Every way to pause, in every part of a question.
import test_tabs { BrowserTab, becomes_true, css, role, wait }
import ./interruptions { Way, interrupt }
import ./notebook { Notebook }
import ./players { add_answer }
import ./visitor {
  at_first_question, give_answer, in_first_session, open_with, progress, reload, saved_in,
  seconds_staring, use_small_window,
}

with test_tabs

// Each part is known by what the disc shows.
table Part | disc: Str {
  stare    | "A snake coiled in a spiral"
  waiting  | "Still scales"
  rings    | "Rings"
  question | "A blank disc"
}

// Returns a session that has just had an answer, so that its next stare would be a short one. The
// round has already had its wait of 0 seconds, so the questions that are left all show the scales.
fn after_an_answer() -> BrowserTab {
  var book = Notebook()
  add_answer(edit book, :clockwise, :at_once, -22, :swelling)
  tab = open_with(book)
  use_small_window(tab)
  tab.click("Continue clockwise")
  give_answer(tab, "up")
  tab
}

fn answers_saved(tab: BrowserTab) -> Int { saved_in(tab).tally(:clockwise).answers.size }

test "a pause during a later stare, the wait, the rings or the question forces a fresh stare" {
  set_time_limit(180s)
  way = Way.all[each(0..Way.all.size)]
  tab = after_an_answer()
  wait(3s)
  for part in Part.all {
    expect becomes_true(15s, () => tab.count(role(:img, part.disc)) == 1)
    interrupt(tab, way)
    expect tab.texts(css("h2")) == [way.notice]
    tab.press("up")
    tab.click("Stare again")
    tab.press("up")
    expect seconds_staring(tab) == 20 and answers_saved(tab) == 2
  }

  give_answer(tab, "up")
  expect answers_saved(tab) == 3
}

test "leaving a session and continuing it forces a fresh stare" {
  tab = after_an_answer()
  tab.click("Leave")
  tab.click("Continue clockwise")
  expect seconds_staring(tab) == 20
}

fn expect_the_question_dropped(tab: BrowserTab, notice: Str) {
  expect tab.texts(css("h2")) == [notice] and tab.is_disabled("Swelling")
  tab.press("up")
  wait(1m)
  tab.press("enter")
  expect seconds_staring(tab) == 20
  expect progress(tab) == "Clockwise · 1 of 24"
  give_answer(tab, "up")
  expect progress(tab) == "Clockwise · 2 of 24"
}

test "every way to pause drops the open question, until Enter starts a fresh stare" {
  set_time_limit(120s)
  way = Way.all[each(0..Way.all.size)]
  tab = at_first_question(:clockwise)
  use_small_window(tab)
  interrupt(tab, way)
  expect_the_question_dropped(tab, way.notice)
}

test "eight seconds without an answer drop the question in the same way" {
  tab = at_first_question(:clockwise)
  wait(8500ms)
  expect_the_question_dropped(tab, "No answer came")
}

// At this rate the snake would jump half a turn in each frame, which looks the same both ways.
test "a stare doesn't count at three frames a second" {
  tab = in_first_session(:clockwise)
  tab.set_frame_rate(3)
  wait(5s)
  expect tab.texts(css("h2")) == ["The picture froze"]
}

test "staring that was done before the tab was hidden doesn't count" {
  tab = in_first_session(:clockwise)
  wait(19s)
  tab.hide()
  wait(5s)
  tab.show()
  tab.click("Stare again")
  expect seconds_staring(tab) == 20
}

test "a session goes on after a reload, with a fresh stare" {
  tab = in_first_session(:counterclockwise)
  give_answer(tab, "down")
  reload(tab)
  tab.click("Continue counterclockwise")
  expect progress(tab) == "Counterclockwise · 2 of 24"
  expect seconds_staring(tab) == 20
}
