// Fixing a wrong key, as a player meets it.
import json
import test_tabs { css, role, wait }
import ./notebook { Notebook }
import ./players { long_measured, play_session, usual_illusion }
import ./staircase
import ./visitor {
  answer_check, are_both_disabled, at_first_question, continuing, figures, give_answer, headline,
  in_first_session, line, open_with, play_usual_session, progress, ranges, rows, said, saved_in,
  stare_line, status, turn_during, wait_for_question,
}

with test_tabs

test "the opposite key changes an answer, and leaves the stare and the progress alone" {
  tab = at_first_question(:clockwise)
  tab.press("up")
  expect said(tab) == "swelling" and progress(tab) == "Clockwise · 2 of 24"
  wait(1s)
  tab.press("down")
  expect said(tab) == "shrinking" and progress(tab) == "Clockwise · 2 of 24"
  expect line(tab) == "Changed to shrinking."
  wait(1999ms)
  expect line(tab) == "Changed to shrinking."
  wait(1ms)
  expect line(tab) == stare_line

  // The snake stops at the first frame that's 8 seconds after the first key.
  wait(4999ms)
  expect line(tab) == stare_line and tab.count(role(:img, "A snake coiled in a spiral")) == 1
  wait(250ms)
  expect line(tab) != stare_line and tab.count(role(:img, "A snake coiled in a spiral")) == 0

  tab.click("Leave")
  tab.click("Clockwise results")
  answers = saved_in(tab).tally(:clockwise).answers
  expect status(tab) == ["1 answer so far"]
  expect rows(tab)[Int(answers[0].wait)].contains(" s 1 shrinking, 0 swelling ")
  expect staircase.next_drift(:clockwise, answers) == 10
}

fn turns_after(second_key: Str) -> List<Int> {
  tab = at_first_question(:clockwise)
  tab.press("up")
  wait(1s)
  tab.press(second_key)
  turns = List.filled_by(4, _ => turn_during(tab, 250ms))
  tab.close()
  turns
}

test "the snake turns after a change just as it does without one" {
  turns = turns_after("down")
  expect turns.all(it => it > 0) and turns == turns_after("up")
}

test "the opposite button stays enabled but plain, and its change outlasts a reload" {
  tab = at_first_question(:counterclockwise)
  expect tab.count(css(".answers .primary")) == 2
  tab.click("Shrinking")
  expect tab.is_disabled("Shrinking") and tab.is_enabled("Swelling")
  expect tab.count(css(".answers .primary")) == 0
  wait(1500ms)
  tab.click("Swelling")
  expect are_both_disabled(tab) and line(tab) == "Changed to swelling."

  tab.reload()
  tab.click("Counterclockwise results")
  answers = saved_in(tab).tally(:counterclockwise).answers
  expect rows(tab)[Int(answers[0].wait)].contains(" s 0 shrinking, 1 swelling ")
  expect staircase.next_drift(:counterclockwise, answers) == -10
  tab.click("Clockwise")
  expect status(tab) == ["Not measured yet"]
}

test "exactly two seconds is too late, wherever that falls between frames" {
  tab = at_first_question(:clockwise)
  wait(each(0ms, 110ms))
  tab.press("up")
  wait(1999ms)
  expect tab.is_enabled("Shrinking")
  wait(1ms)
  expect are_both_disabled(tab)
  tab.press("down")
  expect line(tab) == stare_line and said(tab) == "swelling"
}

test "the same key doesn't use up the change, and there's only one" {
  tab = at_first_question(:clockwise)
  for key in ["up", "up", "down", "up"] {
    tab.press(key)
    wait(250ms)
  }

  expect said(tab) == "shrinking" and line(tab) == "Changed to shrinking."
}

test "a session with three slips that are changed has a steady player's results" {
  set_time_limit(180s)
  tab = in_first_session(:clockwise)
  play_usual_session(tab, changed_slips: [2, 11, 19])
  expect status(tab) == ["20 answers in 1 session", "Checks: 4 of 4 right"]
  expect figures(tab) == ["8.2%/s", "2.9 s", "10 s"]
  expect ranges(tab) == ["likely 7.1 to 9.6", "likely 2.3 to 3.6", "likely 8 to 12"]
}

test "a change that completes the session opens the results, where the keys do nothing" {
  var book = Notebook()
  play_session(edit book, :clockwise, [81, 49, 33, -999], up_to: 24)
  tab = continuing(book)
  wait_for_question(tab)
  expect progress(tab) == "Clockwise · extra 1"
  tab.press("down")
  expect progress(tab) == "Clockwise · extra 2"
  wait(1s)
  for key in ["up", "down"] {
    tab.press(key)
    expect status(tab)[0] == "21 answers in 1 session"
    expect headline(tab) == ["Your answers don’t make a curve"]
    expect rows(tab)[3] == "8 s 5 shrinking, 1 swelling +23.4%/s and +25.0%/s +24.2%/s"
  }

  expect saved_in(tab).tally(:clockwise).answers_at(:long).map(it => Int(it.drift))
    == [-22, 10, 42, 106, 234, 250]
}

test "a key that's being held down changes nothing" {
  tab = in_first_session(:clockwise)
  tab.key_down("down")
  give_answer(tab, "up")
  tab.key_repeat("down")
  tab.key_up("down")
  expect said(tab) == "swelling" and line(tab) == stare_line
  tab.press("down")
  expect said(tab) == "shrinking"
}

// Only the 8-second wait is left, so the changed answer decides the very next drift. That wait has
// had a "shrinking" at the fastest drift, so neither answer can complete the session.
test "the question that was planned after a slip gives way to the one that the change calls for" {
  var book = Notebook()
  play_session(edit book, :clockwise, [81, 49, 33, -999], up_to: 24)
  saved = json.encode(book).replace(`"drift":234`, `"drift":250`)
  tab = continuing(json.decode<Notebook>(saved))
  give_answer(tab, "down")
  tab.press("up")
  give_answer(tab, "up")
  drifts = saved_in(tab).tally(:clockwise).answers[20..].map(it => Int(it.drift))
  expect drifts == [250, 186]
}

test "a check is changed like any answer, to a miss or from one" {
  (rightly, checks) = each((true, "Checks: 0 of 1 right"), (false, "Checks: 1 of 1 right"))
  var book = Notebook()
  play_session(edit book, :clockwise, usual_illusion, up_to: 4)
  tab = continuing(book)
  said_swelling = answer_check(tab, rightly) == rightly
  tab.click(if said_swelling { "Shrinking" } else { "Swelling" })
  expect line(tab) == if said_swelling { "Changed to shrinking." } else { "Changed to swelling." }
  expect progress(tab) == "Clockwise · 6 of 24"
  tab.click("Leave")
  tab.click("Clockwise results")
  expect status(tab) == ["4 answers so far", checks]
}

test "a second miss discards the session for good, whether or not a change made it" {
  var book = Notebook()
  play_session(edit book, :clockwise, usual_illusion, slips: [5], up_to: 9)
  tab = continuing(book)
  rightly = each(true, false)
  tab.press(if answer_check(tab, rightly) == rightly { "down" } else { "up" })
  expect tab.has_text(role(:alert), "That session was discarded") and saved_in(tab) == Notebook()
}

test "the answer that completes a session stands" {
  var book = Notebook()
  play_session(edit book, :clockwise, [81, 49, 33, -999], up_to: 24)
  tab = continuing(book)
  give_answer(tab, "up")
  finished = saved_in(tab)
  tab.press("down")
  tab.click("Refine clockwise")
  tab.press("down")
  expect finished.tally(:clockwise).finished_sessions == 1 and saved_in(tab) == finished
}

test "a pause, or leaving, ends the chance to change an answer" {
  (away, back) = each(("Pause", "Stare again"), ("Leave", "Continue clockwise"))
  tab = at_first_question(:clockwise)
  tab.press("up")
  for button in [away, back] {
    tab.click(button)
    tab.press("down")
  }

  expect said(tab) == "swelling" and are_both_disabled(tab) and line(tab) == stare_line
}

test "a pause keeps a change, and takes its place on the line" {
  tab = at_first_question(:clockwise)
  for key in ["up", "down", "escape"] { tab.press(key) }

  expect said(tab) == "shrinking" and line(tab) == "Paused."
}

test "with a thousand answers, a change alters just the last" {
  set_time_limit(120s)
  book = long_measured(20)
  tab = open_with(book)
  tab.click("Refine clockwise")
  give_answer(tab, "up")
  tab.press("down")
  (earlier, answers) = (book.tally(:clockwise).answers, saved_in(tab).tally(:clockwise).answers)
  expect earlier.size >= 1_000 and answers[..earlier.size] == earlier
  expect answers[earlier.size..].map(it => it.seen) == [:shrinking]
}

test "the keys still work if the two seconds end while the opposite button is held down" {
  tab = at_first_question(:clockwise)
  tab.press("up")
  wait(1900ms)
  tab.point_at("Shrinking", 20, 20)
  tab.pointer_down()
  expect tab.is_focused("Shrinking")
  wait(200ms)
  tab.pointer_up()
  tab.press("escape")
  expect line(tab) == "Paused." and said(tab) == "swelling"
}
