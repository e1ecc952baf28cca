// What a tab does when another one saves or erases. catching_up.tests adds full storage.
import json
import test_tabs { BrowserTab, css, role, wait }
import ./answer { Spin }
import ./notebook { Notebook }
import ./players { add_answer, play_session, usual_illusion }
import ./staircase
import ./visitor {
  another_tab, are_both_disabled, at_first_question, continuing, discard_notice, give_answer,
  in_first_session, line, measured_both_ways, open_with, progress, results_of, said, saved_in,
  seconds_staring, stare_line, wait_for_question,
}

with test_tabs

test "an answer is added to the newest notebook, even if this tab hasn't heard of it" {
  tab = in_first_session(:clockwise)
  wait_for_question(tab)
  book = measured_both_ways()
  tab.store(:local, "notebook", json.encode(book), is_heard: false)
  tab.press("up")
  expect saved_in(tab).tally(:clockwise).answers.size == 21
  expect saved_in(tab).tally(:counterclockwise) == book.tally(:counterclockwise)
}

test "a question goes on from answers that another tab gave during a pause" {
  tab = in_first_session(:clockwise)
  tab.click("Pause")
  book = measured_both_ways()
  tab.store(:local, "notebook", json.encode(book))
  tab.click("Stare again")
  give_answer(tab, "up")
  given = saved_in(tab).tally(:clockwise).answers[20]
  earlier = book.tally(:clockwise).answers_at(given.wait)
  expect given.drift == staircase.next_drift(:clockwise, earlier) and given.drift != -22
}

test "erasing keeps the other direction's answers, even those that this tab hasn't heard of" {
  var book = measured_both_ways()
  tab = results_of(book)
  tab.click("Erase these answers")
  add_answer(edit book, :counterclockwise, :long, 2, :swelling)
  tab.store(:local, "notebook", json.encode(book), is_heard: false)
  tab.click("Erase")
  expect saved_in(tab).tally(:clockwise).answers.is_empty()
  expect saved_in(tab).tally(:counterclockwise) == book.tally(:counterclockwise)
}

test "two tabs that answer at once keep each other's answers, and never change them" {
  set_time_limit(120s)
  spin = each(Spin.clockwise, Spin.counterclockwise)
  first = open_with(Notebook())
  second = another_tab()
  first.click("Measure clockwise")
  second.click("Measure {spin.name}")
  for tab in [first, second] { wait_for_question(tab) }

  for tab in [first, second] { tab.press("up") }

  expect Spin.all.map(it => Int(saved_in(first).tally(it).answers.size))
    == if spin == :clockwise { [2, 0] } else { [1, 1] }
  for tab in [first, second] { tab.press("down") }

  expect line(second) == "Changed to shrinking." and are_both_disabled(first)
  if spin == :clockwise {
    expect said(first) == "swelling shrinking" and line(first) == stare_line
  } else {
    expect said(first) == "shrinking" and line(first) == "Changed to shrinking."
    expect saved_in(first).tally(spin).answers.map(it => it.seen) == [:shrinking]
  }
}

test "a change keeps what another tab saved, even if this tab hasn't heard of it" {
  is_before_answer = each(true, false)
  var book = Notebook()
  play_session(edit book, :clockwise, usual_illusion, up_to: 2)
  tab = at_first_question(:clockwise)
  if not is_before_answer { tab.press("up") }
  tab.store(:local, "notebook", json.encode(book), is_heard: false)
  tab.press("up")
  tab.press("down")
  answers = saved_in(tab).tally(:clockwise).answers
  expect answers[..2] == book.tally(:clockwise).answers
  expect answers[2..].map(it => it.seen.name).join(" ")
    == if is_before_answer { "shrinking" } else { "" }
}

test "when two tabs miss the same second check, only that session is lost" {
  set_time_limit(120s)
  var book = Notebook()
  play_session(edit book, :clockwise, usual_illusion)
  before = book
  play_session(edit book, :clockwise, usual_illusion, slips: [5], up_to: 19)
  was_swelling = book.tally(:clockwise).next_trial(0).drift > 0
  first = open_with(book)
  second = another_tab()
  for tab in [first, second] { tab.click("Continue clockwise") }

  for tab in [first, second] { wait_for_question(tab) }

  for tab in [first, second] {
    tab.press(if was_swelling { "down" } else { "up" })
  }

  expect first.texts(role(:alert)) == [discard_notice] and progress(second) == "Clockwise · 1 of 24"
  expect saved_in(second) == before
}

test "a question is dropped if another tab discards the answers that chose its drift" {
  var book = Notebook()
  play_session(edit book, :clockwise, usual_illusion, slips: [5], up_to: 7)
  tab = continuing(book)
  wait_for_question(tab)
  play_session(edit book, :clockwise, usual_illusion, slips: [10])
  tab.store(:local, "notebook", json.encode(book))
  tab.press("up")
  expect tab.texts(css("h2")) == ["You left the page"] and saved_in(tab) == Notebook()

  tab.click("Stare again")
  give_answer(tab, "up")
  expect saved_in(tab).tally(:clockwise).answers.map(it => Int(it.drift)) == [-22]
}

// Returns a tab that's five seconds into the stare for its eighth clockwise question, at which
// another tab has just erased this direction. A counterclockwise session was finished before.
fn after_erasing_elsewhere(spin: Spin) -> BrowserTab {
  var book = Notebook()
  play_session(edit book, :counterclockwise, usual_illusion)
  play_session(edit book, :clockwise, usual_illusion, up_to: 7)
  tab = open_with(book)
  other = another_tab()
  for button in ["{spin.label} results", "Erase these answers"] { other.click(button) }

  tab.click("Continue clockwise")
  wait(5s)
  other.click("Erase")
  other.close()
  tab
}

test "a stare carries on when another tab erases the other direction" {
  tab = after_erasing_elsewhere(:counterclockwise)
  expect tab.count(css("h2")) == 0 and progress(tab) == "Clockwise · 8 of 24"
  expect seconds_staring(tab) == 15
  give_answer(tab, "up")
  expect Spin.all.map(it => Int(saved_in(tab).tally(it).answers.size)) == [7, 0]
}

test "a session pauses and starts over when another tab erases its direction" {
  tab = after_erasing_elsewhere(:clockwise)
  expect tab.texts(css("h2")) == ["You left the page"] and progress(tab) == "Clockwise · 1 of 24"
  tab.click("Stare again")
  expect seconds_staring(tab) == 20
  give_answer(tab, "up")
  expect saved_in(tab).tally(:clockwise).answers.map(it => Int(it.drift)) == [-22]
  expect saved_in(tab).tally(:counterclockwise).answers.size == 20
}
