// The easy questions that catch guessing, as a player meets them.
import test_tabs { BrowserTab, becomes_true, css, role, wait }
import ./answer { Wait }
import ./interruptions { interrupt }
import ./notebook { Notebook }
import ./players { play_session, saved_before_checks, usual_illusion }
import ./visitor {
  answer_check, continuing, discard_notice, give_answer, open_with_text, progress, reload,
  results_of, saved_in, seconds_showing, seconds_staring, status, wait_for_question,
}

with test_tabs

test "a check is paused like any question, stays a check, and isn't counted as an answer" {
  set_time_limit(120s)
  var book = Notebook()
  play_session(edit book, :clockwise, usual_illusion, up_to: 4)
  tab = continuing(book)
  expect becomes_true(30s, () => tab.count(role(:img, "Rings")) == 1)
  interrupt(tab, :hidden_tab)
  tab.click("Stare again")
  expect seconds_staring(tab) == 20 and progress(tab) == "Clockwise · 5 of 24"
  expect seconds_showing(tab, "Still scales") == 4
  wait_for_question(tab)
  expect not tab.screen().lower_ascii().contains("check")
  wait(8500ms)
  expect tab.texts(css("h2")) == ["No answer came"] and saved_in(tab) == book

  tab.click("Stare again")
  _ = answer_check(tab, rightly: true)
  expect progress(tab) == "Clockwise · 6 of 24"
  tab.click("Leave")
  tab.click("Clockwise results")
  expect status(tab) == ["4 answers so far", "Checks: 1 of 1 right"]
  expect tab.count(css(".arrow")) == 4
}

test "a session that was left with nine answers before there were checks has two at once" {
  set_time_limit(120s)
  tab = open_with_text(saved_before_checks(usual_illusion, 9))
  tab.click("Clockwise results")
  expect status(tab) == ["9 answers so far"]
  tab.click("Continue clockwise")
  var swelled = List<Bool>()
  for question in 10..=20 {
    expect progress(tab) == "Clockwise · {question} of 24"
    if question is 10 | 11 | 15 | 20 {
      swelled.push(answer_check(tab, rightly: true))
    } else {
      give_answer(tab, "up")
    }
  }

  expect swelled.count(it => it) == 2
  tab.click("Leave")
  tab.click("Clockwise results")
  expect status(tab) == ["16 answers so far", "Checks: 4 of 4 right"]
}

test "the checks of every kept session are counted, until that direction is erased" {
  var book = Notebook()
  play_session(edit book, :clockwise, usual_illusion, slips: [20])
  play_session(edit book, :clockwise, usual_illusion, slips: [5], up_to: 10)
  play_session(edit book, :counterclockwise, usual_illusion)
  tab = results_of(book)
  expect status(tab) == ["28 answers in 1 session and a bit", "Checks: 4 of 6 right"]
  tab.click("Erase these answers")
  tab.click("Erase")
  expect status(tab) == ["Not measured yet"]
  tab.click("Counterclockwise")
  expect status(tab) == ["20 answers in 1 session", "Checks: 4 of 4 right"]
}

fn answer_ordinary(tab: BrowserTab, count: Int) {
  for _ in 0..count { give_answer(tab, "up") }
}

test "a miss outlasts a reload, and a second one puts the results back as they were" {
  set_time_limit(120s)
  var book = Notebook()
  play_session(edit book, :clockwise, usual_illusion)
  tab = results_of(book)
  before = tab.texts(css(".verdict, tbody"))
  tab.click("Refine clockwise")
  answer_ordinary(tab, 4)
  _ = answer_check(tab, rightly: false)
  reload(tab)
  tab.click("Continue clockwise")
  answer_ordinary(tab, 4)
  _ = answer_check(tab, rightly: true)
  answer_ordinary(tab, 4)
  expect progress(tab) == "Clockwise · 15 of 24"
  _ = answer_check(tab, rightly: false)

  expect tab.texts(role(:alert)) == [discard_notice] and tab.texts(css(".verdict, tbody")) == before
  expect status(tab) == ["20 answers in 1 session", "Checks: 4 of 4 right"]
  expect saved_in(tab) == book
  trials = Wait.all.map(it => saved_in(tab).tally(:clockwise).next_trial(Int(it)))
  expect trials.map(it => (it.wait.seconds, Int(it.drift)))
    == [(0, -86), (2, -50), (4, -38), (8, -6)]
  tab.click("Refine clockwise")
  expect progress(tab) == "Clockwise · 1 of 24"
}

test "a first session that's discarded leaves nothing but a notice, until the results are left" {
  set_time_limit(120s)
  var book = Notebook()
  play_session(edit book, :counterclockwise, [-41, -19, -9, -1])
  before = book
  play_session(edit book, :clockwise, usual_illusion, slips: [5], up_to: 9)
  tab = continuing(book)
  _ = answer_check(tab, rightly: false)
  expect status(tab) == ["Not measured yet"] and saved_in(tab) == before
  wait(1m)
  tab.click("Clockwise")
  expect tab.texts(role(:alert)) == [discard_notice]

  if each(true, false) {
    tab.click("Counterclockwise")
  } else {
    tab.click("Back to the start")
    tab.click("Counterclockwise results")
  }

  expect status(tab) == ["20 answers in 1 session", "Checks: 4 of 4 right"]
  expect tab.count(role(:alert)) == 0
  tab.click("Clockwise")
  expect tab.count(role(:alert)) == 0
}
