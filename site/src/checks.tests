// The easy questions that catch guessing, as a player meets them.
import test_tabs { BrowserTab, becomes_true, css, role, wait }
import ./notebook { Notebook }
import ./players { play_session, saved_before_checks }
import ./visitor {
  answer_check, open_with, open_with_text, saved_in, seconds_showing, seconds_staring,
  wait_for_question,
}

with test_tabs

const steady: List<Int> = [81, 49, 33, 11]

fn progress(tab: BrowserTab) -> Text { tab.texts(css(".progress"))[0] }
fn status(tab: BrowserTab) -> List<Text> { tab.texts(css(".status-line span")) }

test "a check is paused like any question, stays a check, and isn't counted as an answer" {
  set_time_limit(120s)
  var book = Notebook()
  play_session(edit book, :clockwise, steady, up_to: 4)
  tab = open_with(book)
  tab.click("Continue clockwise")
  expect becomes_true(30s, () => tab.count(role(:img, "Rings")) == 1)
  tab.hide()
  tab.show()
  tab.click("Stare again")
  expect seconds_staring(tab) == 20 and progress(tab) == "Clockwise · 5 of 24"
  expect seconds_showing(tab, "Still scales") == 4
  wait_for_question(tab)
  expect not tab.screen().lower_ascii().contains("check")
  wait(8500ms)
  expect tab.texts(css("h2")) == ["No answer came"] and saved_in(tab) == book

  tab.click("Stare again")
  _ = answer_check(tab, rightly: true)
  expect progress(tab) == "Clockwise · 6 of 24"
  tab.click("Leave")
  tab.click("Clockwise results")
  expect status(tab) == ["4 answers so far", "Checks: 1 of 1 right"]
  expect tab.count(css(".arrow")) == 4
}

test "a session that was left with nine answers before there were checks has two at once" {
  set_time_limit(120s)
  tab = open_with_text(saved_before_checks(steady, 9))
  tab.click("Clockwise results")
  expect status(tab) == ["9 answers so far"]
  tab.click("Continue clockwise")
  var swelled = List<Bool>()
  for question in 10..=20 {
    expect progress(tab) == "Clockwise · {question} of 24"
    if question is 10 | 11 | 15 | 20 {
      swelled.push(answer_check(tab, rightly: true))
    } else {
      wait_for_question(tab)
      tab.press("up")
    }
  }

  expect swelled.count(it => it) == 2
  tab.click("Leave")
  tab.click("Clockwise results")
  expect status(tab) == ["16 answers so far", "Checks: 4 of 4 right"]
}

test "the checks of every kept session are counted, until that direction is erased" {
  var book = Notebook()
  play_session(edit book, :clockwise, steady, slips: [20])
  play_session(edit book, :clockwise, steady, slips: [5], up_to: 10)
  play_session(edit book, :counterclockwise, steady)
  tab = open_with(book)
  tab.click("Clockwise results")
  expect status(tab) == ["28 answers in 1 session and a bit", "Checks: 4 of 6 right"]
  tab.click("Erase these answers")
  tab.click("Erase")
  expect status(tab) == ["Not measured yet"]
  tab.click("Counterclockwise")
  expect status(tab) == ["20 answers in 1 session", "Checks: 4 of 4 right"]
}
