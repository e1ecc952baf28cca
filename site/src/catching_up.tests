// What becomes of changes that the browser refused, once another tab has saved.
import test_tabs { BrowserTab, css, open_tab, role }
import ./answer { Spin }
import ./notebook { Notebook }
import ./players { play_session }
import ./visitor { open_with, saved_in, wait_for_question }

with test_tabs

fn another_tab() -> BrowserTab {
  tab = open_tab("/")
  tab.set_frame_rate(4)
  tab.resize(360, 640)  // A small disc is quicker to paint.
  tab
}

fn start(tab: BrowserTab, spin: Spin) { tab.click(css(".spin[aria-label={spin.label}] .primary")) }

fn answer(tab: BrowserTab, key: Str) {
  wait_for_question(tab)
  tab.press(key)
}

// Returns a tab whose one clockwise answer was refused, and which is paused. There's room again.
fn after_a_refusal(take tab: BrowserTab) -> BrowserTab {
  tab.set_storage_full(true)
  start(tab, :clockwise)
  answer(tab, "up")
  tab.press("escape")
  expect tab.is_visible("Not saved")
  tab.set_storage_full(false)
  tab
}

fn answer_once_elsewhere(spin: Spin, key: Str) {
  tab = another_tab()
  start(tab, spin)
  answer(tab, key)
  tab.close()
}

fn answer_twice_and_leave(tab: BrowserTab) {
  tab.click("Stare again")
  for _ in 0..2 { answer(tab, "down") }
  expect not tab.is_visible("Not saved")
  tab.click("Leave")
}

fn expect_counts(tab: BrowserTab, clockwise: Str, counterclockwise: Str) {
  expect tab.texts(css(".spin p"))
    == ["Usually leaves a swelling {clockwise}", "Usually leaves a shrinking {counterclockwise}"]
}

fn notice(spin: Spin) -> Text {
  "Another tab changed your {spin.name} answers, so this tab’s unsaved ones were dropped."
}

fn said(tab: BrowserTab) -> Text {
  saved_in(tab).tally(:clockwise).answers.map(it => it.seen.name).join(" ")
}

test "a refused answer is saved with the next, beside another tab's in the other direction" {
  tab = after_a_refusal(another_tab())
  answer_once_elsewhere(:counterclockwise, "up")
  answer_twice_and_leave(tab)
  for _ in 0..2 {
    expect_counts(tab, "3 answers so far", "1 answer so far")
    expect tab.count(role(:alert)) == 0 and said(tab) == "swelling shrinking shrinking"
    tab.reload()
  }
}

test "a refused answer gives way to another tab's in the same direction, with a notice" {
  (key, seen) = each(("up", "swelling"), ("down", "shrinking"))
  tab = after_a_refusal(another_tab())
  answer_once_elsewhere(:clockwise, key)
  answer_twice_and_leave(tab)
  expect_counts(tab, "3 answers so far", "Not measured yet")
  expect said(tab) == "{seen} shrinking shrinking"
  for next in ["Clockwise results", "Counterclockwise", "Back to the start"] {
    expect tab.texts(role(:alert)) == [notice(:clockwise)]
    tab.click(next)
  }

  tab.reload()
  expect_counts(tab, "3 answers so far", "Not measured yet")
  expect tab.count(role(:alert)) == 0
}

test "catching up doesn't bring back answers that another tab has erased" {
  var book = Notebook()
  play_session(edit book, :clockwise, [81, 49, 33, 11], up_to: 6)
  expect book.tally(:clockwise).answers.size == 5
  tab = after_a_refusal(open_with(book))
  other = another_tab()
  for button in ["Clockwise results", "Erase these answers", "Erase"] { other.click(button) }

  answer_twice_and_leave(tab)
  expect_counts(tab, "2 answers so far", "Not measured yet")
  expect tab.texts(role(:alert)) == [notice(:clockwise)] and said(tab) == "shrinking shrinking"
}
