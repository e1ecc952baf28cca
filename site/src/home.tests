import test_tabs { css, open_blank_tab }
import ./answer { Answer }
import ./notebook { Notebook }
import ./players { play_session }
import ./visitor { open_with, wait_for_question }

with test_tabs

test "each card tells how far its own direction has got" {
  var book = Notebook()
  play_session(edit book, :clockwise, [81, 49, 33, 11])
  play_session(edit book, :clockwise, [81, 49, 33, 11])
  expect open_with(book).texts(css(".spin")) == [
    "Clockwise Usually leaves a swelling 40 answers in 2 sessions Refine clockwise Clockwise results",
    "Counterclockwise Usually leaves a shrinking Not measured yet Measure counterclockwise",
  ]

  _ = book.record(Answer { spin: :clockwise, wait: :long, drift: -14, seen: :shrinking })
  expect open_with(book).has_text(css(".spin"), "41 answers in 2 sessions and a bit")
}

test "a session that's left is offered again" {
  tab = open_with(Notebook())
  tab.click("Measure clockwise")
  wait_for_question(tab)
  tab.press("up")
  tab.click("Leave")
  expect tab.has_text(css(".spin"), "1 answer so far") and tab.is_visible("Continue clockwise")
}

test "a notebook that can't be read is treated as empty" {
  tab = open_blank_tab()
  tab.store(:local, "notebook", `{"clockwise": 3}`)
  tab.visit("/")
  expect tab.count(css(".spin"), showing: "Not measured yet") == 2
}
