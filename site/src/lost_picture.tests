// What happens to a session or a demonstration when the browser loses its picture.
import test_tabs { BrowserTab, css, role, wait }
import ./answer { Answer, Wait }
import ./notebook { Notebook }
import ./visitor { lose_picture, open_with, restore_picture, saved_in, seconds_staring }

with test_tabs

fn lose_for_half_a_second(tab: BrowserTab) {
  lose_picture(tab)
  wait(500ms)
  restore_picture(tab)
}

test "a picture that's lost during the wait pauses the session, and no answer counts" {
  var book = Notebook()
  for delay in Wait.all[..3] {
    _ = book.record(Answer { spin: :clockwise, wait: delay, drift: -22, seen: :swelling })
  }

  tab = open_with(book)
  tab.click("Continue clockwise")
  _ = seconds_staring(tab)
  wait(1s)
  expect tab.count(role(:img, "Still scales")) == 1
  lose_for_half_a_second(tab)

  // By now the question would have been open.
  wait(9s)
  expect tab.texts(css("h2")) == ["The picture froze"]
  tab.press("up")
  expect saved_in(tab) == book
  tab.click("Stare again")
  expect seconds_staring(tab) == 20
}

test "a demonstration whose stopped snake is lost never says that it didn't move" {
  tab = open_with(Notebook())
  tab.click("See the illusion first")
  wait(21s)
  lose_for_half_a_second(tab)
  wait(15s)
  expect tab.texts(css("h2")) == ["The picture froze"]
  tab.click("Stare again")
  wait(33s)
  expect tab.texts(css("h2")) == ["It never moved"]
}
