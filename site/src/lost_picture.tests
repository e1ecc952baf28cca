// What happens to a session or a demonstration when the browser loses its picture.
import test_tabs { BrowserTab, css, role, wait }
import ./answer { Wait }
import ./interruptions { interrupt, lose_picture, restore_picture }
import ./notebook { Notebook }
import ./players { add_answer }
import ./visitor {
  continuing, give_answer, in_first_session, line, measured_both_ways, open_with, said, saved_in,
  seconds_staring, stare_line, use_small_window,
}

with test_tabs

fn lose_for_half_a_second(tab: BrowserTab) {
  lose_picture(tab)
  wait(500ms)
  restore_picture(tab)
}

test "a picture that's lost during the wait pauses the session, and no answer counts" {
  var book = Notebook()
  for delay in Wait.all[..3] { add_answer(edit book, :clockwise, delay, -22, :swelling) }

  tab = continuing(book)
  _ = seconds_staring(tab)
  wait(1s)
  expect tab.count(role(:img, "Still scales")) == 1
  lose_for_half_a_second(tab)

  // By now the question would have been open.
  wait(9s)
  expect tab.texts(css("h2")) == ["The picture froze"]
  tab.press("up")
  expect saved_in(tab) == book
  tab.click("Stare again")
  expect seconds_staring(tab) == 20
}

test "a picture that's lost just after an answer ends the chance to change it" {
  tab = in_first_session(:clockwise)
  give_answer(tab, "up")
  wait(500ms)
  interrupt(tab, :lost_picture)
  expect tab.texts(css("h2")) == ["The picture froze"]
  tab.click("Stare again")
  tab.press("down")
  expect said(tab) == "swelling" and line(tab) == stare_line and seconds_staring(tab) == 20
}

test "a demonstration whose stopped snake is lost never says that it didn't move" {
  tab = open_with(Notebook())
  tab.click("See the illusion first")
  wait(21s)
  lose_for_half_a_second(tab)
  wait(15s)
  expect tab.texts(css("h2")) == ["The picture froze"]
  tab.click("Stare again")
  wait(33s)
  expect tab.texts(css("h2")) == ["It never moved"]
}

// Every way to start the snake, and the seconds that it's then on show.
table Start     | button: Str              | seconds: Int {
  session       | "Refine clockwise"       | 20
  illusion      | "See the illusion first" | 32
  holding_still | "Hold the snake still"   | 32
}

type Before = running | hidden | left_to_end

test "whatever came before, nothing runs while the picture is missing, or by itself afterward" {
  set_time_limit(120s)
  (start, before) = (Start.all[each(0..Start.all.size)], Before.all[each(0..Before.all.size)])
  tab = open_with(measured_both_ways())
  use_small_window(tab)
  if start == :holding_still { tab.click("Clockwise results") }
  tab.click(start.button)
  wait(if before == :left_to_end { 40s } else { 5s })
  if before == :hidden { interrupt(tab, :hidden_tab) }

  notice = tab.texts(css("h2"))
  lose_picture(tab)
  expect tab.texts(css("h2")) == if before == :running { ["The picture froze"] } else { notice }
  for _ in 0..2 {
    tab.click(if tab.is_visible("Watch again") { "Watch again" } else { "Stare again" })
    expect tab.texts(css("h2")) == ["The picture froze"] and tab.is_focused("Stare again")
    wait(35s)
  }

  restore_picture(tab)
  wait(35s)
  expect tab.texts(css("h2")) == ["The picture froze"] and saved_in(tab) == measured_both_ways()
  tab.click("Stare again")
  wait(Duration.from_ms(start.seconds * 1000 - 500))
  expect tab.count(role(:img, "A snake coiled in a spiral")) == 1 and tab.count(css("h2")) == 0
}

test "a picture that was lost on one screen doesn't stop the next one" {
  tab = open_with(Notebook())
  tab.click("See the illusion first")
  lose_picture(tab)
  tab.click("Leave")
  tab.click("Measure clockwise")
  expect seconds_staring(tab) == 20
}

test "a disc comes back with the picture that's due now, and not the one that it lost" {
  tab = in_first_session(:clockwise)
  wait(1s)
  lose_for_half_a_second(tab)
  middle = (tab.bounding_box(css(".disc")).width / 2.0).floor()
  color = tab.color_at(css(".disc"), middle, middle)
  expect (color.r, color.g, color.b) == (150, 160, 138)
}
