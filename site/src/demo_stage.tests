import json
import test_tabs { BrowserTab, css, role, wait }
import ./answer { Wait }
import ./interruptions { Way, interrupt }
import ./notebook { Notebook }
import ./players { add_answer, play_session, usual_illusion }
import ./visitor {
  growth_during, measured_both_ways, open_with, progress, results_of, saved_in, seconds_staring,
  turn_during, use_small_window,
}

with test_tabs

test "the snake stops dead after twenty seconds, and the page offers to measure what's seen" {
  tab = open_with(Notebook())
  tab.click("See the illusion first")
  wait(19s)
  expect tab.is_visible("Look the snake in the eye until it stops.")
  wait(1500ms)
  expect tab.is_visible("It has stopped. Keep looking.")
  expect growth_during(tab, css(".disc"), 10s) == 1.0
  wait(2s)
  expect tab.is_visible("It never moved")
    and tab.stored(:local, "notebook") == json.encode(Notebook())
  tab.click("Measure it")
  expect tab.is_visible("Clockwise · 1 of 24")
}

test "“Measure it” goes on with a session that was left, after a stare of its own" {
  var book = Notebook()
  play_session(edit book, :clockwise, usual_illusion, up_to: 7)
  tab = open_with(book)
  tab.click("See the illusion first")
  wait(33s)
  tab.click("Measure it")
  expect progress(tab) == "Clockwise · 8 of 24" and seconds_staring(tab) == 20
}

test "after a hidden tab the stare starts again, and Escape leaves" {
  tab = open_with(Notebook())
  tab.click("See the illusion first")
  wait(15s)
  tab.hide()
  wait(10s)
  tab.show()
  tab.click("Stare again")
  wait(19s)
  expect tab.is_visible("Look the snake in the eye until it stops.")
  tab.press("escape")
  expect tab.is_visible("See the illusion first")
}

test "on a slow device it says that the picture froze, until the player stares again" {
  tab = open_with(Notebook())
  tab.set_frame_rate(3)
  tab.click("See the illusion first")
  wait(1s)
  expect tab.texts(css("h2")) == ["The picture froze"]
  wait(1m)
  expect tab.texts(css("h2")) == ["The picture froze"]

  tab.set_frame_rate(4)
  tab.click("Stare again")
  wait(19500ms)
  expect tab.is_visible("Look the snake in the eye until it stops.")
  wait(1s)
  expect tab.is_visible("It has stopped. Keep looking.")
  expect growth_during(tab, css(".disc"), 11s) == 1.0 and tab.count(css("h2")) == 0
  wait(1s)
  expect tab.texts(css("h2")) == ["It never moved"]
}

test "a hidden tab stops it, and it starts again with the same spin and curve" {
  tab = open_with(measured_both_ways())
  tab.click("Counterclockwise results")
  tab.click("Hold the snake still")
  wait(25s)
  interrupt(tab, :hidden_tab)
  expect tab.texts(css("h2")) == ["You left the page"]

  tab.click("Stare again")
  wait(18s)
  expect (turn_during(tab, 250ms) + 135).abs() <= 10
  wait(3750ms)
  expect growth_during(tab, css(".disc"), 1s).is_near(1.015, 0.006)
  wait(8500ms)
  expect tab.is_visible("Is it holding still? Keep looking.")
  wait(1s)
  expect tab.texts(css("h2")) == ["It never stopped"]
  expect tab.has_text(css(".notice"), "really got 11% larger.")

  interrupt(tab, :hidden_tab)
  expect tab.texts(css("h2")) == ["It never stopped"] and saved_in(tab) == measured_both_ways()
}

test "a snake that's held still really moves against the player's curve" {
  // The first figure undoes the curve's growth from 2 to 3 seconds, and the second all 12 of them.
  (spin, expected, total) =
    each(("Clockwise", 0.956, "28% smaller"), ("Counterclockwise", 1.015, "11% larger"))
  tab = open_with(measured_both_ways())
  tab.click("{spin} results")
  tab.click("Hold the snake still")
  wait(22s)
  expect growth_during(tab, css(".disc"), 1s).is_near(expected, 0.006)
  wait(10s)
  expect tab.has_text(css(".notice"), "really got {total}.")
  tab.click("Watch again")
  expect tab.is_visible("Look the snake in the eye until it stops.")
  tab.click("Leave")
  expect tab.texts(css("[aria-selected=true]")) == [spin]
}

test "a curve is put to the test after the spin that it was measured with" {
  (spin, degrees) = each(("Clockwise", 135), ("Counterclockwise", -135))
  tab = open_with(measured_both_ways())
  tab.click("{spin} results")
  tab.click("Hold the snake still")
  wait(2s)
  expect (turn_during(tab, 250ms) - degrees).abs() <= 10
}

// Each answer is given twice, or so slow a curve would be too close to call.
test "a snake that moved only a little isn't said to have not changed" {
  var book = Notebook()
  for delay in Wait.all[..] + Wait.all {
    (low, high) = if delay == :at_once { (-10, -2) } else { (-2, 2) }
    add_answer(edit book, :clockwise, delay, low, :shrinking)
    add_answer(edit book, :clockwise, delay, high, :swelling)
  }

  tab = results_of(book)
  tab.click("Hold the snake still")
  wait(33s)
  expect tab.has_text(css(".notice"), "really got under 1% smaller.")
}

table Kind | button: Str              | ending: Str {
  illusion | "See the illusion first" | "It never moved"
  canceled | "Hold the snake still"   | "It never stopped"
}

fn watch(kind: Kind) -> BrowserTab {
  tab = open_with(measured_both_ways())
  use_small_window(tab)
  if kind == :canceled { tab.click("Counterclockwise results") }
  tab.click(kind.button)
  tab
}

test "however and whenever it's broken off, it says why, and only an unbroken run ends" {
  set_time_limit(120s)
  ways = Way.all.filter(it => it.stops_a_demo)
  (kind, way) = (Kind.all[each(0..Kind.all.size)], ways[each(0..ways.size)])
  tab = watch(kind)
  for moment in [0s, 19500ms, 20500ms, 31250ms] {
    wait(moment)
    interrupt(tab, way)
    expect tab.texts(css("h2")) == [way.notice]

    // Neither time nor a second break changes the notice.
    wait(40s)
    for later in ways {
      interrupt(tab, later)
      expect tab.texts(css("h2")) == [way.notice]
    }

    tab.click("Stare again")
  }

  wait(31750ms)
  expect tab.count(css("h2")) == 0
  wait(500ms)
  interrupt(tab, way)
  expect tab.texts(css("h2")) == [kind.ending]
}

test "while it's broken off no snake shows, and Leave and Escape go where they always do" {
  (kind, uses_key) = (Kind.all[each(0..Kind.all.size)], each(false, true))
  tab = watch(kind)
  interrupt(tab, :slow_frames)
  expect tab.count(role(:img, "A blank disc")) == 1 and tab.is_focused("Stare again")
  if uses_key { tab.press("escape") } else { tab.click("Leave") }
  expect tab.is_visible(kind.button)
  if kind == :canceled {
    expect tab.texts(css("[aria-selected=true]")) == ["Counterclockwise"]
  }
}

test "Escape leaves one that's being watched again" {
  tab = watch(:illusion)
  wait(33s)
  expect tab.is_focused("Measure it")
  tab.click("Watch again")
  tab.press("escape")
  expect tab.is_visible("See the illusion first")
}

test "it goes on in a window that has lost the focus but is still on show" {
  tab = watch(:illusion)
  wait(5s)
  interrupt(tab, :left_window)
  wait(28s)
  expect tab.texts(css("h2")) == ["It never moved"]
}
