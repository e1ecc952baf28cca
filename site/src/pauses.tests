// Every way to pause, in every part of a question.
import test_tabs { BrowserTab, becomes_true, css, role, wait }
import ./answer { Answer }
import ./notebook { Notebook }
import ./visitor {
  give_answer, lose_picture, open_with, restore_picture, saved_in, seconds_staring,
  use_small_window,
}

with test_tabs

table Way      | notice: Str {
  button       | "Rest your eyes"
  escape_key   | "Rest your eyes"
  p_key        | "Rest your eyes"
  hidden_tab   | "You left the page"
  locked_phone | "You left the page"
  left_window  | "You left the page"
  slow_frames  | "The picture froze"
  lost_picture | "The picture froze"
}

// Each part is known by what the disc shows.
table Part | disc: Str {
  stare    | "A snake coiled in a spiral"
  waiting  | "Still scales"
  rings    | "Rings"
  question | "A blank disc"
}

fn interrupt(tab: BrowserTab, way: Way) {
  match way {
    :button => tab.click("Pause")
    :escape_key => tab.press("escape")
    :p_key => tab.press("p")

    // No time passes, so it isn't a missed frame that pauses the session.
    :hidden_tab => {
      tab.hide()
      tab.show()
    }

    // `hide` takes the focus away too, which a real browser needn't do.
    :locked_phone => tab.fire_event(css("body"), "visibilitychange")

    // Going back from the first control takes the focus out of the window, which stays on show.
    :left_window => tab.press_in("Leave", "shift+tab")
    :slow_frames => {
      tab.set_frame_rate(1)
      wait(2s)
      tab.set_frame_rate(4)
    }

    // However briefly it's gone.
    :lost_picture => {
      lose_picture(tab)
      restore_picture(tab)
    }
  }
}

// Returns a session that has just had an answer, so that its next stare would be a short one. The
// round has already had its wait of 0 seconds, so the questions that are left all show the scales.
fn after_an_answer() -> BrowserTab {
  var book = Notebook()
  _ = book.record(Answer { spin: :clockwise, wait: :at_once, drift: -22, seen: :swelling })
  tab = open_with(book)
  use_small_window(tab)
  tab.click("Continue clockwise")
  give_answer(tab, "up")
  tab
}

fn answers_saved(tab: BrowserTab) -> Int { saved_in(tab).tally(:clockwise).answers.size }

test "a pause during a later stare, the wait, the rings or the question forces a fresh stare" {
  set_time_limit(180s)
  way = Way.all[each(0..Way.all.size)]
  tab = after_an_answer()
  wait(3s)
  for part in Part.all {
    expect becomes_true(15s, () => tab.count(role(:img, part.disc)) == 1)
    interrupt(tab, way)
    expect tab.texts(css("h2")) == [way.notice]
    tab.press("up")
    tab.click("Stare again")
    tab.press("up")
    expect seconds_staring(tab) == 20 and answers_saved(tab) == 2
  }

  give_answer(tab, "up")
  expect answers_saved(tab) == 3
}

test "leaving a session and continuing it forces a fresh stare" {
  tab = after_an_answer()
  tab.click("Leave")
  tab.click("Continue clockwise")
  expect seconds_staring(tab) == 20
}
