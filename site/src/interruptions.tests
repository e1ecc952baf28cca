// Every way to interrupt a session or a demonstration, for the page tests to share.
import test_tabs { BrowserTab, css, wait }
import ./visitor { frames_a_second }

// Each of these pauses a session at any moment, and some break off a demonstration too.
pub table Way  | notice: Str         | stops_a_demo: Bool {
  button       | "Rest your eyes"    | false
  escape_key   | "Rest your eyes"    | false
  p_key        | "Rest your eyes"    | false
  hidden_tab   | "You left the page" | true
  locked_phone | "You left the page" | true
  left_window  | "You left the page" | false
  slow_frames  | "The picture froze" | true
  lost_picture | "The picture froze" | true
}

pub fn interrupt(tab: BrowserTab, way: Way) {
  match way {
    :button => tab.click("Pause")
    :escape_key => tab.press("escape")
    :p_key => tab.press("p")

    // No time passes, so it isn't a missed frame that interrupts.
    :hidden_tab => {
      tab.hide()
      tab.show()
    }

    // `hide` takes the focus away too, which a real browser needn't do.
    :locked_phone => tab.fire_event(css("body"), "visibilitychange")

    // Going back from the first control takes the focus out of the window, which stays on show.
    :left_window => tab.press_in("Leave", "shift+tab")

    // A third of a second between frames is only just too long.
    :slow_frames => {
      tab.set_frame_rate(3)
      wait(1s)
      tab.set_frame_rate(frames_a_second)
    }

    // However briefly it's gone.
    :lost_picture => {
      lose_picture(tab)
      restore_picture(tab)
    }
  }
}

// These send the events that a browser does when its graphics restart. The pixels aren't wiped.
pub fn lose_picture(tab: BrowserTab) { tab.fire_event(css(".disc"), "contextlost") }

pub fn restore_picture(tab: BrowserTab) { tab.fire_event(css(".disc"), "contextrestored") }
