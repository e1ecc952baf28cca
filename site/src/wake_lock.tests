import test_tabs { role, wait }
import ./notebook { Notebook }
import ./visitor { measured_both_ways, open_with }

type FakeWakeLock {}

FakeWakeLock is WakeLock {
  fn request(self) -> WakeLock.request { :granted }
  fn release(self) -> WakeLock.release { :ok }
}

with test_tabs, WakeLock = FakeWakeLock {}

fn requests_and_releases() -> (Int, Int) {
  (WakeLock.request.calls.size, WakeLock.release.calls.size)
}

test "the screen is kept awake during a session, and not while it's paused" {
  tab = open_with(Notebook())
  expect requests_and_releases() == (0, 0)
  tab.click("Measure clockwise")
  wait(1s)
  expect requests_and_releases() == (1, 0)
  tab.click("Pause")
  expect requests_and_releases() == (1, 1)
  tab.click("Stare again")
  expect requests_and_releases() == (2, 1)
  tab.click("Leave")
  expect requests_and_releases() == (2, 2)
}

test "a demonstration lets the screen sleep while it's broken off, and then asks again" {
  tab = open_with(Notebook())
  tab.click("See the illusion first")
  tab.hide()
  wait(5s)
  tab.show()
  wait(1s)
  expect requests_and_releases() == (1, 1)
  tab.click("Stare again")
  wait(1s)
  expect tab.is_visible("Look the snake in the eye until it stops.")
  expect requests_and_releases() == (2, 1)
  tab.set_frame_rate(3)
  wait(1s)
  expect requests_and_releases() == (2, 2)
}

test "whenever the snake is on show, a lock has been asked for since the tab was last hidden" {
  start = each("See the illusion first", "Refine clockwise", "Hold the snake still")
  tab = open_with(measured_both_ways())
  if start == "Hold the snake still" { tab.click("Clockwise results") }
  tab.click(start)
  for time_away in [0s, 200ms, 5s] {
    (asked, _) = requests_and_releases()
    tab.hide()
    wait(time_away)
    tab.show()
    tab.click("Stare again")
    wait(1s)
    expect tab.count(role(:img, "A snake coiled in a spiral")) == 1
    expect requests_and_releases() == (asked + 1, asked)
  }

  // By now the demonstration is over, or the question has gone unanswered.
  wait(40s)
  expect requests_and_releases() == (4, 4)
}
