import test_tabs { wait }
import ./notebook { Notebook }
import ./visitor { open_with }

type FakeWakeLock {}

FakeWakeLock is WakeLock {
  fn request(self) -> WakeLock.request { :granted }
  fn release(self) -> WakeLock.release { :ok }
}

with test_tabs, WakeLock = FakeWakeLock {}

fn requests_and_releases() -> (Int, Int) {
  (WakeLock.request.calls.size, WakeLock.release.calls.size)
}

test "the screen is kept awake during a session, and not while it's paused" {
  tab = open_with(Notebook())
  expect requests_and_releases() == (0, 0)
  tab.click("Measure clockwise")
  wait(1s)
  expect requests_and_releases() == (1, 0)
  tab.click("Pause")
  expect requests_and_releases() == (1, 1)
  tab.click("Stare again")
  expect requests_and_releases() == (2, 1)
  tab.click("Leave")
  expect requests_and_releases() == (2, 2)
}

test "a demonstration asks for the lock again when its tab comes back" {
  tab = open_with(Notebook())
  tab.click("See the illusion first")
  tab.hide()
  wait(5s)
  tab.show()
  wait(1s)
  expect tab.is_visible("Look the snake in the eye until it stops.")
  expect WakeLock.request.calls.size == 2
}
