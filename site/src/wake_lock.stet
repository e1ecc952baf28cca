// Keeps a phone's screen from dimming while the player stares and touches nothing.
import browser
import ./lab

// The browser lets go of the lock by itself whenever the tab is hidden.
pub port WakeLock {
  request() within forever -> granted | refused
  release() within forever
}

var held: WakeLockSentinel? = none

// The page works without a lock, if the browser has none or won't grant it.
pub data BrowserWakeLock {}

pub BrowserWakeLock is WakeLock {
  fn request(self) -> WakeLock.request {
    if not window.supports("WakeLock") { return :refused }
    wake_lock.held = await navigator.wake_lock.request(:screen) catch _ { return :refused }
    :granted
  }

  fn release(self) -> WakeLock.release {
    if wake_lock.held.take() is some(lock) {
      await lock.release() catch _ {}
    }

    :ok
  }
}

// A hidden tab loses its lock. It also stops whatever was running, so the next stare asks again.
task keep_screen_awake {
  loop {
    await until lab.is_running
    _ = await WakeLock.request()
    await until not lab.is_running
    _ = await WakeLock.release()
  }
}
