// Keeps a phone's screen from dimming while the player stares and touches nothing.
import browser

// Returns none if the browser has no such lock or won't grant it, and the page works without one.
pub fn request() -> WakeLockSentinel? {
  if not window.supports("WakeLock") { return none }
  await navigator.wake_lock.request(:screen) catch _ { return none }
}

pub fn release(lock: WakeLockSentinel) {
  await lock.release() catch _ {}
}
