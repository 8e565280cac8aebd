// What a phone can do for someone whose eyes are on the meter. A browser may refuse either, and the
// hunt works without them.
import browser
import ./jobs

var wake_lock: WakeLockSentinel? = none
live is_on_a_job = jobs.current is not none

pub fn buzz() {
  _ = window.navigator.vibrate(25) catch _ { false }
}

// A slow mark would outlast the screen's timeout.
task keep_awake {
  restart on @is_on_a_job

  if @wake_lock.take() is some(held) {
    await held.release() catch _ {}
  }

  while @is_on_a_job and window.supports("WakeLock") {
    if Window.is_visible() {
      @wake_lock = await window.navigator.wake_lock.request() catch _ { return }
    }

    // The browser drops the lock whenever the page is hidden.
    await Window.wait_for(["visibilitychange"])
  }
}
