import test_tabs { BrowserTab, css, open_tab, wait }
import ../driver { needle, next_step, tap_after, watch_with }

with test_tabs

// Sees how fast the needle is going, and taps or watches to match.
fn take_reading(tab: BrowserTab) {
  wait(1s)
  start = needle(tab)
  wait(2s)
  moved = needle(tab) - start
  if moved == 0.0 { return watch_with(tab, [], 11s) }

  turn = Duration.from_ms((2000.0 / moved).to_int_clamped(0, 60_000))
  tap_after(tab, [0s])
  while next_step(tab) == "Keep tapping" { tap_after(tab, [turn]) }
}

test "following the page's advice finds what's hidden in the practice house" {
  set_time_limit(120s)  // Chromium draws the pretend dial all through a hunt.
  tab = open_tab("/")
  tab.set_frame_rate(2)
  tab.click("Practice on a pretend house")
  expect tab.is_visible("Report") and not tab.is_visible("Pipework")

  while not tab.is_visible("See the report") {
    while tab.texts(css(".next-step button")).first() is some(label) { tab.click(label) }
    take_reading(tab)
  }

  tab.click("Show the answer")
  (_, found) = next_step(tab).cut(':')
  expect tab.is_visible("Hidden in:{found else ""}")
}
