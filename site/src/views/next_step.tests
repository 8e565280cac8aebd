import test_tabs { css, wait }
import ../driver { next_step, open_cottage, tap_after, time_with, verdicts, watch_with }

with test_tabs

test "the page leads the way to a leaking toilet" {
  tab = open_cottage()
  expect next_step(tab) == "Time the dial with every valve open"
  tap_after(tab, [1s, 10s])
  expect tab.has_text(css(".next-step"), "needs at least 1 more turn.")
  tap_after(tab, [10s])
  expect next_step(tab) == "Close House"
  expect tab.is_visible(
    "If the dial is slower than with everything open, that points to House and Toilet."
  )

  tab.click("I've closed House")
  expect next_step(tab) == "Now see what the dial does" and not tab.is_checked("House valve")
  watch_with(tab, [], 10s)
  expect verdicts(tab) == "Cleared Suspect Suspect Cleared"
  expect next_step(tab) == "Open House, and close Toilet"

  tab.click("I've opened House")
  tab.click("I've closed Toilet")
  watch_with(tab, [], 10s)
  expect next_step(tab) == "Leak found: Toilet"
}

test "a contradiction takes back a clearance, and asks for retests until it's resolved" {
  tab = open_cottage()
  time_with(tab, [], 20s)
  time_with(tab, ["Yard"], 20s)
  expect verdicts(tab) == "Suspect Suspect Suspect Cleared"

  // Closing a valve can't speed the dial up.
  time_with(tab, ["Yard", "Toilet"], 10s)
  expect next_step(tab) == "Retest reading 3"
  expect tab.has_text(css(".next-step"), "Readings 1 and 3 contradict each other")
  expect verdicts(tab) == "Suspect Suspect Suspect Suspect"

  tab.click("Start the retest")
  expect tab.is_visible("The valves are set. Time the dial again.")
  tap_after(tab, [1s, 20s])
  expect verdicts(tab) == "Suspect Suspect Suspect Suspect"
  tap_after(tab, [20s])
  expect verdicts(tab) == "Suspect Suspect Cleared Cleared"
}

test "a leak that explains only half the flow isn't the end of the hunt" {
  tab = open_cottage()
  time_with(tab, [], 10s)
  time_with(tab, ["Yard"], 20s)
  expect next_step(tab) == "Close Toilet"
  expect tab.has_text(css(".next-step"), "That tests Toilet. What's known to leak stays")
  tab.click("Report")
  expect tab.texts(css(".sheet h2")) == ["Leak found: Yard, with more still to find"]
}

test "an uneven reading asks for a retest, even after the valves have moved on" {
  tab = open_cottage()
  tap_after(tab, [1s, 10s, 20s])
  expect next_step(tab) == "Retest reading 1" and tab.has_text(css(".next-step"), "strike it out")
  tab.click("Yard valve")
  expect tab.is_visible("Its turns don't agree, so it clears nothing.")
  tab.click("I've opened Yard")
  time_with(tab, [], 10s)
  expect next_step(tab) == "Close House"
}

test "a dial that's still with every valve open shows no leak" {
  tab = open_cottage()
  watch_with(tab, [], 60s)
  expect next_step(tab) == "No leak showed at the meter"
  time_with(tab, [], 20s)
  expect next_step(tab) == "Retest reading 2"
}

test "the keys tap the dial once the valves are set, and a held key taps only once" {
  tab = open_cottage()
  time_with(tab, [], 10s)
  tab.click("I've closed House")
  tab.press("space")
  wait(12s)
  tab.key_down("enter")
  wait(1s)
  tab.key_repeat("enter")
  expect tab.texts(css(".turns button")) == ["12.0 s"]
}

test "a standstill can be the retest" {
  tab = open_cottage()
  time_with(tab, [], 20s)
  time_with(tab, ["Yard"], 10s)
  watch_with(tab, [], 20s)
  expect next_step(tab) == "Leak found: Yard"
}
