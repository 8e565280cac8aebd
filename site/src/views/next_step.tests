import test_tabs { BrowserTab, css, wait }
import ../driver {
  cells, copied_lines, edit_valve, heading, next_step, not_confirmed, open_cottage,
  open_typical_house, tap_after, tick, time_with, trace_to_toilet, verdicts, watch_with,
}

with test_tabs

// Following the steps to a leak.

test "the page leads the way to a leaking toilet" {
  tab = open_cottage()
  expect next_step(tab) == "Time the dial with every valve open"
  tap_after(tab, [1s, 10s])
  expect tab.has_text(css(".next-step"), "needs at least 1 more turn.")
  tap_after(tab, [10s])
  expect next_step(tab) == "Close House"
  expect tab.is_visible(
    "If the dial is slower than with everything open, that points to House and Toilet."
  )

  tab.click("I've closed House")
  expect next_step(tab) == "Now see what the dial does" and not tab.is_checked("House valve")
  watch_with(tab, [], 10s)
  expect verdicts(tab) == "Cleared Suspect Suspect Cleared"
  expect next_step(tab) == "Open House, and close Toilet"

  tab.click("I've opened House")
  tab.click("I've closed Toilet")
  watch_with(tab, [], 10s)
  tab.click("I've opened Toilet")
  time_with(tab, [], 10s)
  expect next_step(tab) == "Leak found: Toilet"
}

test "a leak that explains only half the flow isn't the end of the hunt" {
  tab = open_cottage()
  time_with(tab, [], 10s)
  time_with(tab, ["Yard"], 20s)
  expect next_step(tab) == "Close Toilet"
  expect tab.has_text(css(".next-step"), "That tests Toilet. What's known to leak stays")
  tab.click("Report")
  expect tab.texts(css(".sheet h2")) == ["Leak found: Yard, with more still to find"]
}

test "a step may shut off just a known leak, to show what the suspects lose" {
  tab = open_cottage()
  time_with(tab, [], 8s)
  time_with(tab, ["Toilet", "Yard"], 40s)
  time_with(tab, ["Toilet", "Yard", "House"], 40s)
  expect verdicts(tab) == "Suspect Suspect Leaking Suspect"
  expect tab.texts(css(".next-step :is(h2, p)")) == [
    "Open House, and close Toilet",
    "That shuts off pipe that's accounted for, to show what the suspects are losing.",
  ]
}

test "cleared branches that could hide over a tenth between them are shut off together" {
  tab = open_cottage()
  time_with(tab, [], 10s)
  time_with(tab, ["House"], 10s)
  time_with(tab, ["House", "Yard"], 10s)

  // They could be losing 121 gallons a day, of at least 834.
  expect next_step(tab) == "Close House"
  expect tab.has_text(css(".next-step"), "with House and Yard closed")
  expect heading(tab) == ["Leak found: Service line", not_confirmed]
  tab.click("I've closed House")
  expect next_step(tab) == "Now see what the dial does"
  time_with(tab, [], 10s)
  time_with(tab, ["House", "Yard"], 10s)
  tab.click("See the report")
  expect tab.texts(css(".leaking strong, .leaking .amount"))
    == ["Service line", "834 to 896 gal a day"]
}

// The card itself.

test "the keys tap the dial once the valves are set, and a held key taps only once" {
  tab = open_cottage()
  time_with(tab, [], 10s)
  tab.click("I've closed House")
  tab.press("space")
  wait(12s)
  tab.key_down("enter")
  wait(1s)
  tab.key_repeat("enter")
  expect tab.texts(css(".marks button")) == ["12.0 s"]
}

test "a long name's button stays inside its card on a phone" {
  tab = open_cottage()
  tab.resize(390, 800)
  name = each(
    "Upstairs back bathroom cold water riser",
    "Warmwasserzirkulationsleitungshauptabsperrventil",
  )
  edit_valve(tab, "House")
  tab.type("Valve name", name)
  tab.click("Save")
  tab.click("Hunt")
  time_with(tab, [], 10s)
  (card, button) = (tab.bounding_box(css(".next-step")), tab.bounding_box("I've closed {name}"))
  expect card.x < button.x and button.x + button.width < card.x + card.width
  expect button.y + button.height < card.y + card.height
  for part in ["html", ".next-step", ".next-step button"] {
    expect not tab.overflows_horizontally(css(part))
  }
}

// Retests.

test "a contradiction takes back a clearance, and asks for retests until it's resolved" {
  tab = open_cottage()
  time_with(tab, [], 20s)
  time_with(tab, ["Yard"], 20s)
  expect verdicts(tab) == "Suspect Suspect Suspect Cleared"

  // Closing a valve can't speed the dial up.
  time_with(tab, ["Yard", "Toilet"], 10s)
  expect next_step(tab) == "Retest reading 3"
  expect tab.has_text(css(".next-step"), "Readings 1 and 3 contradict each other")
  expect verdicts(tab) == "Suspect Suspect Suspect Suspect"

  tab.click("Start the retest")
  expect tab.is_visible("The valves are set. Time the dial again.")
  tap_after(tab, [1s, 20s])
  expect verdicts(tab) == "Suspect Suspect Suspect Suspect"
  tap_after(tab, [20s])
  expect verdicts(tab) == "Suspect Suspect Cleared Cleared"
}

test "an uneven reading asks for a retest, even after the valves have moved on" {
  tab = open_cottage()
  tap_after(tab, [1s, 10s, 20s])
  expect next_step(tab) == "Retest reading 1" and tab.has_text(css(".next-step"), "strike it out")
  tab.click("Yard valve")
  expect tab.is_visible("Its turns don't agree, so it clears nothing.")
  tab.click("I've opened Yard")
  time_with(tab, [], 10s)
  expect next_step(tab) == "Close House"
}

test "a standstill can be the retest" {
  tab = open_cottage()
  time_with(tab, [], 20s)
  time_with(tab, ["Yard"], 10s)
  watch_with(tab, [], 20s)
  time_with(tab, ["Yard"], 20s)
  expect next_step(tab) == "Leak found: Yard"
}

// The last step.

test "a leak is only confirmed by a last reading with every valve open" {
  tab = trace_to_toilet()
  expect next_step(tab) == "Open Toilet, and time the dial again"
  expect tab.has_text(css(".next-step"), "a faucet")
  expect heading(tab) == ["Leak found: Toilet", not_confirmed]

  tab.click("I've opened Toilet")
  time_with(tab, [], 10s)
  expect heading(tab) == ["Leak found: Toilet"]
  tab.click("See the report")
  expect tab.is_visible("about 864 gal a day") and tab.is_visible("817 to 896 gal a day")
  expect tab.has_text(css(".remarks"), "up to 18 gal a day")

  tab.click("Hunt")
  tab.click("Toilet valve")
  expect next_step(tab) == "Leak found: Toilet" and heading(tab) == ["Leak found: Toilet"]
  watch_with(tab, [], 10s)
  expect next_step(tab) == "Open Toilet, and time the dial again"
}

test "a second reading with every valve open can be started without touching one" {
  tab = open_cottage()
  watch_with(tab, ["House"], 60s)
  watch_with(tab, ["House", "Toilet"], 60s)
  time_with(tab, ["Toilet"], 10s)
  expect next_step(tab) == "Time the dial again with every valve open"
  tab.click("Start a new reading")
  expect tab.is_focused("Tap a turn")
  time_with(tab, [], 10s)
  expect next_step(tab) == "Leak found: Toilet"
}

test "a faucet that ran through the first reading doesn't get a sound toilet blamed" {
  tab = open_cottage()
  time_with(tab, [], 10s)
  time_with(tab, ["House"], 100s)
  time_with(tab, ["House", "Toilet"], 100s)
  watch_with(tab, ["Yard"], 100s)
  expect next_step(tab) == "Open Toilet and Yard, and time the dial again"

  time_with(tab, ["Toilet", "Yard"], 100s)
  expect tab.has_text(css(".next-step"), "Readings 1 and 5 contradict each other")
  tab.click("Start the retest")
  time_with(tab, [], 100s)
  expect heading(tab) == ["Leak found: Yard"] and verdicts(tab) == "Cleared Cleared Cleared Leaking"
  tab.click("See the report")
  expect tab.is_visible("about 86 gal a day") and tab.is_visible("82 to 89 gal a day")
}

test "a dial that's still with every valve open shows no leak" {
  tab = open_cottage()
  watch_with(tab, [], 60s)
  expect next_step(tab) == "No leak showed at the meter"
  expect heading(tab) == ["No leak showed at the meter"]
  time_with(tab, [], 20s)
  expect next_step(tab) == "Retest reading 2"
}

test "ten seconds of stillness don't end the hunt, once the fast reading is out of play" {
  tab = trace_to_toilet()
  watch_with(tab, ["Toilet"], 10s)
  is_retested = each(true, false)
  if is_retested { watch_with(tab, [], 10s) } else { tab.click("Discard reading 1") }
  expect next_step(tab) == "Watch the dial for a minute with every valve open"
  expect heading(tab).has(not_confirmed)
  tab.click("Yard valve")
  tab.click("I've opened Yard")

  watch_with(tab, [], 60s)
  expect heading(tab) == [
    if is_retested {
      "The dial turned, but no steady leak was found"
    } else {
      "No leak showed at the meter"
    },
  ]
  tab.click("See the report")
  expect tab.has_text(css(".remarks"), "up to 2.9 gal a day")
}

// The steps that a seized valve leads to.

test "a hunt ends around a seized toilet valve, and goes on once it's unticked" {
  tab = open_cottage()
  tick(tab, ["Toilet"])
  time_with(tab, [], 10s)
  expect next_step(tab) == "Close House"
  watch_with(tab, ["House"], 10s)
  expect next_step(tab) == "Open House, and time the dial again"
  time_with(tab, ["House"], 10s)
  expect tab.is_visible("No other valve would settle House and Toilet. Toilet won't close.")

  findings: List<Text> = [
    "There's a leak, and 2 branches are suspect",
    "Suspect: House and Toilet, 817 to 896 gal a day",
  ]
  finished = copied_lines(tab)
  expect tab.has_text(css(".sheet"), "A bar is solid")
  expect findings.all(line => finished.has(line))
    and finished.has("Valves that won't close: Toilet")
  expect tab.texts(css(".remarks dt")) == ["Cleared", "Valves that won't close"]
    and tab.texts(css(".remarks dd"))[1] == "Toilet"
  expect not finished.any(line => line.contains("Not confirmed"))
    and tab.count(css(".unconfirmed")) == 0

  tick(tab, ["Toilet"])
  expect next_step(tab) == "Close Toilet"
  reopened = copied_lines(tab)
  expect reopened.filter(line => not line.starts_with("Not confirmed"))
    == finished.filter(line => not line.starts_with("Valves that won't close"))
  expect reopened.any(line => line.starts_with("Not confirmed"))
    and tab.count(css(".unconfirmed")) == 1
  expect tab.texts(css(".remarks dt")) == ["Cleared"]
}

test "if every valve is seized, two timings end the hunt with every branch suspect" {
  tab = open_cottage()
  tick(tab, ["Yard", "House", "Toilet"])
  time_with(tab, [], 10s)
  expect next_step(tab) == "Time the dial again with every valve open"
  tab.click("Start a new reading")
  time_with(tab, [], 10s)
  expect tab.has_text(css(".next-step.finished"), ". House, Toilet and Yard won't close.")
  lines = copied_lines(tab)
  expect lines.has("Suspect: Service line, House, Toilet and Yard, 834 to 896 gal a day")
  expect lines.has("Valves that won't close: House, Toilet and Yard")
}

test "the valves beyond a seized one still find the leak, and a later tick changes no reading" {
  tab = open_cottage()
  tick(tab, ["House"])
  time_with(tab, [], 10s)
  expect next_step(tab) is "Close Toilet" | "Close Yard"
  watch_with(tab, ["Toilet"], 10s)
  time_with(tab, ["Toilet"], 10s)
  expect heading(tab) == ["Leak found: Toilet"]
  expect tab.texts(css(".shares .amount")) == ["817 to 896 gal a day"]
  tab.click("See the report")
  expect tab.is_visible("Valves that won't close") and tab.texts(css(".remarks dd"))[1] == "House"

  tick(tab, ["Toilet"])
  expect heading(tab) == ["Leak found: Toilet"] and next_step(tab) == "Leak found: Toilet"
  expect cells(tab, 2) == ["All open", "Toilet closed", "All open"]
}

test "cleared branches are shut off by the valves beyond one that's seized" {
  tab = open_cottage()
  time_with(tab, [], 10s)
  time_with(tab, ["House"], 10s)
  time_with(tab, ["House", "Yard"], 10s)
  expect next_step(tab) == "Close House"
  tick(tab, ["House"])
  expect next_step(tab) == "Close Toilet"
    and tab.has_text(css(".next-step"), "with Toilet and Yard closed")
  time_with(tab, ["Toilet"], 10s)
  expect next_step(tab) == "Open Toilet and Yard, and time the dial again"
  time_with(tab, ["Toilet", "Yard"], 10s)
  expect heading(tab) == [
    "Leak found: Service line",
    "House won't close, but was closed for reading 2. If it didn't seal, these findings may be wrong.",
  ]
}

test "a retest that a seized valve blocks says so, and discarding the reading lets the hunt go on" {
  tab = open_cottage()
  time_with(tab, [], 20s)
  time_with(tab, ["Toilet"], 10s)
  tab.click("Toilet valve")
  tick(tab, ["Toilet"])
  expect next_step(tab) == "Retest reading 1"
  time_with(tab, [], 20s)
  expect next_step(tab) == "Reading 2 needs a retest, but Toilet won't close"
  expect tab.texts(css(".next-step p")) == [
    "Readings 2 and 3 contradict each other, so they clear nothing. To go on, discard one that you know was bad, or untick a valve that you've freed.",
  ]
  expect tab.count(css(".next-step .row > *")) == 0 and heading(tab).has(not_confirmed)
  tab.click("Discard reading 2")
  expect next_step(tab) == "Close House"
}

// Does as the page says, where a turn takes 8 s while this valve is open, and otherwise 40 s.
fn follow_steps(tab: BrowserTab, valve: Str) {
  for _ in 0..20 {
    if tab.is_visible("See the report") { return }
    while tab.texts(css(".next-step button")).first() is some(label) {
      wait(1s)
      tab.click(label)
    }

    time_with(tab, [], if tab.is_checked("{valve} valve") { 8s } else { 40s })
  }

  panic("the steps go on and on")
}

test "with a seized toilet and a second leak, the steps still clear the yard" {
  tab = open_cottage()
  tick(tab, ["Toilet"])
  follow_steps(tab, "House")
  expect tab.texts(css(".next-step p"))
    == ["No other valve would settle House and Toilet. Toilet won't close."]

  lines = copied_lines(tab)
  expect lines.has("Leaking: Service line, 210 to 222 gal a day")
  expect lines.has("Suspect: House and Toilet, 818 to 913 gal a day")
  expect lines.any(line => line.starts_with("Cleared: Yard. "))
}

test "with seized sprinklers and a second leak, the steps still clear the whole house" {
  set_time_limit(120s)  // It's a whole hunt of seven valves, in Chromium.
  tab = open_typical_house()
  tab.type("One turn of the dial", "0.1")
  tick(tab, ["Sprinklers"])
  follow_steps(tab, "Yard")

  lines = copied_lines(tab)
  expect lines.filter(line => line.starts_with("Leaking") or line.starts_with("Suspect")) == [
    "Suspect: Yard and Sprinklers, 818 to 913 gal a day",
    "Leaking: Service line, 210 to 222 gal a day",
  ]
  expect lines.any(
    line => line.starts_with("Cleared: House main, Water heater, Kitchen, Bathroom and Toilet. ")
  )
}
