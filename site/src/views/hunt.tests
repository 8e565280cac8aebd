import random
import test_tabs { BrowserTab, css, open_tab, wait }
import ../driver { needle, open_cottage, tap_after, time_with, verdicts }

with test_tabs

fn marks(tab: BrowserTab) -> List<Text> { tab.texts(css(".marks li")) }
fn flow_now(tab: BrowserTab) -> Text { tab.texts(css(".flow-now")).join("") }

// The stopwatch.

test "the turn that spans a valve change is shown as left out, and isn't in the rate" {
  tab = open_cottage()
  time_with(tab, [], 10s)
  expect marks(tab) == ["10.0 s", "10.0 s"] and flow_now(tab) == "864 gal a day"
  wait(4s)
  expect tab.texts(css(".register")) == ["0:04"]

  tab.click("House valve")
  tap_after(tab, [12s, 20s, 20s])
  expect marks(tab) == ["Valve moved: turn left out", "20.0 s", "20.0 s"]
  expect flow_now(tab) == "432 gal a day"
}

test "a turn with a missed tap can be struck out, and put back" {
  tab = open_cottage()
  tap_after(tab, [1s, 10s, 20s, 10s])
  expect flow_now(tab) == "No steady rate yet"
  tab.click("Strike out turn 2, 20.0 s")
  expect flow_now(tab) == "864 gal a day"
  tab.click("Strike out turn 2, 20.0 s")
  expect flow_now(tab) == "No steady rate yet"
}

test "a double click is one tap, and a stopped clock times nothing" {
  tab = open_cottage()
  tab.double_click("Tap a turn")
  tap_after(tab, [10s])
  expect marks(tab) == ["10.0 s"]
  tab.click("Stop the clock")
  tap_after(tab, [5m, 12s])
  expect marks(tab) == ["12.0 s"]
}

test "a turn is still timed if the page is reloaded during it" {
  tab = open_cottage()
  tap_after(tab, [1s, 10s])
  tab.reload()
  tap_after(tab, [10s])
  expect flow_now(tab) == "864 gal a day"
}

test "a valve that's turned in another tab ends the run here, and can't be undone from here" {
  tab = open_cottage()
  other = open_tab("/")
  other.click("Job 1")
  tap_after(tab, [1s, 10s])
  other.click("Yard valve")
  expect tab.is_disabled("Undo")
  tap_after(tab, [10s])
  expect marks(tab) == ["Valve moved: turn left out"] and marks(other) == marks(tab)
}

table Control | label: Str {
  dial        | "Tap a turn"
  house       | "House valve"
  yard        | "Yard valve"
  undo        | "Undo"
  stop        | "Stop the clock"
  discard     | "Discard reading 1"
  tenth       | "Tap a tenth"
  tenths      | "Tenths"
  whole_turns | "Whole turns"
}

fn settings(tab: BrowserTab) -> (Bool, Bool, Bool) {
  (tab.is_checked("House valve"), tab.is_checked("Yard valve"), tab.is_visible("Tap a turn"))
}

test "whatever is pressed, no mark that's being timed began before a handle or the scale changed" {
  set_time_limit(120s)  // It reads the page back after each of 90 presses.
  tab = open_cottage()
  tap_after(tab, [1s, 1s])
  var seconds_unmoved = 1.0
  var dice = random.new(each(0..4))
  for _ in 0..90 {
    control = Control.all[dice.below(Control.all.size)]
    if not tab.is_visible(control.label) or tab.is_disabled(control.label) { continue }
    before = settings(tab)
    wait(1s)
    tab.click(control.label)
    seconds_unmoved = if settings(tab) == before { seconds_unmoved + 1.0 } else { 0.0 }
    timed =
      tab.texts(css(".marks button")).map(it => it.cut(' ').0.to_float() else panic("not a time"))
    expect timed.sum() <= seconds_unmoved
  }
}

// The dial's face.

test "the dial shows the scale's marks and names them, on the pretend house too" {
  tab = open_cottage()
  tab.set_frame_rate(1)
  if each(false, true) {
    for label in ["Jobs", "Practice on a pretend house"] { tab.click(label) }
  }

  (scale, marks, stopped, running) = each(
    ("Whole turns", 0, "to start the clock", "tap at each turn"),
    ("Tenths", 10, "to time tenths", "tap at each tenth"),
    ("Hundredths", 100, "to time hundredths", "tap at each hundredth"),
  )

  tab.click(scale)
  expect tab.count(css("#dial .marked")) == marks and tab.texts(css(".caption")) == [stopped]
  tap_after(tab, [1s])
  expect tab.texts(css(".caption")) == [running]
}

test "the needle moves one mark for each tap, and always rests on one" {
  tab = open_cottage()
  var seen = List<F64>()
  for scale in ["Whole turns", "Hundredths", "Tenths"] {
    tab.click(scale)
    seen.push(needle(tab))
    for _ in 0..2 {
      tap_after(tab, [5s])
      seen.push(needle(tab))
    }
  }

  expect seen == [0.0, 1.0, 2.0, 2.0, 2.01, 2.02, 2.0, 2.1, 2.2]
}

test "the dial's clock goes by hours after 99:59" {
  set_time_limit(120s)  // The clock is redrawn each second for two hours.
  tab = open_cottage()
  tap_after(tab, [1s])
  for (time, shown) in [(5999s, "99:59"), (1s, "1 h"), (1200s, "2 h")] {
    wait(time)
    expect tab.texts(css(".register")) == [shown]
  }
}

// Undo.

test "Undo takes back a stray tap or stop, and the timing carries on" {
  tab = open_cottage()
  expect tab.is_disabled("Undo")
  tap_after(tab, [1s, 10s, 3s])
  tab.click("Stop the clock")
  tab.click("Undo")
  tab.click("Undo")
  tap_after(tab, [7s])
  expect marks(tab) == ["10.0 s", "10.0 s"]
}

test "Undo takes back a stray valve and the tap before it, and keeps the earlier turns" {
  tab = open_cottage()
  tap_after(tab, [1s, 10s, 10s, 3s])
  tab.click("Yard valve")
  tab.click("Undo")
  tab.click("Undo")
  expect tab.is_visible("2 turns in 20.0 s") and tab.is_checked("Yard valve")
}

test "a valve that's closed, and then reopened with Undo, leaves no turn across the change" {
  tab = open_cottage()
  time_with(tab, [], 20s)
  tab.click("House valve")
  wait(4s)
  tab.click("Undo")
  tap_after(tab, [20s, 20s, 20s])
  expect marks(tab) == ["20.0 s", "20.0 s"] and flow_now(tab) == "432 gal a day"
}

test "Undo reaches back 100 steps" {
  set_time_limit(120s)  // It takes 201 presses.
  tab = open_cottage()
  for _ in 0..101 { tab.click("Yard valve") }
  for _ in 0..100 {
    expect tab.is_enabled("Undo")
    tab.click("Undo")
  }

  expect tab.is_disabled("Undo") and not tab.is_checked("Yard valve")
}

// The map.

test "the map dries just what's downstream of a closed valve" {
  tab = open_cottage()
  dry = css(".dry > .run strong")
  tab.click("House valve")
  expect tab.texts(dry) == ["House", "Toilet"]
    and tab.texts(css(".run em")) == ["closed", "no water"]
  tab.click("Toilet valve")
  tab.click("House valve")
  expect tab.texts(dry) == ["Toilet"]
  expect tab.is_checked("House valve") and not tab.is_checked("Toilet valve")
}

test "the map shares out the loss" {
  tab = open_cottage()
  time_with(tab, [], 10s)
  time_with(tab, ["Yard"], 20s)

  // The two readings are 834.8 to 895.3 gallons a day, and 420.4 to 444.2.
  expect verdicts(tab) == "Suspect Suspect Suspect Leaking"
  expect tab.texts(css(".loss"))[2..] == ["up to 445 gal a day", "390 to 475 gal a day"]
  expect tab.count(css(".drip")) == 0
  tab.click("Yard valve")
  expect tab.count(css(".drip")) == 1
}

test "the map shows long names whole on a phone" {
  tab = open_cottage()
  tab.resize(390, 800)
  tab.click("Pipework")
  names: List<Text> = [
    "Toilet",
    "Upstairs guest bathroom, behind the vanity",
    "Warmwasserzirkulationsabsperrventil",
    "Refrigerator ice maker",
  ]
  for i in 1..names.size {
    tab.type("Valve name", names[i])
    tab.type("Fed by", names[i - 1])
    tab.click("Add valve")
  }

  tab.click("Hunt")
  time_with(tab, [], 10s)
  expect not tab.overflows_horizontally(css(".map"))
  for name in names {
    expect not tab.overflows_horizontally(css(".run strong", text: name))
  }
}
