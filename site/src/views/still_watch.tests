import test_tabs { css, wait }
import ../driver {
  cells, heading, next_step, not_confirmed, open_cottage, see_it_move, time_with, verdicts,
  watch_with,
}

with test_tabs

test "a standstill only counts once it has been watched for as long as a turn took" {
  tab = open_cottage()
  time_with(tab, [], 20s)
  tab.click("Toilet valve")
  wait(1m)
  tab.click("The needle has stopped")
  wait(19s)
  expect tab.is_visible("Watch the needle for 1 s more")
  expect tab.is_disabled("It never moved")

  // He may not have been looking for this last minute, so it earns no lower a ceiling.
  wait(1m)
  tab.click("It never moved")
  expect verdicts(tab) == "Cleared Cleared Leaking Cleared"
  expect tab.texts(css(".loss"))[1..3] == ["up to 8.7 gal a day", "411 to 445 gal a day"]
  expect tab.is_visible("The needle has stopped")
}

test "a watch that's interrupted records no standstill" {
  tab = open_cottage()
  time_with(tab, [], 20s)
  tab.click("Toilet valve")
  tab.click("The needle has stopped")
  wait(20s)
  expect tab.is_visible("It never moved")
  tab.click(each("It moved", "Tap a turn", "Yard valve", "Undo"))
  expect not tab.is_visible("It never moved")
  expect verdicts(tab) == "Suspect Suspect Suspect Suspect"
}

test "a space that's meant for the dial doesn't record a standstill" {
  tab = open_cottage()
  time_with(tab, [], 20s)
  tab.click("Toilet valve")
  tab.click("The needle has stopped")
  tab.focus("Tap a turn")
  wait(21s)
  tab.press("space")
  expect verdicts(tab) == "Suspect Suspect Suspect Suspect"
}

test "waiting never moves the focus, whatever is under way" {
  tab = open_cottage()
  time_with(tab, [], 10s)
  tab.click(each("Tap a turn", "Stop the clock", "I've closed House", "The needle has stopped"))
  control = each("Tap a turn", "Yard valve")
  tab.focus(control)
  wait(30s)
  expect tab.is_focused(control)
}

test "a standstill can be recorded by the keys alone" {
  tab = open_cottage()
  tab.press_in("The needle has stopped", "enter")
  wait(1m)
  for key in ["tab", "tab", "enter"] { tab.press(key) }
  expect verdicts(tab) == "Cleared Cleared Cleared Cleared"
}

test "correcting the dial's size takes back the all clear, until the longer watch is done" {
  set_time_limit(120s)  // Chromium redraws the watch each second for half an hour.
  tab = open_cottage()
  expect tab.is_visible("The watch will take 60 s.")
  watch_with(tab, [], 60s)
  expect heading(tab) == ["No leak showed at the meter"]

  tab.click("Pipework")
  tab.type("One turn of the dial", "10")
  expect heading(tab)[1].starts_with("Not confirmed")
  expect next_step(tab) == "Watch the dial for 1,728 s with every valve open"
  expect tab.is_visible("The watch will take 1,728 s, or about 29 minutes.")
  watch_with(tab, [], 1728s)
  expect heading(tab) == ["No leak showed at the meter"]
}

const all_suspect = "Suspect Suspect Suspect Suspect"
const dial_turned = "The dial turned, but no steady leak was found"

test "a needle that moved takes back the all clear, until it's undone or discarded" {
  tab = open_cottage()
  watch_with(tab, [], 60s)
  (closed, way_back) = each((false, "Undo"), (false, "Discard reading 2"), (true, "Undo"))
  if closed { tab.click("House valve") }
  see_it_move(tab, [])
  expect cells(tab, 5) == ["Contradicted", "Needle moved"]
  expect cells(tab, 3)[1] == "Needle moved" and cells(tab, 4)[1] == "no rate"
  expect verdicts(tab) == all_suspect and next_step(tab) == "Retest reading 1"
  expect tab.has_text(css(".next-step"), "The needle moved in reading 2, so reading 1 clears")

  if way_back != "Undo" {
    tab.reload()
    expect heading(tab) == ["No leak has been confirmed or ruled out", not_confirmed]
  }

  tab.click(way_back)
  expect heading(tab) == ["No leak showed at the meter"]
}

test "a standstill that the needle contradicted is retested by a timing, or by a watch" {
  tab = open_cottage()
  watch_with(tab, [], 60s)
  see_it_move(tab, [])
  if each(true, false) {
    time_with(tab, [], 10s)
    expect next_step(tab) == "Close House"
  } else {
    watch_with(tab, [], 60s)
    expect heading(tab) == [dial_turned]
  }

  expect cells(tab, 5) == ["Retested", "Needle moved", "Counted"]
}

test "a needle that moved contradicts no later standstill, but the customer is told of it" {
  tab = open_cottage()
  see_it_move(tab, [])
  watch_with(tab, [], 60s)
  expect cells(tab, 5) == ["Needle moved", "Counted"] and heading(tab) == [dial_turned]
}

test "a needle that moved only contradicts a standstill that had all the same water" {
  tab = open_cottage()
  time_with(tab, [], 10s)
  watch_with(tab, ["House"], 10s)
  expect verdicts(tab) == "Cleared Suspect Suspect Cleared"
  if each(true, false) {
    see_it_move(tab, [])
    expect verdicts(tab) == all_suspect and next_step(tab) == "Retest reading 2"
  } else {
    see_it_move(tab, ["House"])
    expect cells(tab, 5) == ["Counted", "Counted", "Needle moved"]
    expect verdicts(tab) == "Cleared Suspect Suspect Cleared" and next_step(tab) == "Close Toilet"
  }
}

test "a standstill is contradicted for as long as any later movement isn't discarded" {
  tab = open_cottage()
  watch_with(tab, [], 60s)
  for _ in 0..2 { see_it_move(tab, []) }
  for number in [2, 3] {
    expect tab.has_text(
      css(".next-step"),
      "The needle moved in reading {number}, so reading 1 clears nothing.",
    )
    tab.click("Discard reading {number}")
  }

  expect tab.texts(css(".next-step.finished h2")) == ["No leak showed at the meter"]
  tab.click("Restore reading 2")
  expect cells(tab, 5) == ["Contradicted", "Needle moved", "Discarded"]
}
