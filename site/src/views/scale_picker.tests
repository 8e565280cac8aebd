import test_tabs { BrowserTab, css, open_tab, wait }
import ../driver { cells, heading, next_step, open_cottage, tap_after, verdicts, watch_with }

with test_tabs

fn chosen(tab: BrowserTab) -> Text { tab.texts(css(".scales [aria-pressed=true]")).join(" ") }

fn time_marks(tab: BrowserTab, count: Size, mark: Duration) {
  tap_after(tab, [2s])
  tap_after(tab, List.filled(count, mark))
}

// Watches for as long as the page says, and sees that a second less won't do.
fn watch_for(tab: BrowserTab, seconds: Int) {
  expect tab.has_text(css("#watch-length"), "will take {seconds.with_commas()} s")
  tab.click("The needle has stopped")
  wait(1s * (seconds - 1))
  expect tab.is_disabled("It never moved")
  wait(1s)
  tab.click("It never moved")
}

test "a toilet on a 10-gallon dial is found by hundredths in under 16 minutes" {
  tab = open_cottage(gallons: 10)
  start = Clock.now()
  tab.click("Hundredths")
  time_marks(tab, 7, 36s)
  expect tab.has_text(css(".next-step"), "needs at least 1 more hundredth.")
  tap_after(tab, [36s])
  expect cells(tab, 3) == ["8 hundredths of a turn in 288.0 s"]
  expect cells(tab, 4) == ["240 gal a day"]

  tab.click("I've closed House")
  watch_for(tab, 180)
  tab.click("I've opened House")
  tab.click("I've closed Toilet")
  watch_for(tab, 180)
  tab.click("I've opened Toilet")
  expect tab.is_visible("The valves are set. Time the dial again, by hundredths.")
  time_marks(tab, 8, 36s)
  expect 15m < Clock.now() - start < 16m
  expect heading(tab) == ["Leak found: Toilet"]

  tab.click("See the report")
  expect tab.is_visible("about 240 gal a day") and tab.is_visible("227 to 249 gal a day")
  expect tab.has_text(css(".remarks"), "up to 4.8 gal a day")
  expect cells(tab, 3)[1] == "Still for 180.0 s, by hundredths"
  sheet = tab.texts(css(".sheet"))
  tab.click("Hunt")
  tab.click("Whole turns")
  tab.click("See the report")
  expect tab.texts(css(".sheet")) == sheet
}

test "a finer scale gives the same ceiling from a shorter watch" {
  set_time_limit(240s)  // The watch is redrawn each second for up to an hour.
  tab = open_cottage(gallons: 10)
  tab.click("Hundredths")
  time_marks(tab, 8, 36s)
  tab.click("House valve")
  (scale, seconds) = each(("Whole turns", 3600), ("Tenths", 360), ("Hundredths", 180))
  tab.click(scale)
  watch_for(tab, seconds)
  expect cells(tab, 4) == ["240 gal a day", "under 4.8 gal a day"]
}

test "another scale abandons a watch for good, and the same one doesn't" {
  tab = open_cottage()
  tab.click("The needle has stopped")
  wait(30s)
  tab.click("Whole turns")
  expect tab.is_visible("Watch the needle for 30 s more")
  tab.click("Tenths")
  if each(true, false) { tab.click("Undo") }
  wait(1m)
  expect tab.is_visible("The needle has stopped") and cells(tab, 3).is_empty()
}

test "each reading keeps its scale, and the choice is kept across a reload" {
  tab = open_cottage(gallons: 10)
  expect chosen(tab) == "Whole turns"
  tab.click("Tenths")
  expect tab.is_focused("Tap a tenth")
  tap_after(tab, [0s, 30s])
  wait(15s)
  tab.click("Tenths")
  tap_after(tab, [15s])
  wait(10s)
  tab.click("Hundredths")
  time_marks(tab, 8, 3s)

  for _ in 0..2 {
    expect cells(tab, 3) == ["2 tenths of a turn in 60.0 s", "8 hundredths of a turn in 24.0 s"]
    expect cells(tab, 4) == ["2,880 gal a day", "2,880 gal a day"]
    expect cells(tab, 5) == ["Counted", "Counted"] and chosen(tab) == "Hundredths"
    tab.reload()
  }
}

test "readings on different scales contradict and retest each other" {
  tab = open_cottage(gallons: 10)
  time_marks(tab, 2, 100s)
  tab.click("Tenths")
  time_marks(tab, 2, 20s)
  expect cells(tab, 5) == ["Contradicted", "Contradicted"] and next_step(tab) == "Retest reading 2"
  expect verdicts(tab) == "Suspect Suspect Suspect Suspect"

  tab.click("Hundredths")
  time_marks(tab, 8, 2s)
  expect cells(tab, 4) == ["8,640 gal a day", "4,320 gal a day", "4,320 gal a day"]
  expect cells(tab, 5) == ["Retested", "Retested", "Counted"]
}

test "a missed hundredth can be struck out, and one that spans a valve change is left out" {
  tab = open_cottage(gallons: 10)
  tab.click("Hundredths")
  tap_after(tab, [1s, 36s, 36s, 72s, 36s, 36s, 36s, 36s, 36s, 36s])
  expect cells(tab, 5) == ["Uneven"]
  tab.click("Strike out hundredth 3, 72.0 s")
  expect cells(tab, 4) == ["240 gal a day"] and cells(tab, 5) == ["Counted"]

  tab.click("Yard valve")
  tap_after(tab, [36s])
  expect tab.texts(css(".marks li")) == ["Valve moved: hundredth left out"]
  expect cells(tab, 3)
    == ["8 hundredths of a turn in 288.0 s, 1 hundredth struck out", "No whole hundredth"]
}

test "a first watch by tenths gives a 10-gallon dial the all clear in 173 seconds" {
  tab = open_cottage(gallons: 10)
  tab.click("Tenths")
  watch_for(tab, 173)
  expect heading(tab) == ["No leak showed at the meter"]
  tab.click("See the report")
  expect tab.has_text(css(".remarks"), "up to 10 gal a day")
}

test "Undo takes back a scale, and leaves the clock stopped however far back it goes" {
  tab = open_cottage()
  time_marks(tab, 3, 10s)
  tab.click("Tenths")
  tab.click("Undo")
  expect chosen(tab) == "Whole turns" and tab.is_disabled("Stop the clock")
  tab.click("Undo")
  tap_after(tab, [10s])
  expect cells(tab, 3) == ["2 turns in 20.0 s", "No whole turn"]
}

test "a scale that's chosen in another tab ends the run here" {
  tab = open_cottage()
  other = open_tab("/")
  other.click("Job 1")
  time_marks(tab, 1, 10s)
  other.click("Tenths")
  tap_after(tab, [10s])
  expect chosen(tab) == "Tenths" and cells(tab, 3) == ["1 turn in 10.0 s", "No whole tenth"]
}

test "a job from before there were scales opens on whole turns, and a minute may no longer do" {
  tab = open_cottage()
  tab.click("Tenths")
  watch_with(tab, [], 60s)
  saved = tab.stored(:unsent, "jobs") else panic("not saved")
  older = saved.replace(`"scale":"tenths",`, "").replace("0.10", "10.00")
  expect not older.contains("scale")
  tab.store(:unsent, "jobs", older)
  tab.reload()
  expect chosen(tab) == "Whole turns" and cells(tab, 3) == ["Still for 60.0 s"]
  expect cells(tab, 4) == ["under 288 gal a day"] and heading(tab)[1].starts_with("Not confirmed")
}

fn offer(tab: BrowserTab) -> Text { tab.texts(css(".offer button")).join(" ") }

test "the next finer scale is offered after a minute with no tap, but never chosen unasked" {
  tab = open_cottage(gallons: 10)
  (scale, finer) =
    each(("Whole turns", "Use tenths"), ("Tenths", "Use hundredths"), ("Hundredths", ""))
  tab.click(scale)

  // However quick the last mark was, a wait this long offers nothing coarser.
  time_marks(tab, each(0, 1), 1s)
  wait(60s)
  expect not tab.is_visible("A long wait?")
  wait(1s)
  expect offer(tab) == finer and tab.is_visible("A long wait?") == (finer != "")
  expect chosen(tab) == scale
  tab.click("Stop the clock")
  expect offer(tab) == ""
}

test "one press takes an offer, and the next tap starts the clock" {
  tab = open_cottage(gallons: 10)
  tap_after(tab, [1s])
  wait(59s)
  expect offer(tab) == ""
  wait(2s)
  if each(false, true) { tab.double_click("Use tenths") } else { tab.click("Use tenths") }
  expect chosen(tab) == "Tenths" and offer(tab) == ""
  expect tab.is_visible("The clock starts at your next tap.")
  tap_after(tab, [5s, 30s])
  expect cells(tab, 3) == ["No whole turn", "1 tenth of a turn in 30.0 s"]
}

test "a finer scale is offered while a watch has over three minutes left" {
  tab = open_cottage(gallons: 1.05)
  expect tab.is_visible("The watch will take 182 s.") and offer(tab) == ""
  tab.click("The needle has stopped")
  wait(1s)
  expect offer(tab) == "Use tenths"
  if each(false, true) {
    tab.click("Use tenths")
    expect tab.is_visible("The watch will take 60 s.") and cells(tab, 3).is_empty()
  } else {
    wait(1s)
  }

  expect offer(tab) == ""
}

test "the next coarser scale is offered if the last mark took under two seconds" {
  tab = open_cottage(gallons: 10)
  (scale, coarser) =
    each(("Whole turns", ""), ("Tenths", "Use whole turns"), ("Hundredths", "Use tenths"))
  tab.click(scale)
  time_marks(tab, 1, 1900ms)
  expect offer(tab) == coarser
  tap_after(tab, [2s])
  expect offer(tab) == "" and chosen(tab) == scale
}

test "a hunt that's finished stays so while there's an offer" {
  tab = open_cottage()
  time_marks(tab, 2, 10s)
  watch_with(tab, ["Toilet"], 10s)
  tab.click("Toilet valve")
  time_marks(tab, 2, 10s)
  wait(61s)
  expect offer(tab) == "Use tenths" and next_step(tab) == "Leak found: Toilet"
  expect heading(tab) == ["Leak found: Toilet"]
}
