import test_tabs { BrowserTab, css, open_tab, role, wait }
import ./driver {
  copied_lines, next_step, open_copy, open_cottage, open_new_job, save_unheard, tap_after,
  time_with, watch_with,
}

with test_tabs

test "the README's worked hunt runs as it's shown" {
  tab = open_new_job()
  for (name, feeder) in [("House", "The meter"), ("Toilet", "House"), ("Yard", "The meter")] {
    tab.type("Valve name", name)
    tab.type("Fed by", feeder)
    tab.click("Add valve")
  }

  tab.type("One turn of the dial", "0.1")
  tab.click("Go to the meter")
  expect next_step(tab) == "Time the dial with every valve open"
  time_with(tab, [], 8s)

  expect next_step(tab) == "Close House"
  tab.click("I've closed House")
  time_with(tab, [], 40s)

  expect next_step(tab) == "Open House, and close Toilet"
  for move in ["opened House", "closed Toilet"] { tab.click("I've {move}") }
  time_with(tab, [], 40s)

  expect next_step(tab) == "Close Yard"
  tab.click("I've closed Yard")
  expect tab.is_visible("The watch will take 40 s.")
  watch_with(tab, [], 40s)

  expect next_step(tab) == "Open Toilet and Yard, and time the dial again"
  for move in ["opened Toilet", "opened Yard"] { tab.click("I've {move}") }
  time_with(tab, [], 8s)

  expect tab.texts(css(".next-step.finished h2")) == ["Leaks found: Toilet and Yard"]
  tab.click("See the report")
  expect copied_lines(tab).join("\n").contains("""
    Leaks found: Toilet and Yard

    Estimated waste: about 1,080 gal a day
    In 30 days: about 32,400 gal

    Leaking: Toilet, 818 to 913 gal a day
    Leaking: Yard, 206 to 222 gal a day

    Cleared: Service line and House. A loss of up to 4.4 gal a day in a cleared branch could have gone unseen.

    1. All open: 2 turns in 16.0 s, 1,080 gal a day (Counted)
    2. House closed: 2 turns in 80.0 s, 216 gal a day (Counted)
    3. Toilet closed: 2 turns in 80.0 s, 216 gal a day (Counted)
    4. Toilet and Yard closed: Still for 40.0 s, under 4.4 gal a day (Counted)
    5. All open: 2 turns in 16.0 s, 1,080 gal a day (Counted)
    """)
}

// Saved jobs.

test "a job is kept across a reload, and listed until it's deleted" {
  tab = open_new_job()
  tab.type("Address", "12 Alder Lane")
  tab.reload()
  expect tab.texts(css("h1")) == ["12 Alder Lane"]

  tab.click("Jobs")
  tab.click("Start a job")
  expect tab.value("Address") == ""
  tab.click("Jobs")
  expect tab.texts(css(".list .link")) == ["Job 2", "12 Alder Lane"]

  tab.click("Delete Job 2")
  tab.click("Cancel")
  tab.click("Delete 12 Alder Lane")
  tab.click("Delete")
  expect tab.texts(css(".list .link")) == ["Job 2"]
}

test "a job's title is its address, or the customer's name if that's blank" {
  tab = open_cottage()
  tab.click("Report")
  tab.type("Customer's name", "Corner Bakery")
  expect tab.texts(css("h1")) == ["Corner Bakery"]
  tab.click("Pipework")
  tab.type("Address", "12 Alder Lane")
  expect tab.texts(css("h1")) == ["12 Alder Lane"]
  expect copied_lines(tab).has("Address: 12 Alder Lane")

  tab.click("Pipework")
  tab.type("Address", "  ")
  expect tab.texts(css("h1")) == ["Corner Bakery"]
  expect not copied_lines(tab).any(line => line.starts_with("Address"))
  tab.click("Jobs")
  expect tab.texts(css(".list .link")) == ["Corner Bakery"]
}

test "jobs that can't be read are owned up to, and their text is kept" {
  tab = open_cottage()
  damaged = (tab.stored(:unsent, "jobs") else panic("not saved")).replace("gallons", "pints")
  tab.store(:unsent, "jobs", damaged)
  tab.reload()
  expect tab.has_text(css("main"), "The jobs that are saved in this browser can't be read")

  tab.click("Start a job")
  tab.click("Jobs")
  expect tab.stored(:unsent, "jobs.unread") == damaged
  expect not tab.has_text(css("main"), "can't be read")
}

test "a tab that hasn't yet heard of another's readings doesn't save over them" {
  tab = open_cottage()
  tab.click("Yard valve")
  other = open_copy(tab)
  time_with(other, [], 10s)
  other.click("Stop the clock")
  save_unheard(tab, other)

  control = each("Tap a turn", "House valve", "Undo", "Report")
  tab.click(control)
  if control == "Report" { tab.type("Customer's name", "Ana Reyes") }
  while tab.is_visible("Undo") and tab.is_enabled("Undo") { tab.click("Undo") }
  tab.reload()
  expect tab.is_visible("2 turns in 20.0 s")
}

// Every screen, on a phone.

test "every screen fits a phone, and the next step is in sight with the dial" {
  tab = open_cottage()
  tab.resize(360, 740)
  time_with(tab, [], 10s)
  time_with(tab, ["Yard"], 20s)
  expect tab.bounding_box(css(".next-step h2")).y < 640.0
  for screen in ["Hunt", "Pipework", "Report", "Jobs"] {
    tab.click(screen)
    expect not tab.overflows_horizontally(css("html"))
  }
}

// It's measured from the top of the page, since a click may have scrolled it.
fn expect_first_screenful(tab: BrowserTab) {
  top = tab.bounding_box(css(".bar")).y
  for part in [css("#dial"), css(".scales"), css(".next-step h2")] {
    box = tab.bounding_box(part)
    expect box.y + box.height - top <= 800.0 and box.x >= 0.0 and box.x + box.width <= 390.0
  }
}

test "a phone shows the dial, the scale and the next step, even with many marks and a watch" {
  set_time_limit(120s)  // Chromium lays out the page after each of 32 taps.
  tab = open_cottage(gallons: 10)
  tab.resize(390, 800)
  tab.set_frame_rate(1)
  if each(false, true) {
    for label in ["Jobs", "Practice on a pretend house"] { tab.click(label) }
  }

  expect_first_screenful(tab)
  tab.click("Tenths")
  tap_after(tab, [1s; 32])
  expect_first_screenful(tab)
  tab.click("The needle has stopped")
  expect tab.is_visible("Use whole turns")
  expect_first_screenful(tab)

  tab.click("Strike out tenth 1, 1.0 s")
  expect tab.is_visible("30 tenths of a turn in 30.0 s, 1 tenth struck out")
}

// Stray presses.

test "random steps in the middle of a hunt break nothing" {
  set_time_limit(120s)  // Each of the 60 steps is taken in Chromium.
  tab = open_cottage()
  time_with(tab, [], 20s)
  time_with(tab, ["Yard"], 10s)
  tab.run_random_steps(60)
}

// Something else takes each of these buttons' places once it's pressed.
const vanishing_buttons: List<Text> = [
  "Start a job",
  "Start from a typical house",
  "Remove Kitchen",
  "Remove",
  "Go to the meter",
  "I've closed House main",
  "The needle has stopped",
  "It moved",
  "The needle has stopped",
  "It never moved",
  "I've opened House main",
  "Jobs",
]

test "all through a hunt, a double click does just what a click does" {
  set_time_limit(120s)  // It takes a hunt through two tabs of Chromium.
  width = each(360, 1280)
  (once, twice) = (open_tab("/"), open_tab("/", browser: "other"))
  for tab in [once, twice] { tab.resize(width, 740) }
  for label in vanishing_buttons {
    if label == "It never moved" { wait(10s) }
    for tab in [once, twice] {
      if label == "Remove Kitchen" { tab.hover(role(:treeitem, "Kitchen")) }
      if label == "I've closed House main" { time_with(tab, [], 10s) }
    }

    once.click(label)
    twice.double_click(label)
    content = css("h1, h2, [role=treeitem], .run, .watch, td")
    expect twice.texts(content) == once.texts(content)
  }
}
