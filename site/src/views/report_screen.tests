import test_tabs { BrowserTab, css }
import ../driver {
  cells, copied_lines, next_step, not_confirmed, open_cottage, open_new_job, tick, time_with,
  trace_to_toilet, verdicts, watch_with,
}

with test_tabs

// The report as a whole.

test "the report names the leak, and what it wastes and costs" {
  tab = open_cottage()
  time_with(tab, [], 10s)
  watch_with(tab, ["Toilet"], 10s)
  tab.click("Report")
  expect tab.texts(css(".waste dd")) == ["about 864 gal a day", "about 25,920 gal"]
  tab.type("Customer's name", "Ana Reyes")
  tab.type("Notes for the customer", "Replace the flapper.")

  // The meter's size is put right afterward, and every figure follows.
  tab.click("Pipework")
  tab.type("One turn of the dial", "0.05")
  tab.type("Unit", "liters")
  tab.type("Price of 1,000 L", "5")
  tab.click("Report")
  expect tab.texts(css(".sheet h2")) == ["Leak found: Toilet"]
  expect tab.texts(css(".particulars dd")) == ["Ana Reyes", "January 1, 1970", "0.05 liters"]
  expect tab.texts(css(".waste dd")) == ["about 432 L a day", "about 12,960 L", "about $65"]
  expect tab.texts(css(".shares .amount")) == ["408 to 448 L a day"]

  tab.click("Copy as text")
  expect tab.copied() == """
    LEAK REPORT
    Customer: Ana Reyes
    Date: January 1, 1970
    One turn of the dial: 0.05 liters

    Leak found: Toilet
    Not confirmed: the hunt isn't finished, so these findings may change.

    Estimated waste: about 432 L a day
    In 30 days: about 12,960 L
    Cost for 30 days: about $65

    Leaking: Toilet, 408 to 448 L a day

    Cleared: Service line, House and Yard. A loss of up to 8.7 L a day in a cleared branch could have gone unseen.
    Valves left closed: Toilet
    Plumber's notes: Replace the flapper.

    1. All open: 2 turns in 20.0 s, 432 L a day (Counted)
    2. Toilet closed: Still for 10.0 s, under 8.7 L a day (Counted)

    With every faucet off, the meter was timed while valves were closed in turn. A branch is the pipe and fixtures from the valve that it's named for, as far as the next valves. The service line starts at the meter. The amounts assume that the leak runs steadily all day.
    """
}

test "the report has the plumber's firm, and gives cubic feet as gallons at his price" {
  tab = open_cottage(gallons: 0.01)
  tab.click("Pipework")
  tab.type("Unit", "cubic feet")
  tab.type("Price of 1,000 gal", "4.50")
  tab.type("Currency sign", "€")
  tab.click("Report")
  tab.type("Your name or firm", "Alder Plumbing")
  tab.click("Hunt")
  time_with(tab, [], 20s)

  lines = copied_lines(tab)
  for line in [
    "Plumber: Alder Plumbing",
    "One turn of the dial: 0.01 cubic feet",
    "Estimated waste: about 323 gal a day",
    "In 30 days: about 9,695 gal",
    "Cost for 30 days: about €44",
  ] {
    expect lines.has(line)
  }
}

test "the copied report of an unfinished hunt has the warning under its conclusion" {
  tab = trace_to_toilet()
  tab.click("Report")
  tab.click("Copy as text")
  expect tab.copied()?.contains("\nLeak found: Toilet\n{not_confirmed}\n") == true
}

test "a report on contradicting readings clears nothing, and quotes no waste" {
  tab = open_cottage()
  time_with(tab, [], 10s)
  watch_with(tab, ["House"], 10s)
  watch_with(tab, ["House", "Yard"], 10s)
  tab.click("Report")
  expect tab.texts(css(".sheet h2")) == ["No leak has been confirmed or ruled out"]
  expect tab.count(css(".waste")) == 0
  expect tab.texts(css(".shares strong")) == ["Service line, House, Toilet and Yard"]
  expect tab.texts(css(".remarks dd"))
    == ["Readings 1, 2 and 3 are in doubt, and no branch was cleared on their evidence.", "Yard"]
}

test "a report with no bars doesn't explain them" {
  tab = open_cottage()
  watch_with(tab, [], 60s)
  tab.click("Report")
  expect tab.texts(css(".sheet h2")) == ["No leak showed at the meter"]
  expect not tab.has_text(css(".sheet"), "A bar is solid")
}

test "with no valves listed, the leak is put on the whole property, until one is added" {
  tab = open_new_job()
  tab.type("One turn of the dial", "0.1")
  tab.click("Hunt")
  time_with(tab, [], 10s)
  tab.click("Start a new reading")
  time_with(tab, [], 10s)
  expect tab.texts(css(".map strong")) == ["Whole property"]
  expect tab.texts(css(".next-step.finished :is(h2, p)")) == [
    "There's a leak somewhere past the meter",
    "To find out where, list the valves on the Pipework tab.",
  ]

  lines = copied_lines(tab)
  expect lines.has("There's a leak somewhere past the meter")
  expect lines.has("Leaking: Whole property, 834 to 896 gal a day")
  expect tab.texts(css(".sheet h2, .shares strong"))
    == ["There's a leak somewhere past the meter", "Whole property"]
  expect not (tab.screen() + lines.join("\n")).lower_ascii().contains("service line")

  tab.click("Pipework")
  tab.type("Valve name", "House")
  tab.click("Add valve")
  tab.click("Hunt")
  expect tab.texts(css(".map strong")) == ["Service line", "House"]
  expect cells(tab, 5) == ["Counted", "Counted"] and verdicts(tab) == "Suspect Suspect"
  expect next_step(tab) == "Close House"
}

// Its amounts.

test "the waste is only a floor if a valve was closed for every reading" {
  tab = open_cottage()
  time_with(tab, ["Yard"], 10s)
  tab.click("Report")
  expect tab.texts(css(".sheet h2")) == ["There's a leak, and 4 branches are suspect"]
  expect tab.texts(css(".waste dd")) == ["at least 834 gal a day", "at least 25,043 gal"]
  expect tab.texts(css(".shares .amount")) == ["834 to 896 gal a day", "not measured"]
}

test "the waste is never put below what part of the pipework was seen to lose" {
  tab = open_cottage()
  time_with(tab, [], 10s)

  // That's at least 878 gallons a day, which is within the margin of the first reading's 864.
  time_with(tab, ["Yard"], 9500ms)
  tab.click("Report")
  expect tab.texts(css(".waste dd"))[0] == "about 878 gal a day"
}

test "a floor on the waste is rounded down, in water and in money" {
  tab = open_cottage()
  time_with(tab, ["Yard"], 10s)
  tab.click("Pipework")
  tab.type("Price of 1,000 gal", "15")
  tab.click("Report")

  // Those are 834.8 and 25,043.5 gallons, and $375.65.
  expect tab.texts(css(".waste dd"))
    == ["at least 834 gal a day", "at least 25,043 gal", "at least $375"]
}

test "a ceiling is rounded up, on the map and in the report" {
  tab = open_cottage()
  time_with(tab, [], 10s)
  watch_with(tab, ["Toilet"], 10s)

  // A still dial may hide 17.3 gallons a day, so the toilet loses 817.5 to 895.3.
  expect tab.texts(css(".loss"))[1..3] == ["up to 18 gal a day", "817 to 896 gal a day"]
  tab.click("Report")
  expect tab.texts(css(".shares .amount")) == ["817 to 896 gal a day"]
  expect tab.has_text(css(".remarks"), "A loss of up to 18 gal a day")
  expect tab.texts(css(".flow-bar")) == ["864 gal a day", "under 18 gal a day"]
}

test "the report owns up to the most that a cleared branch could hide" {
  tab = open_cottage()
  time_with(tab, [], 10s)
  time_with(tab, ["Yard"], 10s)
  watch_with(tab, ["House"], 10s)
  tab.click("Report")
  expect tab.has_text(css(".remarks"), "Service line and Yard. A loss of up to 61 gal a day")
}

// Its readings.

test "a long log is reported in full" {
  tab = open_cottage()
  for _ in 0..30 {
    tab.click("Tap a turn")
    tab.click("Yard valve")
  }

  tab.click("Report")
  expect tab.count(css(".sheet .status")) == 30
}

test "the report says that a reading was overruled by striking out its turns" {
  tab = open_cottage()
  time_with(tab, [], 20s)
  time_with(tab, ["Yard"], 10s)
  for turn in [1, 2] { tab.click("Strike out turn {turn}, 10.0 s") }
  tab.click("Report")
  expect tab.texts(css(".sheet tbody tr > :nth-child(3)"))
    == ["2 turns in 40.0 s", "2 turns struck out"]
  tab.click("Copy as text")
  expect tab.copied()?.contains("2. Yard closed: 2 turns struck out, no rate") == true
}

// The warning that a valve may not have sealed.

const unsealed = "Toilet won't close, but was closed for reading 3. If it didn't seal, these findings may be wrong."

// Only Toilet leaks, and its handle turns without sealing.
fn blame_house() -> BrowserTab {
  tab = open_cottage()
  time_with(tab, [], 10s)
  watch_with(tab, ["House"], 10s)
  time_with(tab, ["House", "Toilet"], 10s)
  tab.click("Toilet valve")
  tick(tab, ["Toilet"])
  time_with(tab, [], 10s)
  tab
}

test "a finding that rests on a seized valve's having been closed comes with a warning" {
  tab = blame_house()
  expect tab.texts(css(".next-step.finished h2")) == ["Leak found: House"]
  expect tab.texts(css(".next-step .unsealed"))
    == ["{unsealed} You can discard that reading below."]

  lines = copied_lines(tab)
  at = lines.find("Leak found: House") else panic("it has no such conclusion")
  expect lines[at + 1] == unsealed
  for is_printing in [false, true] {
    tab.set_printing(is_printing)
    expect tab.texts(css(".sheet h2, .sheet h2 + p")) == ["Leak found: House", unsealed]
  }
}

test "the warning goes with the tick, or with the reading" {
  tab = blame_house()
  expect tab.has_text(css("main"), unsealed)
  is_discarded = each(true, false)
  if is_discarded { tab.click("Discard reading 3") } else { tick(tab, ["Toilet"]) }
  expect not tab.has_text(css("main"), "didn't seal")

  lines = copied_lines(tab)
  expect not lines.any(line => line.contains("didn't seal"))
  expect not tab.has_text(css(".sheet"), "didn't seal")
  expect lines.has(
    if is_discarded {
      "Suspect: House and Toilet, 817 to 896 gal a day"
    } else {
      "Leak found: House"
    }
  )
}

test "there's no warning about a valve that stopped the dial before it seized" {
  tab = open_cottage()
  time_with(tab, [], 10s)
  watch_with(tab, ["Toilet"], 10s)
  time_with(tab, ["Toilet"], 10s)
  tick(tab, ["Toilet"])
  expect not tab.has_text(css("main"), "didn't seal")
  expect not copied_lines(tab).any(line => line.contains("didn't seal"))
}

test "each seized valve gets one warning, with all its readings" {
  tab = open_cottage()
  for name in ["Toilet", "Yard", "Yard"] { time_with(tab, [name], 10s) }
  tab.click("Toilet valve")
  tick(tab, ["Toilet", "Yard"])
  doubt = "If it didn't seal, these findings may be wrong. You can discard"
  expect tab.texts(css(".unsealed")) == [
    "Toilet won't close, but was closed for readings 1, 2 and 3. {doubt} those readings below.",
    "Yard won't close, but was closed for reading 2. {doubt} that reading below.",
  ]
}
