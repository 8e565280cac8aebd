import test_tabs { css }
import ../driver { cells, open_cottage, tap_after, time_with, verdicts, watch_with }

with test_tabs

test "the table has each reading, and the chart shares out the loss" {
  tab = open_cottage()
  expect tab.is_visible("No readings yet. The first tap of the dial starts one.")
  time_with(tab, [], 10s)
  time_with(tab, ["Yard"], 40s)
  watch_with(tab, ["Toilet", "House"], 40s)
  tap_after(tab, [1s])

  expect cells(tab, 2)
    == ["All open", "Yard closed", "House and Yard closed", "House and Yard closed"]
  expect cells(tab, 3)
    == ["2 turns in 20.0 s", "2 turns in 80.0 s", "Still for 40.0 s", "No whole turn"]
  expect cells(tab, 4) == ["864 gal a day", "216 gal a day", "under 4.4 gal a day", "no rate"]
  expect cells(tab, 5) == ["Counted", "Counted", "Counted", "Timing"]
  expect tab.attribute(css(".flow-bar", text: "216 gal a day"), "style")?.contains("25%") == true

  // The whole bar is 895 gallons a day.
  expect tab.texts(css(".shares strong")) == ["Yard", "House and Toilet"]
  expect tab.texts(css(".shares .amount")) == ["613 to 685 gal a day", "206 to 222 gal a day"]
  expect tab.attribute(css(".leaking .certain"), "style")?.contains("68%") == true
  expect tab.attribute(css(".leaking .possible"), "style")?.contains("76%") == true
}

test "a discarded reading clears nothing until it's restored" {
  tab = open_cottage()
  time_with(tab, [], 10s)
  time_with(tab, ["Yard"], 10s)
  tab.click("Discard reading 2")
  expect cells(tab, 5) == ["Counted", "Discarded"]
    and verdicts(tab) == "Suspect Suspect Suspect Suspect"
  tab.click("Restore reading 2")
  expect verdicts(tab) == "Suspect Suspect Suspect Cleared"
}

test "Undo takes back a discard, and nothing before it" {
  tab = open_cottage()
  time_with(tab, [], 10s)
  tab.click("Discard reading 1")
  tab.click("Undo")
  expect cells(tab, 3) == ["2 turns in 20.0 s"] and cells(tab, 5) == ["Counted"]
}

test "a typical reading takes three lines on a phone, in the hunt and in the report" {
  tab = open_cottage(gallons: 10)
  tab.resize(390, 800)
  for label in ["Hundredths", "Toilet valve", "Yard valve"] { tab.click(label) }
  tap_after(tab, [13s; 9])
  for screen in ["Hunt", "Report"] {
    tab.click(screen)
    boxes = [1, 2, 3, 4, 5].map(it => tab.bounding_box(css("tr:has(.status) > :nth-child({it})")))
    top = boxes[0].y

    // A line is about 21 pixels, so a fourth wouldn't fit.
    expect boxes.all(box => box.height > 0.0 and box.y + box.height - top < 80.0)
    expect boxes.all(box => box.x + box.width <= 390.0)
  }
}
