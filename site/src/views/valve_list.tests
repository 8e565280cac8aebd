import test_tabs { BrowserTab, css, open_tab, role, wait }
import ../driver {
  cells, copied_lines, edit_valve, open_copy, open_cottage, open_new_job, open_typical_house,
  save_unheard, tap_after, tick, time_with, watch_with,
}

with test_tabs

fn level_of(tab: BrowserTab, name: Str) -> Text? {
  tab.attribute(role(:treeitem, name), "aria-level")
}

fn listed_valves(tab: BrowserTab) -> List<Text> { tab.texts(role(:treeitem)) }

fn seized_on_map(tab: BrowserTab) -> List<Text> { tab.texts(css(".words:has(.seized) strong")) }

// Adding and moving valves.

test "valves are listed under those that feed them, and can be moved" {
  tab = open_new_job()
  tab.type("Valve name", "House")
  tab.click("Add valve")
  tab.type("Valve name", "Toilet")
  tab.type("Fed by", "House")
  tab.click("Add valve")
  expect level_of(tab, "House") == "1" and level_of(tab, "Toilet") == "2"

  tab.hover(role(:treeitem, "Toilet"))
  tab.click("Edit Toilet")
  tab.type("Valve name", "Pool")
  tab.type("Fed by", "The meter")
  tab.click("Save")
  expect level_of(tab, "Pool") == "1"
}

test "a mistake in the list is explained, and changes nothing" {
  tab = open_typical_house()
  tab.click("Add valve")
  expect tab.is_visible("Give the valve a name.")

  tab.hover(role(:treeitem, "Bathroom"))
  tab.click("Edit Bathroom")
  tab.type("Fed by", "Toilet")
  tab.click("Save")
  expect tab.is_visible("A valve can't be fed by one that's downstream of it.")
  tab.click("Cancel")
  expect tab.count(role(:treeitem)) == 7 and level_of(tab, "Bathroom") == "2"
}

test "a half-filled form doesn't plumb a valve to one that has been removed" {
  tab = open_typical_house()
  tab.type("Fed by", "Sprinklers")
  tab.hover(role(:treeitem, "Sprinklers"))
  tab.click("Remove Sprinklers")
  tab.click("Remove")
  for name in ["Pool", "Barn"] {
    tab.type("Valve name", name)
    tab.click("Add valve")
    expect level_of(tab, name) == "1"
  }
}

test "a valve that's dragged onto another is then isolated by it" {
  tab = open_typical_house()
  tab.drag(role(:treeitem, "Sprinklers"), role(:treeitem, "Kitchen"))
  tab.click("Go to the meter")
  tab.click("Kitchen valve")
  expect tab.texts(css(".dry > .run strong")) == ["Kitchen", "Sprinklers"]
}

test "a valve that's moved up the list keeps its feeder" {
  tab = open_typical_house()
  tab.click(role(:treeitem, "Kitchen"))
  tab.press("alt+shift+up")
  tab.click("Go to the meter")
  tab.click("House main valve")
  expect tab.texts(css(".dry > .run strong"))
    == ["House main", "Kitchen", "Water heater", "Bathroom", "Toilet"]
}

test "a tab that hasn't yet heard of another's valves can't swap them for a typical house" {
  tab = open_new_job()
  other = open_copy(tab)
  other.type("Valve name", "Pool")
  other.click("Add valve")
  save_unheard(tab, other)
  tab.click("Start from a typical house")
  expect listed_valves(tab) == ["Pool"]
}

// Removing a valve.

test "a mouse or a key gets the same question, unless the valve has to stay" {
  tab = open_cottage()
  time_with(tab, ["House"], 10s)
  tab.click("Pipework")
  tab.hover(role(:treeitem, "House"))
  tab.click("Remove House")
  expect tab.is_visible("That valve was closed for a reading, so it has to stay.")
  expect not tab.is_visible("Remove House?")

  tab.hover(role(:treeitem, "Toilet"))
  if each(false, true) {
    tab.click("Remove Toilet")
  } else {
    tab.press_in("Remove Toilet", "enter")
  }

  expect tab.is_visible("Remove Toilet?")
  tab.press("escape")
  expect listed_valves(tab) == ["House", "Toilet", "Yard"]
}

test "a double click removes one valve, and not the one that takes its place" {
  tab = open_typical_house()
  tab.hover(role(:treeitem, "Water heater"))
  tab.double_click("Remove Water heater")
  tab.click("Remove")
  expect tab.texts(role(:treeitem))
    == ["House main", "Kitchen", "Bathroom", "Toilet", "Yard", "Sprinklers"]
}

test "agreeing to remove a valve spares one that another tab has put in its place" {
  (tab, other) = (open_cottage(), open_tab("/"))
  other.click("Job 1")
  for each_tab in [tab, other] {
    each_tab.click("Pipework")
    each_tab.hover(role(:treeitem, "Yard"))
    each_tab.click("Remove Yard")
  }

  other.click("Remove")
  other.type("Valve name", "Pool")
  other.click("Add valve")
  tab.click("Remove")
  expect listed_valves(tab) == ["House", "Toilet", "Pool"]
}

test "removing every valve keeps the readings, and puts the leak on the whole property" {
  tab = open_cottage()
  time_with(tab, [], 10s)
  tab.click("Stop the clock")
  time_with(tab, [], 10s)
  tab.click("Pipework")
  for name in ["Toilet", "House", "Yard"] {
    tab.hover(role(:treeitem, name))
    tab.click("Remove {name}")
    tab.click("Remove")
  }

  tab.click("Hunt")
  expect cells(tab, 5) == ["Counted", "Counted"]
  expect tab.texts(css(".map strong")) == ["Whole property"]
  expect tab.texts(css(".next-step.finished h2")) == ["There's a leak somewhere past the meter"]
}

// Touching a row.

// Touches a valve's row, so far from its right end.
fn touch_row(tab: BrowserTab, name: Str, from_right: F64) {
  row = role(:treeitem, name)
  tab.finger_down(row, tab.bounding_box(row).width - from_right, 20.0)
  tab.finger_up()
  wait(1s)
}

test "on a phone, a touch on a blank row picks it, and its valve only goes once that's agreed" {
  set_time_limit(120s)  // It takes a hunt and a reload in Chromium.
  tab = open_cottage(is_phone: true)
  tick(tab, ["Toilet"])
  time_with(tab, [], 10s)
  watch_with(tab, ["House"], 10s)
  time_with(tab, ["House"], 10s)
  tab.tap("Pipework")
  touch_row(tab, "Toilet", 30.0)
  expect tab.texts(css("[role=treeitem][aria-selected=true]")) == ["Toilet"]
  expect tab.count(role(:dialog)) == 0

  tab.tap("Remove Toilet")
  expect tab.is_visible("Remove Toilet?")
  wait(1s)
  tab.tap("Cancel")
  tab.reload()
  expect seized_on_map(tab) == ["Toilet"]
  expect copied_lines(tab).has("Suspect: House and Toilet, 817 to 896 gal a day")

  tab.tap("Pipework")
  touch_row(tab, "Toilet", 30.0)
  tab.tap("Remove Toilet")
  wait(1s)
  tab.tap("Remove")
  expect listed_valves(tab) == ["House", "Yard"]
}

type Before = nothing | row_picked | row_picked_and_left | mouse_passed_by

test "wherever a finger lands on a row with no buttons, it only picks that row" {
  set_time_limit(240s)  // Chromium draws the list afresh for each of six touches.
  tab = open_cottage(is_phone: each(true, false))
  before = Before.all[each(0..4)]
  for name in ["House", "Toilet"] {
    for from_right in [10.0, 30.0, 75.0] {
      for stage in ["Hunt", "Pipework"] { tab.click(stage) }
      wait(1s)
      match before {
        :nothing => {}
        :row_picked => touch_row(tab, "Yard", 150.0)
        :row_picked_and_left => {
          touch_row(tab, name, 150.0)
          tab.tap("Valve name")
        }
        :mouse_passed_by => {
          tab.hover(role(:treeitem, name))
          tab.hover("Valve name")
        }
      }

      if tab.is_visible("Remove {name}") {
        expect before == :row_picked_and_left
        continue
      }

      touch_row(tab, name, from_right)
      expect tab.count(css("dialog[open]")) == 0
      expect tab.texts(css("[role=treeitem][aria-selected=true]")) == [name]
      expect tab.is_visible("Remove {name}")
    }
  }
}

test "after a touch, the mouse and the keys still bring out another row's buttons" {
  tab = open_cottage()
  tab.click("Pipework")
  touch_row(tab, "Toilet", 30.0)
  if each(false, true) {
    // The mouse slides, as a real one does. After a single jump, a busy Chromium may leave its
    // `:hover` on the row that was touched.
    for x in [40.0, 60.0, 80.0] { tab.point_at(role(:treeitem, "Yard"), x, 20.0) }
  } else {
    tab.press("down")
  }

  expect tab.is_visible("Remove Yard")
}

// Ticking "Won't close".

const only_open = "This valve is closed. Only an open one can be ticked."

test "a tick doesn't stop the clock, locks the handle, and lasts through a rename and a reload" {
  tab = open_cottage()
  tap_after(tab, [0s, 10s])
  wait(2s)
  tick(tab, ["Yard"])
  wait(3s)
  expect tab.is_disabled("Yard valve") and not tab.is_disabled("House valve")
  tap_after(tab, [5s])
  expect cells(tab, 2) == ["All open"]
    and cells(tab, 3) == ["2 turns in 20.0 s"]
    and cells(tab, 4) == ["864 gal a day"]

  edit_valve(tab, "Yard")
  expect tab.is_checked("Won't close")
  tab.type("Valve name", "Garden")
  tab.click("Save")
  tab.reload()
  tab.resize(390, 800)
  expect seized_on_map(tab) == ["Garden"] and tab.is_visible("won't close")

  tick(tab, ["Garden"])
  tab.click("Garden valve")
  expect seized_on_map(tab).is_empty() and not tab.is_checked("Garden valve")
}

test "a closed valve can't be ticked, but an open one behind it can" {
  tab = open_cottage()
  tab.click("House valve")
  edit_valve(tab, "House")
  expect tab.is_disabled("Won't close") and tab.is_visible(only_open)
  tab.click("Cancel")

  edit_valve(tab, "Toilet")
  expect not tab.is_visible(only_open)
  tab.click("Won't close")
  tab.click("Save")
  tab.click("Hunt")
  expect seized_on_map(tab) == ["Toilet"]
}

test "a tick isn't kept if the form is canceled or refused" {
  tab = open_cottage()
  edit_valve(tab, "Yard")
  tab.click("Won't close")
  tab.type("Valve name", "House")
  tab.click("Save")
  tab.click("Cancel")
  tab.click("Hunt")
  expect seized_on_map(tab).is_empty()
}

test "a rename keeps a tick that another tab made while the form was open" {
  (tab, other) = (open_cottage(), open_tab("/"))
  other.click("Job 1")
  edit_valve(tab, "Yard")
  tick(other, ["Yard"])
  tab.type("Valve name", "Garden")
  tab.click("Save")
  expect seized_on_map(other) == ["Garden"]
}

test "a tab that hasn't yet heard of a tick can't close that valve, even by Undo" {
  tab = open_cottage()
  for _ in 0..2 { tab.click("Yard valve") }
  other = open_copy(tab)
  tick(other, ["Yard"])
  save_unheard(tab, other)
  tab.click(each("Yard valve", "Undo"))
  tab.reload()
  expect seized_on_map(tab) == ["Yard"] and tab.is_checked("Yard valve")
}

test "a tab that hasn't yet heard that a valve is closed can't tick it" {
  tab = open_cottage()
  other = open_copy(tab)
  other.click("Yard valve")
  edit_valve(tab, "Yard")
  tab.click("Won't close")
  save_unheard(tab, other)
  tab.click("Save")
  expect tab.texts(css("form [role=alert]")) == [only_open]
  tab.reload()
  expect seized_on_map(tab).is_empty() and not tab.is_checked("Yard valve")
}
