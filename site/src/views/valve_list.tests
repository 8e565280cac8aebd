import test_tabs { BrowserTab, css, open_tab, wait }
import ../driver { cells, edit_valve, open_cottage, tap_after, tick }

with test_tabs

const only_open = "This valve is closed. Only an open one can be ticked."

fn seized_on_map(tab: BrowserTab) -> List<Text> { tab.texts(css(".words:has(.seized) strong")) }

test "a tick doesn't stop the clock, locks the handle, and lasts through a rename and a reload" {
  set_time_limit(120s)
  tab = open_cottage()
  tap_after(tab, [0s, 10s])
  wait(2s)
  tick(tab, ["Yard"])
  wait(3s)
  expect tab.is_disabled("Yard valve") and not tab.is_disabled("House valve")
  tap_after(tab, [5s])
  expect cells(tab, 2) == ["All open"]
    and cells(tab, 3) == ["2 turns in 20.0 s"]
    and cells(tab, 4) == ["864 gal a day"]

  edit_valve(tab, "Yard")
  expect tab.is_checked("Won't close")
  tab.type("Valve name", "Garden")
  tab.click("Save")
  tab.reload()
  tab.resize(390, 800)
  expect seized_on_map(tab) == ["Garden"] and tab.is_visible("won't close")

  tick(tab, ["Garden"])
  tab.click("Garden valve")
  expect seized_on_map(tab).is_empty() and not tab.is_checked("Garden valve")
}

test "a closed valve can't be ticked, but an open one behind it can" {
  set_time_limit(120s)
  tab = open_cottage()
  tab.click("House valve")
  edit_valve(tab, "House")
  expect tab.is_disabled("Won't close") and tab.is_visible(only_open)
  tab.click("Cancel")

  edit_valve(tab, "Toilet")
  expect not tab.is_visible(only_open)
  tab.click("Won't close")
  tab.click("Save")
  tab.click("Hunt")
  expect seized_on_map(tab) == ["Toilet"]
}

test "a tick isn't kept if the form is canceled or refused" {
  set_time_limit(120s)
  tab = open_cottage()
  edit_valve(tab, "Yard")
  tab.click("Won't close")
  tab.type("Valve name", "House")
  tab.click("Save")
  tab.click("Cancel")
  tab.click("Hunt")
  expect seized_on_map(tab).is_empty()
}

test "a rename keeps a tick that another tab made while the form was open" {
  set_time_limit(120s)
  (tab, other) = (open_cottage(), open_tab("/"))
  other.click("Job 1")
  edit_valve(tab, "Yard")
  tick(other, ["Yard"])
  tab.type("Valve name", "Garden")
  tab.click("Save")
  expect seized_on_map(other) == ["Garden"]
}

// Returns a copy of the tab's job in another browser, whose saves the tab won't hear of.
fn open_copy(tab: BrowserTab) -> BrowserTab {
  other = open_tab("/", browser: "elsewhere")
  other.store(:unsent, "jobs", tab.stored(:unsent, "jobs"))
  other.click("Job 1")
  other
}

test "a tab that hasn't yet heard of a tick can't close that valve, even by Undo" {
  set_time_limit(120s)
  tab = open_cottage()
  for _ in 0..2 { tab.click("Yard valve") }
  other = open_copy(tab)
  tick(other, ["Yard"])
  tab.store(:unsent, "jobs", other.stored(:unsent, "jobs"), is_heard: false)
  tab.click(each("Yard valve", "Undo"))
  tab.reload()
  expect seized_on_map(tab) == ["Yard"] and tab.is_checked("Yard valve")
}

test "a tab that hasn't yet heard that a valve is closed can't tick it" {
  set_time_limit(120s)
  tab = open_cottage()
  other = open_copy(tab)
  other.click("Yard valve")
  edit_valve(tab, "Yard")
  tab.click("Won't close")
  tab.store(:unsent, "jobs", other.stored(:unsent, "jobs"), is_heard: false)
  tab.click("Save")
  expect tab.texts(css("form [role=alert]")) == [only_open]
  tab.reload()
  expect seized_on_map(tab).is_empty() and not tab.is_checked("Yard valve")
}
