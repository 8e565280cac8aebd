import test_tabs { BrowserTab, css, open_blank_tab, role }
import ../driver { open_new_job, open_typical_house }

with test_tabs

fn level_of(tab: BrowserTab, name: Str) -> Text? {
  tab.attribute(role(:treeitem, name), "aria-level")
}

test "valves are listed under those that feed them, and can be moved" {
  tab = open_new_job()
  tab.type("Valve name", "House")
  tab.click("Add valve")
  tab.type("Valve name", "Toilet")
  tab.type("Fed by", "House")
  tab.click("Add valve")
  expect level_of(tab, "House") == "1" and level_of(tab, "Toilet") == "2"

  tab.hover(role(:treeitem, "Toilet"))
  tab.click("Edit Toilet")
  tab.type("Valve name", "Pool")
  tab.type("Fed by", "The meter")
  tab.click("Save")
  expect level_of(tab, "Pool") == "1"
}

test "a mistake in the list is explained, and changes nothing" {
  tab = open_typical_house()
  tab.click("Add valve")
  expect tab.is_visible("Give the valve a name.")

  tab.hover(role(:treeitem, "Bathroom"))
  tab.click("Edit Bathroom")
  tab.type("Fed by", "Toilet")
  tab.click("Save")
  expect tab.is_visible("A valve can't be fed by one that's downstream of it.")
  tab.click("Cancel")
  expect tab.count(role(:treeitem)) == 7 and level_of(tab, "Bathroom") == "2"
}

test "a half-filled form doesn't plumb a valve to one that has been removed" {
  tab = open_typical_house()
  tab.type("Fed by", "Sprinklers")
  tab.hover(role(:treeitem, "Sprinklers"))
  tab.click("Remove Sprinklers")
  tab.click("Remove")
  for name in ["Pool", "Barn"] {
    tab.type("Valve name", name)
    tab.click("Add valve")
    expect level_of(tab, name) == "1"
  }
}

test "a valve that's dragged onto another is then isolated by it" {
  tab = open_typical_house()
  tab.drag(role(:treeitem, "Sprinklers"), role(:treeitem, "Kitchen"))
  tab.click("Go to the meter")
  tab.click("Kitchen valve")
  expect tab.texts(css(".dry > .run strong")) == ["Kitchen", "Sprinklers"]
}

test "a valve that's moved up the list keeps its feeder" {
  tab = open_typical_house()
  tab.click(role(:treeitem, "Kitchen"))
  tab.press("alt+shift+up")
  tab.click("Go to the meter")
  tab.click("House main valve")
  expect tab.texts(css(".dry > .run strong"))
    == ["House main", "Kitchen", "Water heater", "Bathroom", "Toilet"]
}

test "a dial can't be given a size of nothing" {
  tab = open_new_job()
  tab.type("One turn of the dial", "0")
  tab.focus("Address")
  tab.reload()
  expect tab.value("One turn of the dial") == "1.00"
}

test "a double click removes one valve, and not the one that takes its place" {
  tab = open_typical_house()
  tab.hover(role(:treeitem, "Water heater"))
  tab.double_click("Remove Water heater")
  tab.click("Remove")
  expect tab.texts(role(:treeitem))
    == ["House main", "Kitchen", "Bathroom", "Toilet", "Yard", "Sprinklers"]
}

const price_rule = "The price has to be 0 or more, with at most two decimals"

test "a dial size that's refused is told what's allowed" {
  tab = open_new_job()
  tab.type("One turn of the dial", each("0.001", "0.125", "0.010", "0", "-1", "ten"))
  tab.focus("Address")
  expect tab.has_text(css("body"), "0.01 or more, with at most two decimals")
  expect tab.value("One turn of the dial") == "1.00"
  expect not tab.has_text(css("body"), "This isn't valid.")

  // It goes once the size is put right, and another field's mistake doesn't bring it back.
  tab.type("One turn of the dial", "10")
  tab.focus("Address")
  expect not tab.has_text(css("body"), "0.01 or more")
  tab.type("Price of 1,000 gal", "dear")
  tab.focus("Address")
  expect tab.has_text(css("body"), price_rule)
  expect not tab.has_text(css("body"), "0.01 or more")
}

test "a dial size may be as small as 0.01, and have the reader's decimal mark" {
  tab = open_blank_tab()
  (language, typed) = each(("en", "0.01"), ("en", " .01 "), ("fr", "0,01"))
  tab.set_language(language)
  tab.visit("/")
  tab.click("Start a job")
  tab.type("One turn of the dial", typed)
  tab.click("Report")
  expect tab.is_visible("0.01 gallons")
}

test "a price that's refused is told what's allowed, and the old one is kept" {
  set_time_limit(120s)
  tab = open_new_job()
  tab.type("Price of 1,000 gal", "12")
  tab.focus("Address")
  for typed in ["dear", "-1", "0.125", "$5"] {
    tab.type("Price of 1,000 gal", typed)
    tab.focus("Address")
    expect tab.has_text(css("body"), price_rule)
      and not tab.has_text(css("body"), "This isn't valid.")
    expect tab.value("Price of 1,000 gal") == "12.00"
  }

  tab.type("Price of 1,000 gal", each("0", "0.12", ""))
  tab.focus("Address")
  expect not tab.has_text(css("body"), price_rule)
}
