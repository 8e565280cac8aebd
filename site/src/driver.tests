// The steps that a plumber takes on the page, for page tests to share.
//
// Each run of a test gets 30 seconds. One that takes over about a tenth of that sets a longer
// limit, to allow for a slower machine, and says why.
import json
import test_tabs { BrowserTab, css, open_blank_tab, open_tab, role, wait }
import ./rules/helpers { cottage }
import ./rules/job { Job }
import ./rules/meter { Meter, Volume }

// Opens a job whose meter feeds House and Yard, and whose House feeds Toilet. A turn is a tenth of
// a gallon by default, so ten seconds a turn is 864 gallons a day.
pub fn open_cottage(gallons: Volume = 0.1, is_phone: Bool = false) -> BrowserTab {
  var job = Job(1, Moment.epoch())
  job.meter = Meter { per_turn: gallons }
  for valve in cottage { job.add_valve(valve.name, valve.fed_by) }
  tab = open_blank_tab()
  if is_phone {
    tab.add_touch_screen()
    tab.resize(390, 800)
  }

  tab.visit("/")
  tab.store(:unsent, "jobs", "\{\"next_id\":2,\"jobs\":[{json.encode(job)}]}")
  tab.click("Job 1")
  tab
}

// Starts a job with no valves, on its Pipework tab.
pub fn open_new_job() -> BrowserTab {
  tab = open_tab("/")
  tab.click("Start a job")
  tab
}

pub fn open_typical_house() -> BrowserTab {
  tab = open_new_job()
  tab.click("Start from a typical house")
  tab
}

// Opens a copy of the tab's job in another browser, whose saves the tab won't hear of.
pub fn open_copy(tab: BrowserTab) -> BrowserTab {
  other = open_tab("/", browser: "elsewhere")
  other.store(:unsent, "jobs", tab.stored(:unsent, "jobs"))
  other.click("Job 1")
  other
}

// Saves the copy's jobs over the tab's, as another tab would just before this one heard of it.
pub fn save_unheard(tab: BrowserTab, other: BrowserTab) {
  tab.store(:unsent, "jobs", other.stored(:unsent, "jobs"), is_heard: false)
}

pub fn edit_valve(tab: BrowserTab, name: Str) {
  tab.click("Pipework")
  tab.hover(role(:treeitem, name))
  tab.click("Edit {name}")
}

// Ticks "Won't close" for these valves, or unticks it, and goes back to the hunt.
pub fn tick(tab: BrowserTab, names: [Str]) {
  for name in names {
    edit_valve(tab, name)
    tab.click("Won't close")
    tab.click("Save")
  }

  tab.click("Hunt")
}

pub fn tap_after(tab: BrowserTab, delays: [Duration]) {
  for delay in delays {
    wait(delay)
    tab.click(css("#dial"))
  }
}

// Turns these valves, and then times two marks of the dial.
pub fn time_with(tab: BrowserTab, valves: [Str], mark: Duration) {
  for name in valves { tab.click("{name} valve") }
  tap_after(tab, [1s, mark, mark])
}

// Returns the verdicts on the service line, House, Toilet and Yard.
pub fn verdicts(tab: BrowserTab) -> Text { tab.texts(css(".map .badge")).join(" ") }

// Turns these valves, and then watches the dial stand still.
pub fn watch_with(tab: BrowserTab, valves: [Str], time: Duration) {
  for name in valves { tab.click("{name} valve") }
  tab.click("The needle has stopped")
  wait(time)
  tab.click("It never moved")
}

// Turns these valves, and then sees the needle move during a watch.
pub fn see_it_move(tab: BrowserTab, valves: [Str]) {
  for name in valves { tab.click("{name} valve") }
  tab.click("The needle has stopped")
  wait(2s)
  tab.click("It moved")
}

// Returns a column of the table of readings.
pub fn cells(tab: BrowserTab, number: Int) -> List<Text> {
  tab.texts(css("tbody tr:has(.status) > :nth-child({number})"))
}

// Returns how many turns the drawn needle has made.
pub fn needle(tab: BrowserTab) -> F64 {
  style = tab.attribute(css(".needle"), "style") else panic("there's no needle")
  style.replace("rotate:", "").replace("turn", "").replace(";", "").trim().to_float()
    else panic("it has no angle")
}

pub fn next_step(tab: BrowserTab) -> Text { tab.texts(css(".next-step h2")).join("") }

// Returns the report's conclusion, and any warning that's right under it.
pub fn heading(tab: BrowserTab) -> List<Text> {
  tab.click("Report")
  lines = tab.texts(css(".sheet h2, .sheet h2 + p"))
  tab.click("Hunt")
  lines
}

pub fn copied_lines(tab: BrowserTab) -> List<Text> {
  tab.click("Report")
  tab.click("Copy as text")
  (tab.copied() else panic("nothing was copied")).lines().map(line => "{line}")
}

pub const not_confirmed = "Not confirmed: the hunt isn't finished, so these findings may change."

// Takes the three readings that point to the toilet, and leaves its valve closed.
pub fn trace_to_toilet() -> BrowserTab {
  tab = open_cottage()
  time_with(tab, [], 10s)
  watch_with(tab, ["House"], 10s)
  watch_with(tab, ["House", "Toilet"], 10s)
  tab
}
