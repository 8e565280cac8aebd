// One call to one property, and the changes that can be made to its list of valves.
import json { Json }
import unicode
import extra/viewers/nesting
import ./logbook { Logbook }
import ./meter { Meter }
import ./pipework { Pipework, Valve }
import ./practice { Leak }

// What the plumber writes on the report.
pub data Details { customer: Text = "", address: Text = "", plumber: Text = "", notes: Text = "" }

pub data Job {
  key id: Int,
  started: Moment,
  details: Details = Details {},
  meter: Meter = Meter {},
  valves: List<Valve> = [],
  log: Logbook = Logbook(),
  hidden_leaks: List<Leak> = [],
}

pub Job is Json

pub table Refusal | message: Str {
  blank_name      | "Give the valve a name."
  name_taken      | "That name is taken. The report has to tell the branches apart."
  feeds_itself    | "A valve can't be fed by one that's downstream of it."
  in_readings     | "That valve was closed for a reading, so it has to stay."
}

pub fn Job.is_practice(self) -> Bool { not @hidden_leaks.is_empty() }

pub fn Job.set_up_practice(edit self, seed: Int) {
  @details.address = "Practice house {@id}"
  @meter = Meter { per_turn: 0.01, price: 12 }
  @valves = typical_house
  @hidden_leaks = practice.hide_leaks(seed, Pipework(@valves).branches.size)
}

pub fn Job.title(self) -> Text {
  if not @details.address.is_blank() { return @details.address }
  if @details.customer.is_blank() { "Job {@id}" } else { @details.customer }
}

// Earlier readings take a new valve to have been open.
pub fn Job.add_valve(edit self, name: Str, fed_by: Int?) {
  id = (@valves.map(valve => valve.id).max() else 0) + 1
  @valves.push(Valve { id, name: @checked_name(name, id), fed_by })
}

pub fn Job.edit_valve(edit self, id: Int, name: Str, fed_by: Int?) {
  checked = @checked_name(name, id)
  if @valves.any(valve => valve.id == id and valve.fed_by != fed_by) {
    @move_valve(nesting.Move { id: "{id}", parent: fed_by.map(it => "{it}"), before: none })
  }

  for edit valve in @valves {
    if valve.id == id { valve.name = copy checked }
  }
}

pub fn Job.move_valve(edit self, move: nesting.Move) {
  was_moved = move.apply(
    edit @valves,
    valve => "{valve.id}",
    valve => valve.fed_by.map(it => "{it}"),
    (valve, feeder) => Valve { ..valve, fed_by: feeder?.to_int() },
  )

  if not was_moved { fail Refusal.feeds_itself }
}

// Whatever the valve fed is joined to its own feeder.
pub fn Job.remove_valve(edit self, id: Int) {
  // A reading never loses a valve that was closed for it, which would make dry pipe look wet.
  claim if any run in old @log.runs() { run.closed.has(id) } { @valves == old @valves }

  if @log.runs().any(run => run.closed.has(id)) { fail Refusal.in_readings }
  position = @valves.find_where(valve => valve.id == id) else return
  removed = @valves.remove(position)
  if @log.current.closed.has(id) { @log.toggle_valve(id) }
  for edit valve in @valves {
    if valve.fed_by == id { valve.fed_by = removed.fed_by }
  }
}

fn Job.checked_name(self, typed: Str, id: Int) -> Text {
  name = unicode.trim(typed)
  if name.is_empty() { fail Refusal.blank_name }

  others = Pipework(@valves).branches.filter(branch => branch.valve != id)
  if others.any(other => unicode.name_key(other.name) == unicode.name_key(name)) {
    fail Refusal.name_taken
  }

  name
}

pub const typical_house: List<Valve> = [
  Valve { id: 1, name: "House main" },
  Valve { id: 2, name: "Water heater", fed_by: 1 },
  Valve { id: 3, name: "Kitchen", fed_by: 1 },
  Valve { id: 4, name: "Bathroom", fed_by: 1 },
  Valve { id: 5, name: "Toilet", fed_by: 4 },
  Valve { id: 6, name: "Yard" },
  Valve { id: 7, name: "Sprinklers", fed_by: 6 },
]
