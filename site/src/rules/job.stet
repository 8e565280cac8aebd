// One call to one property, and the changes that can be made to its list of valves.
import json { Json }
import unicode
import ./logbook { Logbook }
import ./meter { Meter }
import ./pipework { Group, Pipework, Valve, is_listed, is_tree, valve_at }
import ./practice { Leak }

part proofs/job

// What the plumber writes on the report.
pub data Details { customer: Text = "", address: Text = "", plumber: Text = "", notes: Text = "" }

pub type Job {
  pub key id: Int,
  pub started: Moment,
  pub details: Details = Details {},
  pub meter: Meter = Meter {},
  pub readonly valves: List<Valve> = [],
  pub readonly log: Logbook = Logbook(),
  pub hidden_leaks: List<Leak> = [],
}
  // No change gives the list a loop, a missing feeder or a repeated id.
  claim every method {
    if is_tree(old @valves) { is_tree(@valves) }
  }
  // Nor does any leave a seized valve closed.
  claim every method {
    if seized_are_open(old @valves, old @log) { seized_are_open(@valves, @log) }
  }
  // There's just one way to take a valve off the list.
  claim every method except [remove_valve] {
    every was in old @valves { is_listed(was.id, @valves) }
  }

pub Job is Json

spec fn seized_are_open(valves: [Valve], log: Logbook) -> Bool {
  every valve in valves { not (valve.is_seized and log.current.closed.has(valve.id)) }
}

pub table Refusal | message: Str {
  blank_name      | "Give the valve a name."
  name_taken      | "That name is taken. The report has to tell the branches apart."
  feeds_itself    | "A valve can't be fed by one that's downstream of it."
  no_feeder       | "The valve that feeds it is no longer listed."
  in_readings     | "That valve was closed for a reading, so it has to stay."
  is_closed       | "This valve is closed. Only an open one can be ticked."
}

pub fn Job.new(id: Int, started: Moment) -> Job {
  claim is_tree(result.valves) and seized_are_open(result.valves, result.log)

  Job { id, started }
}

// Another browser tab may have listed some valves since this was offered.
pub fn Job.list_typical_house(edit self) {
  if @valves.is_empty() { @valves = typical_house }
}

pub fn Job.is_practice(self) -> Bool { not @hidden_leaks.is_empty() }

pub fn Job.set_up_practice(edit self, seed: Int) {
  @details.address = "Practice house {@id}"
  @meter = Meter { per_turn: 0.01, price: 12 }
  @list_typical_house()
  @hidden_leaks = practice.hide_leaks(seed, Pipework(@valves).branches.size)
}

pub fn Job.title(self) -> Text {
  if not @details.address.is_blank() { return @details.address }
  if @details.customer.is_blank() { "Job {@id}" } else { @details.customer }
}

// A log that has a seized valve closed is ignored.
pub fn Job.set_log(edit self, take log: Logbook) {
  claim @log == if seized_are_open(@valves, log) { log } else { old @log }
  claim @valves == old @valves

  if @valves.any(valve => valve.is_seized and log.current.closed.has(valve.id)) { return }
  @log = log
}

// Earlier readings take a new valve to have been open.
pub fn Job.add_valve(edit self, name: Str, fed_by: Int?) {
  claim if fails {
    @valves == old @valves
  } else {
    @valves.last() is some(added) and added.fed_by == fed_by and @valves == old @valves + [added]
  }

  if fed_by is not none and not @valves.any(valve => valve.id == fed_by) { fail Refusal.no_feeder }
  id = (@valves.map(valve => valve.id).max() else 0) + 1
  @valves.push(Valve { id, name: @checked_name(name, id), fed_by })
  proof if is_tree(old @valves) {
    adding_keeps_tree(old @valves, @valves, @valves[@valves.size - 1])
  }
}

pub fn Job.edit_valve(edit self, id: Int, name: Str, fed_by: Int?) {
  claim if fails { @valves == old @valves }
  claim if succeeds and is_tree(old @valves) { is_replumbed(old @valves, @valves, id, fed_by) }

  checked = @checked_name(name, id)
  if @valves.any(valve => valve.id == id and valve.fed_by != fed_by) { @move_valve(id, fed_by) }

  for edit valve in @valves {
    if valve.id == id { valve.name = copy checked }
  }
}

pub fn Job.set_seized(edit self, id: Int, is_seized: Bool) {
  claim fails == (is_seized and old @log.current.closed.has(id))

  // Just that valve's tick changes. The log doesn't, so the clock runs on.
  claim identical(self, Job { ..old self, valves: @valves })
  claim @valves.size == (old @valves).size and every i, was in old @valves {
    @valves[i] == if succeeds and was.id == id { Valve { ..was, is_seized } } else { was }
  }

  if is_seized and @log.current.closed.has(id) { fail Refusal.is_closed }
  for edit valve in @valves {
    if valve.id == id { valve.is_seized = is_seized }
  }
}

// The valve goes just ahead of another in the list, or else last.
pub fn Job.move_valve(edit self, id: Int, fed_by: Int?, ahead_of: Int? = none) {
  claim if fails { @valves == old @valves }
  claim if succeeds and is_tree(old @valves) { is_replumbed(old @valves, @valves, id, fed_by) }

  pipes = Pipework(@valves)
  feeder = pipes.branches.find_where(branch => branch.valve == fed_by) else fail Refusal.no_feeder
  if not pipes.wet_branches([id])[feeder] { fail Refusal.feeds_itself }

  from = @valves.find_where(valve => valve.id == id) else return
  moved = Valve { ..@valves.remove(from), fed_by }
  to = @valves.find_where(valve => valve.id == ahead_of) else @valves.size
  @valves.insert(to, moved)
  proof if is_tree(old @valves) { moving_keeps_tree(old @valves, @valves, pipes, id, feeder) }
}

// The same valves are listed, with the same ticks. Each has the feeder that it had, except for the
// one with this id.
spec fn is_replumbed(before: [Valve], after: [Valve], id: Int, fed_by: Int?) -> Bool {
  after.size == before.size and every was in before {
    any valve in after {
      valve.id == was.id
        and valve.is_seized == was.is_seized
        and valve.fed_by == if was.id == id { fed_by } else { was.fed_by }
    }
  }
}

pub fn Job.check_removable(self, id: Int) {
  if @log.runs().any(run => run.closed.has(id)) { fail Refusal.in_readings }
}

// Whatever the valve fed is joined to its own feeder.
pub fn Job.remove_valve(edit self, id: Int) {
  // A reading never loses a valve that was closed for it, which would make dry pipe look wet.
  claim if any run in old @log.runs() { run.closed.has(id) } { @valves == old @valves }
  claim @log.runs() == old @log.runs()
  claim if succeeds and (old @valves).find_where(valve => valve.id == id) is some(position) {
    is_joined_up(old @valves, @valves, position)
  }

  @check_removable(id)
  position = @valves.find_where(valve => valve.id == id) else return
  removed = @valves.remove(position)
  if @log.current.closed.has(id) { @log.toggle_valve(id) }
  for edit valve in @valves {
    if valve.fed_by == id { valve.fed_by = removed.fed_by }
  }

  proof if is_tree(old @valves) { removing_keeps_tree(old @valves, @valves, position) }
}

spec fn is_joined_up(before: [Valve], after: [Valve], position: Size) -> Bool {
  removed = before.get(position) else return false
  after.size == before.size - 1 and every i, was in before.without(position) {
    after[i] == if was.fed_by == removed.id { Valve { ..was, fed_by: removed.fed_by } } else { was }
  }
}

fn Job.checked_name(self, typed: Str, id: Int) -> Text {
  name = unicode.trim(typed)
  if name.is_empty() { fail Refusal.blank_name }

  var others: List<Text> = @valves.filter(valve => valve.id != id).map(valve => valve.name)
  others.push(pipework.service_line_name)
  if others.any(other => unicode.name_key(other) == unicode.name_key(name)) {
    fail Refusal.name_taken
  }

  name
}

const typical_house: List<Valve> = [
  Valve { id: 1, name: "House main" },
  Valve { id: 2, name: "Water heater", fed_by: 1 },
  Valve { id: 3, name: "Kitchen", fed_by: 1 },
  Valve { id: 4, name: "Bathroom", fed_by: 1 },
  Valve { id: 5, name: "Toilet", fed_by: 4 },
  Valve { id: 6, name: "Yard" },
  Valve { id: 7, name: "Sprinklers", fed_by: 6 },
]
