import ./advice { Advice, advise }
import ./evidence { Reading }
import ./job { Details }
import ./logbook { Logbook }
import ./meter { Meter }
import ./pipework { Pipework, Valve }
import ./rates { FlowRange, Rate }
import ./report
import ./survey { Survey }
import ./watch
import ./words/prompts { Prompt, prompt_for }

// A picture has a "#" for each branch with water, and a "." for each without.
pub fn wet(picture: Str) -> List<Bool> { picture.bytes.map(byte => byte == '#') }

pub fn reading(run: Size, picture: Str, low: Int, high: Int) -> Reading {
  flow = if low == 0 { 0 } else { (low + high) / 2 }
  Reading { run, wet: wet(picture), rate: Rate { flow, range: FlowRange { low, high } } }
}

pub const house = 1
pub const toilet = 2
pub const yard = 3
pub const sink = 4

pub const cottage: List<Valve> = [
  Valve { id: house, name: "House" },
  Valve { id: toilet, name: "Toilet", fed_by: house },
  Valve { id: yard, name: "Yard" },
]

pub const cottage_with_sink: List<Valve> =
  cottage + [Valve { id: sink, name: "Sink", fed_by: house }]

// Makes a tree of any shape, in which each valve picks the meter or an earlier valve to feed it.
pub fn valves_fed_by(picks: [u8]) -> List<Valve> {
  List.filled_by(picks.size, id => {
    feeder = Int(picks[id]) % (id + 1)
    Valve { id, name: "V{id}", fed_by: if feeder < id { feeder } else { none } }
  })
}

// A plumber at a meter, with a clock of his own.
pub data Visit {
  valves: List<Valve> = cottage,
  meter: Meter = Meter {},
  log: Logbook = Logbook(),
  now_ms: Int = 0,
}

pub fn Visit.survey(self) -> Survey { Survey(Pipework(@valves), @meter, @log) }

pub fn Visit.labels(self) -> List<Text> { @survey().entries.map(entry => "{entry.label()}") }

pub fn Visit.cleared(self) -> List<Text> {
  found = @survey()
  found.branches_ruled(:cleared).map(branch => found.pipes.branches[branch].name)
}

pub fn Visit.advice(self) -> Advice { advise(@survey()) }

pub fn Visit.next_moves(self) -> List<Text> {
  found = @survey()
  advise(found)
    .moves(found)
    .map(move => "{if move.is_closing { "close" } else { "open" }} {move.name}")
}

pub fn Visit.prompt(self) -> Prompt {
  found = @survey()
  prompt_for(advise(found), found)
}

// Returns the report as it's copied.
pub fn Visit.report(self) -> Text { report.as_text(Details {}, @survey(), "today") }

pub fn Visit.seize(edit self, ids: [Int]) {
  for edit valve in @valves { valve.is_seized = ids.has(valve.id) }
}

pub fn Visit.tap_after(edit self, ms: Int) {
  @now_ms += ms
  doubted = @survey().doubted_here()
  @log.tap(Moment.from_ms(@now_ms), doubted)
}

pub fn Visit.close_only(edit self, closed: [Int]) {
  @log.finish_run()
  for valve in @valves {
    if closed.has(valve.id) != @log.current.closed.has(valve.id) { @log.toggle_valve(valve.id) }
  }
}

pub fn Visit.time(edit self, closed: [Int], mark_seconds: [Int]) {
  @close_only(closed)
  @tap_after(1000)
  for seconds in mark_seconds { @tap_after(seconds * 1000) }
}

pub fn Visit.watch(edit self, closed: [Int]) {
  @close_only(closed)
  survey = @survey()
  @log.record_stillness(watch.length_ms(survey, survey.scale()), survey.doubted_here())
}
