// A plumber in a house with hidden leaks, for tests of whole hunts. `losses` has the turns an hour
// that each branch loses.
import ./advice { advise }
import ./helpers { Visit }
import ./pipework { Pipework }
import ./scale { Scale }

// Times the dial or watches it, with just these valves closed. `faucet` adds to the flow, and
// `lateness` has the milliseconds by which his taps are late, starting from `first_tap`.
pub fn take_reading(
  edit visit: Visit,
  closed: [Int],
  losses: [Int],
  faucet: Int = 0,
  lateness: [u8] = [0],
  first_tap: Int = 0,
) {
  var flow = faucet
  for branch, is_wet in Pipework(visit.valves).wet_branches(closed) {
    if is_wet { flow += losses[branch] }
  }

  if flow == 0 { return visit.watch(closed) }
  visit.time(closed, [])
  scale = visit.log.current.scale
  marks_an_hour = flow * 1000 / scale.mark
  for tap in first_tap..first_tap + max(scale.fewest, marks_an_hour / 200 + 1) {
    slip_ms = Int(lateness[(tap + 1) % lateness.size]) - lateness[tap % lateness.size]
    visit.tap_after(3_600_000 / marks_an_hour + slip_ms)
  }
}

// Does as he's told, with a faucet running at step `blunder_at`. Returns the readings that it took.
pub fn follow_advice(
  edit visit: Visit,
  losses: [Int],
  blunder_at: Int? = none,
  faucet: Int = 5000,
  lateness: [u8] = [0],
  scales: [Scale] = [:whole_turns],
  stop_at: Int? = none,
) -> Int {
  for step in 0..40 {
    found = visit.survey()
    advice = advise(found)
    if advice == :finished or step == stop_at { return step }
    for move in advice.moves(found) {
      expect not visit.valves.any(valve => valve.id == move.valve and valve.is_seized)
      visit.log.toggle_valve(move.valve)
    }

    visit.log.choose_scale(scales[step % scales.size])
    closed = copy visit.log.current.closed
    running = if step == blunder_at { faucet } else { 0 }
    take_reading(edit visit, closed, losses, faucet: running, lateness: lateness, first_tap: step)
  }

  panic("the advice goes on and on")
}
