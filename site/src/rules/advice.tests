import ./diagnosis { Verdict }
import ./drawn { DrawnReading, take_drawn }
import ./helpers { Visit, house, toilet, valves_fed_by, yard }
import ./pipework { Valve }
import ./plumber { follow_advice, take_reading }
import ./scale { Scale }

// The order of the steps.

test "the hunt starts with everything open, and then halves the suspects" {
  var visit = Visit {}
  visit.close_only([yard])
  expect visit.advice() == :time_everything_open and visit.next_moves() == ["open Yard"]
  visit.time([], [10])
  expect visit.advice() == :keep_tapping(1)
  visit.tap_after(10_000)
  expect visit.next_moves() == ["close House"]
  visit.watch([house])
  expect visit.next_moves() == ["open House", "close Toilet"]
  visit.watch([toilet])
  expect visit.advice() == :confirm_flow and visit.next_moves() == ["open Toilet"]
  visit.time([], [10, 10])
  expect visit.advice() == :finished
}

test "a struck turn has to be timed again" {
  var visit = Visit {}
  visit.time([], [10, 10])
  visit.log.toggle_strike(0)
  expect visit.advice() == :keep_tapping(1)
}

// Whole hunts with steady leaks.

test "following the advice finds just the branches that leak" (
  picks: [u8; 6],
  first: u8,
  second: u8,
  size: u8,
) {
  var visit = Visit { valves: valves_fed_by(picks) }
  var losses = List.filled(7, 0)
  losses[first % 7] += 200
  losses[second % 7] += 50 + Int(size)
  _ = follow_advice(edit visit, losses)
  for branch, ruling in visit.survey().diagnosis.rulings {
    expect ruling.verdict == if losses[branch] > 0 { :leaking } else { :cleared }
    expect ruling.loss.most is some(most) and ruling.loss.least <= losses[branch] * 24_000 <= most
  }
}

test "a plumber whose taps are up to a quarter second late still finds both leaks" (
  picks: [u8; 6],
  first: u8,
  second: u8,
  lateness: [u8; 7],
) {
  var visit = Visit { valves: valves_fed_by(picks) }
  var losses = List.filled(7, 0)
  losses[first % 7] += 600
  losses[second % 7] += 400
  _ = follow_advice(edit visit, losses, lateness: lateness)
  for branch, ruling in visit.survey().diagnosis.rulings {
    expect ruling.verdict == if losses[branch] > 0 { :leaking } else { :cleared }
  }
}

test "one leak on a manifold of twelve takes at most a reading for each valve, and its checks" {
  var visit = Visit { valves: List.filled_by(12, id => Valve { id, name: "V{id}" }) }
  (leak, most) = each((0, 15), (1, 3), (12, 14))
  expect follow_advice(edit visit, List.filled_by(13, i => if i == leak { 300 } else { 0 })) <= most
  expect visit.survey().branches_ruled(:leaking) == [leak]
}

// What a branch loses, in turns an hour.
type Drip = Int where 0 <= it <= 3

test "the branches that aren't cleared can account for nine tenths of the loss" (
  drips: [Drip; 7],
  picks: [u8; 6]?,
  leak: u8,
) {
  var visit = Visit { valves: valves_fed_by(picks else [0; 6]) }
  var losses = drips.map(drip => Int(drip))
  losses[leak % 7] += 60
  _ = follow_advice(edit visit, losses)

  found = visit.survey().diagnosis
  uncleared = found.rulings.filter(ruling => ruling.verdict != :cleared)
  most = uncleared.sum(ruling => ruling.loss.most else panic("every branch was timed"))
  expect most * 10 >= found.total.least * 9
}

// They're allowed a tenth, and two readings' margins can hide less than another.
test "a finished hunt leaves under a fifth of the real loss in cleared branches" (
  drips: [Drip; 10],
  picks: [u8; 10]?,
) {
  var visit = Visit { valves: valves_fed_by(picks else [0; 10]) }
  losses = [50] + drips.map(drip => Int(drip))
  _ = follow_advice(edit visit, losses)
  expect visit.survey().branches_ruled(:cleared).sum(branch => losses[branch]) * 5 < losses.sum()
}

// Hunts in which a faucet runs.

test "a faucet that runs during one reading is retested away" {
  var visit = Visit {}
  _ = follow_advice(edit visit, [0, 0, 300, 0], blunder_at: each(1, 2))
  expect visit.survey().branches_ruled(:leaking) == [2]
}

test "a faucet in the first reading gets no sound branch blamed, whatever really leaks" (
  picks: [u8; 4],
  leaks: [u8?; 5],
  extra: u8,
  lateness: [u8; 3],
) {
  var visit = Visit { valves: valves_fed_by(picks) }
  losses = leaks.map(leak => Int(leak else 0))

  // Two readings' margins, and the late taps, never come to a fifth of the flow.
  faucet = losses.sum() / 5 + 1 + extra
  _ = follow_advice(edit visit, losses, blunder_at: 0, faucet: faucet, lateness: lateness)
  found = visit.survey()
  expect found.branches_ruled(:leaking).all(branch => losses[branch] > 0)
  expect found.diagnosis.total.least <= losses.sum() * 24_000
}

// Hunts on other scales.

test "a slow leak is found, whatever scale each reading is taken on" (
  picks: [u8; 4],
  leak: u8,
  size: u8,
  scales: [Scale; 5],
) {
  var visit = Visit { valves: valves_fed_by(picks) }
  var losses = List.filled(5, 0)
  losses[leak % 5] = 1 + Int(size % 20)
  _ = follow_advice(edit visit, losses, scales: scales)

  // From 15 turns an hour, a reading by hundredths is too rough to clear, as survey.tests shows.
  is_rough = losses.sum() >= 15 and scales.has(:hundredths)
  for branch, ruling in visit.survey().diagnosis.rulings {
    expect (ruling.verdict == :leaking) == (losses[branch] > 0)
    expect ruling.verdict != :suspect or is_rough
    expect ruling.loss.most is some(most) and ruling.loss.least <= losses[branch] * 24_000 <= most
  }
}

test "choosing a scale does just what stopping the clock does" (
  readings: [DrawnReading; 4],
  count: u8,
) {
  is_careful = each(true, false)
  var visit = Visit {}
  for reading in readings[..1 + count % 4] {
    take_drawn(edit visit, if is_careful { reading.without_mishap() } else { reading })
  }

  var stopped = copy visit
  stopped.log.finish_run()
  was = stopped.survey()
  for scale in Scale.all.filter(it => it != was.scale()) {
    var changed = copy visit
    changed.log.choose_scale(scale)
    found = changed.survey()
    expect found.entries == was.entries and found.diagnosis == was.diagnosis
    expect advise(found) == advise(was) and advise(found).moves(found) == advise(was).moves(was)
  }
}

// Hunts with seized valves.

test "with seized valves the hunt still ends, and narrows a leak as far as the others can" (
  picks: [u8; 6],
  ticks: [Bool; 6],
  leak: u8,
) {
  var visit = Visit { valves: valves_fed_by(picks) }
  visit.seize([0, 1, 2, 3, 4, 5].filter(id => ticks[id]))
  _ = follow_advice(edit visit, List.filled_by(7, i => if i == leak % 7 { 200 } else { 0 }))

  // Branches that are joined by seized valves always have water together.
  found = visit.survey()
  var tops = List<Size>()
  for position, branch in found.pipes.branches {
    tops.push(if branch.is_seized { tops[branch.feeder] } else { position })
  }

  top = tops[leak % 7]
  verdict: Verdict = if tops.count(it => it == top) == 1 { :leaking } else { :suspect }
  expect found.diagnosis.rulings.map(it => it.verdict)
    == tops.map(it => if it == top { verdict } else { :cleared })
}

test "valves that seize partway change no finding, and the hunt ends blaming no sound branch" (
  picks: [u8; 5],
  ticks: [Bool; 5],
  leaks: [u8?; 6],
  taken: u8,
) {
  var visit = Visit { valves: valves_fed_by(picks) }
  losses = leaks.map(leak => Int(leak else 0))
  _ = follow_advice(edit visit, losses, stop_at: taken % 8)
  was = visit.survey()
  visit.seize([0, 1, 2, 3, 4].filter(id => ticks[id] and not was.log.current.closed.has(id)))
  expect visit.survey().entries == was.entries and visit.survey().diagnosis == was.diagnosis

  _ = follow_advice(edit visit, losses)
  expect visit.survey().branches_ruled(:leaking).all(branch => losses[branch] > 0)
}

// Tries each arrangement of the working valves, and returns the suspects that one of them clears.
fn still_clearable(visit: Visit, losses: [Int]) -> List<Size> {
  found = visit.survey()
  suspects = found.branches_ruled(:suspect)
  var arrangements: List<List<Int>> = [[]]
  for branch in found.pipes.branches {
    if suspects.is_empty() or branch.is_seized { continue }
    id = branch.valve else continue
    has_water = arrangements.filter(closed => found.pipes.wet_branches(closed)[branch.feeder])
    arrangements.append(has_water.map(closed => closed + [id]))
  }

  arrangements.flat_map(closed => {
    var tried = copy visit
    take_reading(edit tried, closed, losses)
    tried.survey().branches_ruled(:cleared).filter(branch => suspects.has(branch))
  })
}

test "with seized valves and two leaks, no hunt ends while some arrangement would clear a suspect" (
  picks: [u8; 5],
  seized: [u8; 2],
  leaks: [(u8, u8); 2],
  taken: u8?,
) {
  var visit = Visit { valves: valves_fed_by(picks) }
  var losses = List.filled(6, 0)
  losses[leaks[0].0 % 6] += 300 + Int(leaks[0].1)
  losses[leaks[1].0 % 6] += 20 + Int(leaks[1].1)

  // The valves may seize partway, after they've been closed for a reading.
  _ = follow_advice(edit visit, losses, stop_at: (taken else 0) % 6)
  visit.close_only([])
  visit.seize(seized.map(it => Int(it % 5)))
  _ = follow_advice(edit visit, losses)
  expect still_clearable(visit, losses).is_empty()
}
