import ./diagnosis { Verdict }
import ./helpers { Visit, cottage_with_sink, house, sink, toilet, valves_fed_by, wet, yard }
import ./pipework { Valve }
import ./plumber { follow_advice, take_reading }
import ./scale { Scale }
import ./meter { Meter }

fn next_moves(visit: Visit) -> List<Text> {
  found = visit.survey()
  advise(found)
    .moves(found)
    .map(move => "{if move.is_closing { "close" } else { "open" }} {move.name}")
}

test "the hunt starts with everything open, and then halves the suspects" {
  var visit = Visit {}
  visit.close_only([yard])
  expect advise(visit.survey()) == :time_everything_open and next_moves(visit) == ["open Yard"]
  visit.time([], [10])
  expect advise(visit.survey()) == :keep_tapping(1)
  visit.tap_after(10_000)
  expect next_moves(visit) == ["close House"]
  visit.watch([house])
  expect next_moves(visit) == ["open House", "close Toilet"]
  visit.watch([toilet])
  expect advise(visit.survey()) == :confirm_flow and next_moves(visit) == ["open Toilet"]
  visit.time([], [10, 10])
  expect advise(visit.survey()) == :finished
}

test "a last reading isn't borne out by one that's discarded, uneven, short or different" {
  var visit = Visit {}
  firsts: List<List<Int>> = [[10, 10], [7, 13], [10], [5, 5, 5]]
  kind = each(0..4)
  visit.time([], firsts[kind])
  if kind == 0 { visit.log.toggle_discard(0) }
  visit.watch([toilet])

  visit.close_only([])
  visit.log.tap(Moment.from_ms(visit.now_ms), doubted: [0])
  for _ in 0..2 { visit.tap_after(10_000) }
  expect advise(visit.survey()) == :confirm_flow
}

test "with no flow, the minute's watch needs every valve open, but needn't come last" {
  var visit = Visit { meter: Meter { per_turn: 0.1 } }
  visit.log.record_stillness(59_000)
  visit.watch([yard])
  expect advise(visit.survey()) == :confirm_stillness
  visit.watch([])
  visit.watch([house])
  expect advise(visit.survey()) == :finished
}

test "if a retest bears a reading out, the other side of the contradiction is next" {
  var visit = Visit {}
  visit.time([], [20, 20])
  visit.time([yard], [10, 10])
  expect advise(visit.survey()) is :retest(first) and first.position == 1
  visit.time([yard], [10, 10])
  expect advise(visit.survey()) is :retest(second) and second.position == 0
  expect next_moves(visit) == ["open Yard"]
}

test "a struck turn has to be timed again" {
  var visit = Visit {}
  visit.time([], [10, 10])
  visit.log.toggle_strike(0)
  expect advise(visit.survey()) == :keep_tapping(1)
}

test "the moves for a retest make it one, however the valves have been left" {
  (during, since) = (each(0..8), each(0..8))
  var visit = Visit {}
  visit.time([house, toilet, yard].filter(id => (during >> (id - 1)) & 1 == 1), [10, 30])
  visit.close_only([house, toilet, yard].filter(id => (since >> (id - 1)) & 1 == 1))
  found = visit.survey()
  for move in advise(found).moves(found) { visit.log.toggle_valve(move.valve) }
  for _ in 0..3 { visit.tap_after(10_000) }
  expect visit.survey().entries.map(it => it.standing) == [:replaced, :counted]
}

test "following the advice finds just the branches that leak" (
  picks: [u8; 6],
  first: u8,
  second: u8,
  size: u8,
) {
  var visit = Visit { valves: valves_fed_by(picks) }
  var losses = List.filled(7, 0)
  losses[first % 7] += 200
  losses[second % 7] += 50 + Int(size)
  _ = follow_advice(edit visit, losses)
  for branch, ruling in visit.survey().diagnosis.rulings {
    expect ruling.verdict == if losses[branch] > 0 { :leaking } else { :cleared }
    expect ruling.loss.most is some(most) and ruling.loss.least <= losses[branch] * 24_000 <= most
  }
}

test "a plumber whose taps are up to a quarter second late still finds both leaks" (
  picks: [u8; 6],
  first: u8,
  second: u8,
  lateness: [u8; 7],
) {
  var visit = Visit { valves: valves_fed_by(picks) }
  var losses = List.filled(7, 0)
  losses[first % 7] += 600
  losses[second % 7] += 400
  _ = follow_advice(edit visit, losses, lateness: lateness)
  for branch, ruling in visit.survey().diagnosis.rulings {
    expect ruling.verdict == if losses[branch] > 0 { :leaking } else { :cleared }
  }
}

test "two leaks that each feed other branches don't hide each other" {
  var visit = Visit { valves: valves_fed_by([0, 1, 1, 2, 0, 1]) }
  _ = follow_advice(edit visit, [0, 124, 0, 200, 0, 0, 0])
  expect visit.survey().branches_ruled(:cleared) == [0, 2, 4, 5, 6]
}

test "a small leak in a manifold is found by closing all that come off it" {
  var visit = Visit { valves: valves_fed_by([0; 6]) }
  _ = follow_advice(edit visit, [200, 50, 0, 0, 0, 0, 0])
  expect visit.survey().branches_ruled(:leaking) == [0, 1]
}

test "a drip is found beside a leak fifty times its size" {
  var visit = Visit {}
  _ = follow_advice(edit visit, [0, 0, 500, 10])
  expect visit.survey().diagnosis.rulings.map(it => it.verdict)
    == [:cleared, :cleared, :leaking, :leaking]
}

test "a faucet that runs during one reading is retested away" {
  var visit = Visit {}
  _ = follow_advice(edit visit, [0, 0, 300, 0], blunder_at: each(1, 2))
  expect visit.survey().branches_ruled(:leaking) == [2]
}

test "a faucet in the first reading gets no sound branch blamed, whatever really leaks" (
  picks: [u8; 4],
  leaks: [u8?; 5],
  extra: u8,
  lateness: [u8; 3],
) {
  set_time_limit(120s)
  var visit = Visit { valves: valves_fed_by(picks) }
  losses = leaks.map(leak => Int(leak else 0))

  // Two readings' margins, and the late taps, never come to a fifth of the flow.
  faucet = losses.sum() / 5 + 1 + extra
  _ = follow_advice(edit visit, losses, blunder_at: 0, faucet: faucet, lateness: lateness)
  found = visit.survey()
  expect found.branches_ruled(:leaking).all(branch => losses[branch] > 0)
  expect found.diagnosis.total.least <= losses.sum() * 24_000
}

test "one leak on a manifold of twelve takes at most a reading for each valve, and its checks" {
  var visit = Visit { valves: List.filled_by(12, id => Valve { id, name: "V{id}" }) }
  (leak, most) = each((0, 15), (1, 3), (12, 14))
  expect follow_advice(edit visit, List.filled_by(13, i => if i == leak { 300 } else { 0 })) <= most
  expect visit.survey().branches_ruled(:leaking) == [leak]
}

test "twelve drips that lose half the water between them aren't all cleared" {
  var visit = Visit { valves: List.filled_by(12, id => Valve { id, name: "V{id}" }) }
  visit.time([], [100, 100])
  for id in 0..12 { visit.time([id], [104, 104]) }
  visit.time(List.filled_by(12, id => id), [190, 190])
  expect visit.survey().branches_ruled(:leaking) == [0]
  expect visit.survey().branches_ruled(:cleared).is_empty()
}

type Drip = Int where 0 <= it <= 3

test "the branches that aren't cleared can account for nine tenths of the loss" (
  drips: [Drip; 7],
  picks: [u8; 6]?,
  leak: u8,
) {
  set_time_limit(120s)
  var visit = Visit { valves: valves_fed_by(picks else [0; 6]) }
  var losses = drips.map(drip => Int(drip))
  losses[leak % 7] += 60
  _ = follow_advice(edit visit, losses)

  found = visit.survey().diagnosis
  uncleared = found.rulings.filter(ruling => ruling.verdict != :cleared)
  most = uncleared.sum(ruling => ruling.loss.most else panic("every branch was timed"))
  expect most * 10 >= found.total.least * 9
}

// They're allowed a tenth, and two readings' margins can hide less than another.
test "a finished hunt leaves under a fifth of the real loss in cleared branches" (
  drips: [Drip; 10],
  picks: [u8; 10]?,
) {
  set_time_limit(120s)
  var visit = Visit { valves: valves_fed_by(picks else [0; 10]) }
  losses = [50] + drips.map(drip => Int(drip))
  _ = follow_advice(edit visit, losses)
  expect visit.survey().branches_ruled(:cleared).sum(branch => losses[branch]) * 5 < losses.sum()
}

test "a cleared branch keeps its water if it feeds a leak, when the others are shut off" {
  var visit = Visit { valves: cottage_with_sink }
  visit.time([], [10, 10])
  for id in [yard, sink] { visit.time([id], [10, 10]) }

  // A glance of two seconds only limits what had water to just under a tenth of the flow.
  for id in [yard, sink] {
    visit.close_only([toilet, id])
    visit.log.record_stillness(2100)
  }

  expect advise(visit.survey()) == :shut_off_cleared(wet("###.."))
}

test "the cleared branches are only shut off if they could lose over a tenth between them" {
  var visit = Visit {}

  // At these speeds the margins allow the two of them 10.01% and 9.96% of the loss.
  (turn, is_asked) = each((34, true), (35, false))
  visit.time([], [turn, turn])
  for id in [house, yard] { visit.time([id], [turn, turn]) }
  expect (advise(visit.survey()) is :shut_off_cleared(_)) == is_asked
}

test "a slow leak is found, whatever scale each reading is taken on" (
  picks: [u8; 4],
  leak: u8,
  size: u8,
  scales: [Scale; 5],
) {
  set_time_limit(120s)
  var visit = Visit { valves: valves_fed_by(picks) }
  var losses = List.filled(5, 0)
  losses[leak % 5] = 1 + Int(size % 20)
  _ = follow_advice(edit visit, losses, scales: scales)

  // From 15 turns an hour, a reading by hundredths is too rough to clear, as the next test shows.
  is_rough = losses.sum() >= 15 and scales.has(:hundredths)
  for branch, ruling in visit.survey().diagnosis.rulings {
    expect (ruling.verdict == :leaking) == (losses[branch] > 0)
    expect ruling.verdict != :suspect or is_rough
    expect ruling.loss.most is some(most) and ruling.loss.least <= losses[branch] * 24_000 <= most
  }
}

test "two readings of eight quick hundredths are too rough to clear a branch, but of nine aren't" {
  var visit = Visit {}
  visit.log.choose_scale(:hundredths)
  marks = each(8, 9)
  arrangements: List<List<Int>> = [[], [yard]]
  for closed in arrangements {
    visit.time(closed, [])
    for _ in 0..marks { visit.tap_after(2400) }
  }

  // Eight give 343.27 to 377.97 turns a day, which leaves Yard just over a tenth.
  ruling = visit.survey().diagnosis.rulings[3]
  expect if marks == 8 {
    ruling.verdict == :suspect and ruling.loss.most == 34_696
  } else {
    ruling.verdict == :cleared
  }
}

// It's a standstill if it has no marks.
data Drawn { closed: [Bool; 3], scale: Scale, marks: u8?, pace: Drip }

test "choosing a scale does just what stopping the clock does" (runs: [Drawn; 4], count: u8) {
  set_time_limit(120s)
  var visit = Visit {}
  for run in runs[..1 + count % 4] {
    visit.log.choose_scale(run.scale)
    closed = [house, toilet, yard].filter(id => run.closed[id - 1])
    if run.marks is some(marks) {
      visit.time(closed, List.filled(marks % 12, (run.pace + 1) * run.scale.mark))
    } else {
      visit.close_only(closed)
      visit.log.record_stillness(10_000 * 6.pow(run.pace))
    }
  }

  var stopped = copy visit
  stopped.log.finish_run()
  was = stopped.survey()
  for scale in Scale.all.filter(it => it != was.scale()) {
    var changed = copy visit
    changed.log.choose_scale(scale)
    found = changed.survey()
    expect found.entries == was.entries and found.diagnosis == was.diagnosis
    expect advise(found) == advise(was) and advise(found).moves(found) == advise(was).moves(was)
  }
}

test "a step shuts off the known leaks that it can, and nothing beyond a seized one" {
  var visit = Visit { valves: cottage_with_sink }
  visit.valves.push(Valve { id: 5, name: "Pool" })
  visit.valves.push(Valve { id: 6, name: "Barn" })

  // House loses 360 turns an hour and Yard 180, and another 180 are still to find.
  visit.time([], [5; 30])
  visit.time([yard, 5, 6], [10; 30])
  visit.watch([house, yard, 5, 6])
  visit.time([toilet, sink, yard, 5, 6], [10; 30])
  visit.time([house, 5, 6], [20; 30])
  visit.close_only([])
  expect next_moves(visit) == ["close House", "close Yard", "close Pool"]
  visit.seize([house])
  expect next_moves(visit) == ["close Yard", "close Pool"]
  visit.seize([house, yard])
  expect next_moves(visit) == ["close Pool"]
}

test "a reading from before a tick still does for shutting off the cleared branches" {
  var visit = Visit {}
  arrangements: List<List<Int>> = [[], [house], [yard], [each(house, toilet), yard], []]
  for closed in arrangements { visit.time(closed, [10, 10]) }
  visit.seize([house, each(house, toilet, yard)])
  expect advise(visit.survey()) == :finished
}

test "with seized valves the hunt still ends, and narrows a leak as far as the others can" (
  picks: [u8; 6],
  ticks: [Bool; 6],
  leak: u8,
) {
  set_time_limit(120s)
  var visit = Visit { valves: valves_fed_by(picks) }
  visit.seize([0, 1, 2, 3, 4, 5].filter(id => ticks[id]))
  _ = follow_advice(edit visit, List.filled_by(7, i => if i == leak % 7 { 200 } else { 0 }))

  // Branches that are joined by seized valves always have water together.
  found = visit.survey()
  var tops = List<Size>()
  for position, branch in found.pipes.branches {
    tops.push(if branch.is_seized { tops[branch.feeder] } else { position })
  }

  top = tops[leak % 7]
  verdict: Verdict = if tops.count(it => it == top) == 1 { :leaking } else { :suspect }
  expect found.diagnosis.rulings.map(it => it.verdict)
    == tops.map(it => if it == top { verdict } else { :cleared })
}

test "valves that seize partway change no finding, and the hunt ends blaming no sound branch" (
  picks: [u8; 5],
  ticks: [Bool; 5],
  leaks: [u8?; 6],
  taken: u8,
) {
  set_time_limit(120s)
  var visit = Visit { valves: valves_fed_by(picks) }
  losses = leaks.map(leak => Int(leak else 0))
  _ = follow_advice(edit visit, losses, stop_at: taken % 8)
  was = visit.survey()
  visit.seize([0, 1, 2, 3, 4].filter(id => ticks[id] and not was.log.current.closed.has(id)))
  expect visit.survey().entries == was.entries and visit.survey().diagnosis == was.diagnosis

  _ = follow_advice(edit visit, losses)
  expect visit.survey().branches_ruled(:leaking).all(branch => losses[branch] > 0)
}

// Tries each arrangement of the working valves, and returns the suspects that one of them clears.
fn still_clearable(visit: Visit, losses: [Int]) -> List<Size> {
  found = visit.survey()
  suspects = found.branches_ruled(:suspect)
  var arrangements: List<List<Int>> = [[]]
  for branch in found.pipes.branches {
    if suspects.is_empty() or branch.is_seized { continue }
    id = branch.valve else continue
    has_water = arrangements.filter(closed => found.pipes.wet_branches(closed)[branch.feeder])
    arrangements.append(has_water.map(closed => closed + [id]))
  }

  arrangements.flat_map(closed => {
    var tried = copy visit
    take_reading(edit tried, closed, losses)
    tried.survey().branches_ruled(:cleared).filter(branch => suspects.has(branch))
  })
}

test "with seized valves and two leaks, no hunt ends while some arrangement would clear a suspect" (
  picks: [u8; 5],
  seized: [u8; 2],
  leaks: [(u8, u8); 2],
  taken: u8?,
) {
  set_time_limit(240s)
  var visit = Visit { valves: valves_fed_by(picks) }
  var losses = List.filled(6, 0)
  losses[leaks[0].0 % 6] += 300 + Int(leaks[0].1)
  losses[leaks[1].0 % 6] += 20 + Int(leaks[1].1)

  // The valves may seize partway, after they've been closed for a reading.
  _ = follow_advice(edit visit, losses, stop_at: (taken else 0) % 6)
  visit.close_only([])
  visit.seize(seized.map(it => Int(it % 5)))
  _ = follow_advice(edit visit, losses)
  expect still_clearable(visit, losses).is_empty()
}

test "a suspect is cleared by measuring a leak that it shared a reading with before the ticks" {
  var visit = Visit { valves: valves_fed_by([0, 0, 0, 2, 4, 5]) }
  losses = [0, 113, 0, 0, 0, 56, 0]
  _ = follow_advice(edit visit, losses, stop_at: 2)
  visit.close_only([])
  visit.seize([0, 3])
  _ = follow_advice(edit visit, losses)
  expect visit.survey().branches_ruled(:cleared).has(6)
}

test "a seized suspect is singled out by the valve that feeds it, though that branch is cleared" {
  var visit = Visit { valves: valves_fed_by([0, 0, 2, 2, 2, 4, 6]) }
  losses = [0, 0, 0, 14, 57, 0, 0, 0]
  _ = follow_advice(edit visit, losses, stop_at: 7)
  visit.close_only([])
  visit.seize([1, 2])
  _ = follow_advice(edit visit, losses)
  expect visit.survey().branches_ruled(:cleared) == [0, 1, 2, 5, 6, 7]
}

test "an uneven reading that can't be retested is passed over, and stays in doubt" {
  var visit = Visit {}
  visit.time([], [10, 10])
  visit.time([toilet], [20, 40])
  visit.close_only([])
  visit.seize([toilet])
  expect next_moves(visit) == ["close House"]
  _ = follow_advice(edit visit, [0, 0, 360, 0])
  expect visit.survey().doubted().map(it => it.number()) == [2]
  expect visit.survey().branches_ruled(:suspect) == [1, 2]
}

test "a retest is still asked for if its seized valve was behind another that was closed" {
  var visit = Visit {}
  visit.time([house, toilet], [10, 30])
  visit.close_only([])
  visit.seize([toilet])
  expect advise(visit.survey()) is :retest(_) and next_moves(visit) == ["close House"]
}

test "a contradiction that can't be retested keeps the hunt open, even if its reading is uneven" {
  var visit = Visit {}
  visit.time([], [60, 60])
  visit.time([toilet], [10, each(10, 20)])
  visit.close_only([])
  visit.seize([toilet])
  expect advise(visit.survey()) is :retest(first) and first.number() == 1

  // An uneven retest bears nothing out, however well it overlaps.
  for turns in [[60, 120], [60, 60]] {
    expect advise(visit.survey()) is :retest(_)
    visit.time([], turns)
  }

  expect advise(visit.survey()) is :blocked_retest(second) and second.number() == 2
  expect next_moves(visit).is_empty() and visit.survey().branches_ruled(:cleared).is_empty()
  visit.seize([])
  expect next_moves(visit) == ["close Toilet"]
}

test "a contradiction is settled without the seized valve, if its other side was wrong" {
  var visit = Visit {}
  visit.watch([])
  visit.time([toilet], [10, 10])
  visit.close_only([])
  visit.seize([toilet])
  _ = follow_advice(edit visit, [0, 0, 0, 360])
  expect visit.survey().branches_ruled(:leaking) == [3] and visit.survey().doubted().is_empty()
}
