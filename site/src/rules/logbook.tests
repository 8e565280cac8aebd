import json

fn tap_at(edit log: Logbook, seconds: [Int]) {
  for second in seconds { log.tap(Moment.from_seconds(second)) }
}

fn mark_times(log: Logbook) -> List<List<Int>> {
  log.runs().map(run => run.marks().map(mark => mark.ms))
}

test "the turn that spans a valve change is in neither run" {
  var log = Logbook()
  tap_at(edit log, [0, 10, 21])
  log.toggle_valve(1)
  tap_at(edit log, [36, 56])
  expect mark_times(log) == [[10_000, 11_000], [20_000]]
  expect log.current.closed == [1] and log.has_spanning_mark()
}

test "a turn is left out even if the valve was reopened before it ended" {
  var log = Logbook()
  tap_at(edit log, [0, 10])
  log.toggle_valve(1)
  log.toggle_valve(1)
  tap_at(edit log, [25, 35])
  expect mark_times(log) == [[10_000], [10_000]]
  expect log.current.closed.is_empty()
}

test "a bounce of the thumb is one tap" {
  var log = Logbook()
  for ms in [0, 0, 299, 300] { log.tap(Moment.from_ms(ms)) }
  expect mark_times(log) == [[300]]
}

test "a clock that's put back starts a new run" {
  var log = Logbook()
  tap_at(edit log, [100, 110, 50, 62])
  expect mark_times(log) == [[10_000], [12_000]]
  expect not log.has_spanning_mark()
}

test "no turn is timed across a standstill" {
  var log = Logbook()
  tap_at(edit log, [0, 10])
  log.record_stillness(30_000)
  tap_at(edit log, [90])
  expect mark_times(log) == [[10_000], [], []]
  expect log.runs()[1].still_ms == 30_000
}

test "discarding the current run doesn't discard the taps that follow" {
  var log = Logbook()
  tap_at(edit log, [0, 10])
  log.toggle_discard(0)
  tap_at(edit log, [20])
  expect log.runs().map(run => run.is_discarded) == [true, false]
}

test "a standstill keeps the scale that it was watched on" {
  var log = Logbook()
  log.choose_scale(:hundredths)
  log.record_stillness(30_000)
  log.choose_scale(:tenths)
  expect log.runs().map(run => run.scale) == [:hundredths] and log.current.scale == :tenths
}

type Step = tap(after_ms: i16) | turn_valve(Bool) | choose(Scale) | stop_clock | watch | see_it_move

test "the marks are those of a stopwatch that anything but a tap resets" (steps: List<Step>) {
  var log = Logbook(), now = 0
  var started: Int? = none
  var is_closed = [false, false]
  var chosen = Scale.whole_turns
  var expected = List<(Int, Bool, Bool, Scale)>()
  for step in steps {
    if step is not :tap(_) and step != :choose(chosen) { started = none }
    match step {
      :tap(after_ms) => {
        now += after_ms
        log.tap(Moment.from_ms(now))
        if started is some(start) and now >= start {
          if now - start < 300 { continue }
          expected.push((now - start, is_closed[0], is_closed[1], chosen))
        }

        started = now
      }
      :turn_valve(is_second) => {
        id = if is_second { 1 } else { 0 }
        log.toggle_valve(id)
        is_closed[id] = not is_closed[id]
      }
      :choose(next) => {
        log.choose_scale(next)
        chosen = next
      }
      :stop_clock => log.finish_run()
      :watch => log.record_stillness(10_000)
      :see_it_move => log.record_movement()
    }
  }

  expect expected == log.runs().flat_map(
    run => run.marks().map(it => (it.ms, run.closed.has(0), run.closed.has(1), run.scale))
  )
}

// This is a standstill as it was saved before the needle's moving was logged.
expect json.decode<Logbook>(`{"finished":[{"closed":[1],"still_ms":60000}],"current":{}}`).runs()
  == [Run { closed: [1], still_ms: 60_000, has_moved: false }]
