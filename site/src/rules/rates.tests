import ./logbook { Logbook }

fn timed(turns: [Int]) -> Logbook {
  var log = Logbook(), now = 0
  log.tap(Moment.from_ms(now))
  for ms in turns {
    now += ms
    log.tap(Moment.from_ms(now))
  }

  log
}

test "ten seconds a turn is 8,640 turns a day, give or take 0.7 seconds in 20" {
  expect rate_of(timed([10_000, 10_000]).current)
    == Rate { flow: 8_640_000, range: FlowRange { low: 8_347_826, high: 8_953_368 } }
}

test "a rate needs two turns, and fifteen seconds" {
  expect rate_of(timed([]).current) is none
  expect rate_of(timed([60_000]).current) is none
  expect rate_of(timed([5000, 5000, 4999]).current) is none
  expect rate_of(timed([5000, 5000, 5000]).current) is not none
  expect turns_to_go([]) == 2 and turns_to_go([60_000]) == 1 and turns_to_go([4000]) == 3
}

test "ragged turns widen the margin" {
  expect rate_of(timed([9000, 11_000]).current)
    == Rate { flow: 8_640_000, range: FlowRange { low: 8_074_766, high: 9_290_323 } }
}

test "a missed tap makes the rate unsteady, until its turn is struck out" {
  var log = timed([10_000, 20_000, 10_000])
  expect rate_of(log.current)?.is_steady == false
  log.toggle_strike(1)
  expect rate_of(log.current) == rate_of(timed([10_000, 10_000]).current)
}

test "a still dial only puts a ceiling on the flow" {
  expect rate_of(Run { still_ms: 20_000 })
    == Rate { flow: 0, range: FlowRange { low: 0, high: 86_400 } }
}

type Lateness = Int where 0 <= it <= 300

test "the true flow is in the range, even if taps are late" (
  extra_ms: u16,
  delays: List<Lateness>,
) {
  true_turn_ms = 1000 + Int(extra_ms)
  var log = Logbook()
  for turn, delay in delays { log.tap(Moment.from_ms(turn * true_turn_ms + delay)) }
  if rate_of(log.current) is some(rate) {
    expect rate.range.low <= 86_400_000_000 / true_turn_ms <= rate.range.high
  }
}

test "a reading is uneven once its turns differ by more than a fifth plus 0.6 seconds" {
  expect rate_of(timed([12_600, 10_000]).current)?.is_steady == true
  expect rate_of(timed([12_601, 10_000]).current)?.is_steady == false
}

test "a struck turn doesn't count toward the two that a rate needs" {
  var log = timed([20_000, 20_000])
  log.toggle_strike(each(0, 1))
  expect rate_of(log.current) is none
}

test "a lone turn is good to within a fifth plus 0.6 seconds" {
  range = FlowRange { low: 6_857_142, high: 11_675_676 }
  expect estimate_of(timed([10_000]).current) == Rate { flow: 8_640_000, range, is_steady: false }
  expect estimate_of(timed([300]).current)?.range.low == 90_000_000
  expect estimate_of(timed([]).current) is none
}
