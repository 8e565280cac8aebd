import ./logbook { Logbook }

fn timed(marks: [Int], scale: Scale = :whole_turns) -> Logbook {
  var log = Logbook(), now = 0
  log.choose_scale(scale)
  log.tap(Moment.from_ms(now))
  for ms in marks {
    now += ms
    log.tap(Moment.from_ms(now))
  }

  log
}

// What a rate needs.

test "a rate needs two turns, and fifteen seconds" {
  expect rate_of(timed([]).current) is none
  expect rate_of(timed([60_000]).current) is none
  expect rate_of(timed([5000, 5000, 4999]).current) is none
  expect rate_of(timed([5000, 5000, 5000]).current) is not none
  expect marks_to_go([], :whole_turns) == 2
  expect marks_to_go([60_000], :whole_turns) == 1
  expect marks_to_go([4000], :whole_turns) == 3
}

test "a rate needs two tenths or eight hundredths, and still fifteen seconds" {
  (scale, fewest) = each((Scale.tenths, 2), (Scale.hundredths, 8))
  expect marks_to_go([], scale) == fewest
  expect rate_of(timed(List.filled(fewest - 1, 60_000), scale: scale).current) is none
  expect rate_of(timed(List.filled(fewest, 14_999 / fewest), scale: scale).current) is none
  expect rate_of(timed(List.filled(fewest, 15_000 / fewest), scale: scale).current) is not none
}

test "a struck turn doesn't count toward the two that a rate needs" {
  var log = timed([20_000, 20_000])
  log.toggle_strike(each(0, 1))
  expect rate_of(log.current) is none
}

// Its margins.

test "ten seconds a turn is 8,640 turns a day, give or take 0.7 seconds in 20" {
  expect rate_of(timed([10_000, 10_000]).current)
    == Rate { flow: 8_640_000, range: FlowRange { low: 8_347_826, high: 8_953_368 } }
}

test "ragged turns widen the margin" {
  expect rate_of(timed([9000, 11_000]).current)
    == Rate { flow: 8_640_000, range: FlowRange { low: 8_074_766, high: 9_290_323 } }
}

test "eight hundredths in 288 seconds are 79 to 81 thousandths, in 281.94 to 294.06" {
  expect rate_of(timed([36_000; 8], scale: :hundredths).current)
    == Rate { flow: 24_000, range: FlowRange { low: 23_211, high: 24_823 } }
}

type Lateness = Int where 0 <= it <= 300

test "the true flow is in the range, even if taps are late" (
  extra_ms: u16,
  delays: List<Lateness>,
) {
  true_turn_ms = 1000 + Int(extra_ms)
  var log = Logbook()
  for turn, delay in delays { log.tap(Moment.from_ms(turn * true_turn_ms + delay)) }
  if rate_of(log.current) is some(rate) {
    expect rate.range.low <= 86_400_000_000 / true_turn_ms <= rate.range.high
  }
}

test "the true flow is in the range, even if the last mark is misread and tapped late" (
  extra_ms: u8,
  extra_marks: u8,
  is_past: Bool,
  delay: Lateness,
) {
  // These are in thousandths of a turn.
  (scale, mark, slip) = each((Scale.tenths, 100, 2), (Scale.hundredths, 10, 1))
  thousandth_ms = 50 + Int(extra_ms) * 20
  var marks = List.filled(extra_marks % 20, mark * thousandth_ms)
  marks.push((if is_past { mark + slip } else { mark - slip }) * thousandth_ms + delay)
  expect estimate_of(timed(marks, scale: scale).current) is some(rate)
    and rate.range.low <= 86_400_000 / thousandth_ms <= rate.range.high
}

// Uneven and short timings.

test "a reading is uneven once its turns differ by more than a fifth plus 0.6 seconds" {
  expect rate_of(timed([12_600, 10_000]).current)?.is_steady == true
  expect rate_of(timed([12_601, 10_000]).current)?.is_steady == false
}

test "a missed tap makes the rate unsteady, until its turn is struck out" {
  var log = timed([10_000, 20_000, 10_000])
  expect rate_of(log.current)?.is_steady == false
  log.toggle_strike(1)
  expect rate_of(log.current) == rate_of(timed([10_000, 10_000]).current)
}

test "a lone turn is good to within a fifth plus 0.6 seconds" {
  range = FlowRange { low: 6_857_142, high: 11_675_676 }
  expect estimate_of(timed([10_000]).current) == Rate { flow: 8_640_000, range, is_steady: false }
  expect estimate_of(timed([300]).current)?.range.low == 90_000_000
  expect estimate_of(timed([]).current) is none
}

test "a lone tenth in 10 seconds is 98 to 102 thousandths, in 7.4 to 12.6" {
  expect estimate_of(timed([10_000], scale: :tenths).current)
    == Rate { flow: 864_000, range: FlowRange { low: 672_000, high: 1_190_919 }, is_steady: false }
}

// Standstills.

test "a still dial only puts a ceiling on the flow" {
  expect rate_of(Run { still_ms: 20_000 })
    == Rate { flow: 0, range: FlowRange { low: 0, high: 86_400 } }
}

test "a finer scale puts a lower ceiling on a still dial" {
  expect Scale.all.map(scale => rate_of(Run { scale, still_ms: 20_000 })?.range.high)
    == [86_400, 8640, 4320]
}
