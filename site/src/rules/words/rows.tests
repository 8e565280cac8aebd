import ../helpers { Visit, house, yard }

test "the text gives each reading on its own scale" {
  var visit = Visit {}
  visit.time([], [3600, 3600])
  visit.log.choose_scale(:tenths)
  visit.time([], [360, 360])
  visit.time([yard], [360])
  visit.time([], [])
  visit.log.choose_scale(:hundredths)
  visit.watch([house])
  visit.time([], [36, 36, 72, 36, 36, 36, 36, 36, 36])
  visit.log.toggle_strike(2)
  visit.log.choose_scale(:whole_turns)
  text = visit.report()
  expect text.lines().filter(line => line.ends_with(")")) == [
    "1. All open: 2 turns in 120 min, 24 gal a day (Counted)",
    "2. All open: 2 tenths of a turn in 12 min, 24 gal a day (Counted)",
    "3. Yard closed: 1 tenth of a turn in 360.0 s, no rate (Too short)",
    "4. All open: No whole tenth, no rate (Too short)",
    "5. House closed: Still for 180.0 s, by hundredths, under 0.48 gal a day (Counted)",
    "6. All open: 8 hundredths of a turn in 288.0 s, 1 hundredth struck out, 24 gal a day (Counted)",
  ]
}

test "a struck turn is left out of its reading's time and flow, and the report says so" {
  var visit = Visit {}
  visit.time([], [10, 20, 10])
  visit.log.toggle_strike(1)
  expect visit.report()
    .contains("1. All open: 2 turns in 20.0 s, 1 turn struck out, 8,640 gal a day (Counted)")
}

type Fate = under_way | stopped | discarded | timed_again

test "whatever becomes of a reading, the report says how many of its turns were struck" (
  strikes: [Bool; 4],
  fate: Fate,
) {
  var visit = Visit {}
  visit.time([], [10, 10, 20, 10])
  for turn, is_struck in strikes {
    if is_struck { visit.log.toggle_strike(turn) }
  }

  match fate {
    :under_way => {}
    :stopped => visit.log.finish_run()
    :discarded => visit.log.toggle_discard(0)
    :timed_again => for _ in 0..2 { visit.time([], [40, 40]) }
  }

  text = visit.report()
  told = text.lines().filter(line => line.contains("struck"))
  count = strikes.count(is_struck => is_struck)
  expect told.size == min(count, 1)
  for line in told {
    expect line.starts_with("1. ")
      and line.contains(" {count.with_noun("turn", "turns")} struck out")
  }
}
