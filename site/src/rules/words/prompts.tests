import ../helpers { Visit, house, toilet, yard }

test "a prompt names the scale that's chosen, or that of the reading that it's about" {
  var visit = Visit {}
  expect visit.prompt().detail.ends_with("Tap the dial each time the needle passes its mark.")
  visit.log.choose_scale(:tenths)
  expect visit.prompt().detail.ends_with("the needle passes a mark, at every tenth of a turn.")
  visit.time([], [])
  expect visit.prompt().detail.starts_with("This reading needs at least 2 more tenths.")
  visit.time([], [10, 30])
  expect visit.prompt().detail.ends_with("press that tenth's time to strike it out.")
  visit.log.choose_scale(:hundredths)
  expect visit.prompt().detail == "Its tenths don't agree, so it clears nothing."
}

test "the last prompt names a seized valve only if its own branch is suspect" {
  var visit = Visit {}
  visit.time([], [10, 10])
  visit.watch([house])

  // That's a little slower, but too little to clear Toilet or to blame it.
  visit.time([toilet], [])
  for _ in 0..2 { visit.tap_after(10_500) }
  visit.watch([house, yard])
  visit.time([], [10, 10])
  visit.seize([yard])
  expect visit.prompt().detail == "No other valve would settle Toilet. Longer timings might."
  visit.seize([house, toilet, yard])
  expect visit.prompt().detail == "No other valve would settle Toilet. Toilet won't close."
}

test "a needle that contradicts a standstill behind a seized valve keeps the hunt open" {
  var visit = Visit {}
  visit.time([], [10, 10])
  visit.watch([toilet])
  visit.close_only([house])
  visit.log.record_movement()
  visit.seize([toilet])
  expect visit.prompt().detail.starts_with(
    "The needle moved in reading 3, so reading 2 clears nothing. To go on, discard one"
  )
  expect visit.report().contains("3. House closed: Needle moved, no rate (Needle moved)")
}

test "a suspect that's singled out is named, with the valves to close around it" {
  var visit = Visit {}
  visit.seize([toilet])
  visit.time([], [8, 8])
  visit.time([house], [40, 40])
  visit.time([yard], [8, 8])
  visit.time([], [8, 8])
  expect visit.prompt() == Prompt {
    title: "Close House and Yard",
    detail: "That tests Yard. The rest is shut off, so that a larger loss can't hide a smaller one.",
  }
}
