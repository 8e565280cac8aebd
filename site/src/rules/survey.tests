import ./helpers { Visit, house, toilet, yard }
import ./pipework { Valve }

// What counts as evidence.

test "short and discarded runs are no evidence" {
  var visit = Visit {}
  visit.time([], [10, 10])
  visit.time([yard], [10])
  visit.time([house], [10, 10])
  expect visit.cleared() == ["House", "Toilet"]
  visit.log.toggle_discard(2)
  expect visit.labels() == ["Counted", "Too short", "Discarded"] and visit.cleared().is_empty()
}

test "fourteen quick turns contradict a standstill, though they're too few for a rate" {
  var visit = Visit {}
  visit.time([], [1; 14])
  visit.watch([])
  expect visit.labels() == ["Contradicted", "Contradicted"] and visit.cleared().is_empty()
}

test "a short run by hundredths contradicts a reading by tenths, if it's too fast for it" {
  var visit = Visit {}
  visit.log.choose_scale(:tenths)
  visit.time([], [360, 360])
  visit.log.choose_scale(:hundredths)
  mark = each(36, 10)
  visit.time([yard], [mark; 3])
  visit.log.finish_run()
  if mark == 36 {
    expect visit.labels() == ["Counted", "Too short"]
  } else {
    expect visit.labels() == ["Contradicted", "Contradicted"]
  }

  expect visit.cleared().is_empty()
}

test "striking out one turn doesn't end a contradiction that the other still shows" {
  var visit = Visit {}
  visit.time([], [20, 20])
  visit.time([yard], [20, 20])
  visit.time([toilet], [10, 10])
  visit.log.toggle_strike(0)
  expect visit.cleared().is_empty()
  visit.close_only([])
  expect visit.labels() == ["Contradicted", "Counted", "Contradicted"]
  visit.time([toilet], [20, 20])
  expect visit.cleared() == ["Toilet", "Yard"]
}

// Evidence that is too weak to clear a branch.

test "twelve drips that lose half the water between them aren't all cleared" {
  var visit = Visit { valves: List.filled_by(12, id => Valve { id, name: "V{id}" }) }
  visit.time([], [100, 100])
  for id in 0..12 { visit.time([id], [104, 104]) }
  visit.time(List.filled_by(12, id => id), [190, 190])
  expect visit.survey().branches_ruled(:leaking) == [0]
  expect visit.survey().branches_ruled(:cleared).is_empty()
}

test "two readings of eight quick hundredths are too rough to clear a branch, but of nine aren't" {
  var visit = Visit {}
  visit.log.choose_scale(:hundredths)
  marks = each(8, 9)
  arrangements: List<List<Int>> = [[], [yard]]
  for closed in arrangements {
    visit.time(closed, [])
    for _ in 0..marks { visit.tap_after(2400) }
  }

  // Eight give 343.27 to 377.97 turns a day, which leaves Yard just over a tenth.
  ruling = visit.survey().diagnosis.rulings[3]
  expect if marks == 8 {
    ruling.verdict == :suspect and ruling.loss.most == 34_696
  } else {
    ruling.verdict == :cleared
  }
}
