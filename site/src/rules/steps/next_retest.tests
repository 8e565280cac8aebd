import ../helpers { Visit, house, toilet, yard }
import ../plumber { follow_advice }

test "if a retest bears a reading out, the other side of the contradiction is next" {
  var visit = Visit {}
  visit.time([], [20, 20])
  visit.time([yard], [10, 10])
  expect visit.advice() is :retest(first) and first.position == 1
  visit.time([yard], [10, 10])
  expect visit.advice() is :retest(second) and second.position == 0
  expect visit.next_moves() == ["open Yard"]
}

test "an uneven reading that can't be retested is passed over, and stays in doubt" {
  var visit = Visit {}
  visit.time([], [10, 10])
  visit.time([toilet], [20, 40])
  visit.close_only([])
  visit.seize([toilet])
  expect visit.next_moves() == ["close House"]
  _ = follow_advice(edit visit, [0, 0, 360, 0])
  expect visit.survey().doubted().map(it => it.number()) == [2]
  expect visit.survey().branches_ruled(:suspect) == [1, 2]
}

test "a retest is still asked for if its seized valve was behind another that was closed" {
  var visit = Visit {}
  visit.time([house, toilet], [10, 30])
  visit.close_only([])
  visit.seize([toilet])
  expect visit.advice() is :retest(_) and visit.next_moves() == ["close House"]
}

test "a contradiction that can't be retested keeps the hunt open, even if its reading is uneven" {
  var visit = Visit {}
  visit.time([], [60, 60])
  visit.time([toilet], [10, each(10, 20)])
  visit.close_only([])
  visit.seize([toilet])
  expect visit.advice() is :retest(first) and first.number() == 1

  // An uneven retest bears nothing out, however well it overlaps.
  for turns in [[60, 120], [60, 60]] {
    expect visit.advice() is :retest(_)
    visit.time([], turns)
  }

  expect visit.advice() is :blocked_retest(second) and second.number() == 2
  expect visit.next_moves().is_empty() and visit.survey().branches_ruled(:cleared).is_empty()
  visit.seize([])
  expect visit.next_moves() == ["close Toilet"]
}

test "a contradiction is settled without the seized valve, if its other side was wrong" {
  var visit = Visit {}
  visit.watch([])
  visit.time([toilet], [10, 10])
  visit.close_only([])
  visit.seize([toilet])
  _ = follow_advice(edit visit, [0, 0, 0, 360])
  expect visit.survey().branches_ruled(:leaking) == [3] and visit.survey().doubted().is_empty()
}
