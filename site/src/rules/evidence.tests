import ./helpers { reading, wet }

test "the drop when a valve closes is what its branch loses" {
  :agreement(evidence) = weigh([reading(0, "###", 98, 102), reading(1, "#.#", 29, 31)], 3) else {
    panic("the readings agree")
  }

  expect evidence.least_lost(wet(".#.")) == 67 and evidence.most_lost(wet(".#.")) == 73
  expect evidence.least_lost(wet("..#")) == 0 and evidence.most_lost(wet("..#")) == 31
  expect evidence.least_lost(wet("#.#")) == 29
}

test "a branch that never had water could be losing anything" {
  expect weigh([reading(0, "#.", 0, 2)], 2) is :agreement(evidence)
    and evidence.most_lost(wet(".#")) is none
}

test "three readings can contradict each other, though any two agree" {
  // Each valve seems to stop 70 of the 100.
  readings = [reading(0, "###", 98, 102), reading(1, "#.#", 29, 31), reading(2, "##.", 29, 31)]
  expect weigh(readings, 3) is :contradiction(at_odds) and at_odds == readings
  left_out = each(0..3)
  expect weigh(readings.filter(it => it.run != left_out), 3) is :agreement(_)
}
