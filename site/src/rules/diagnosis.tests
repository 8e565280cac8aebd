import ./helpers { reading, wet }

// Returns a letter for each branch: leaking, suspect or cleared.
fn verdicts(readings: [Reading]) -> Text {
  diagnose(readings, readings[0].wet.size).rulings
    .map(it => it.verdict.label.first_bytes(1))
    .join("")
}

const all_open = reading(0, "###", 980, 1020)

test "one reading clears nothing" {
  expect verdicts([all_open]) == "SSS"
  expect diagnose([], 2).rulings == [Ruling {}, Ruling {}]
}

test "a valve that makes no difference is cleared, and one that stops the dial is leaking" {
  expect verdicts([all_open, reading(1, "#.#", 980, 1020)]) == "SCS"
  expect verdicts([all_open, reading(1, "#.#", 0, 20)]) == "CLC"
}

test "a branch is cleared at a tenth of the flow, and not above" {
  expect verdicts([all_open, reading(1, "#.#", 922, 1020)]) == "SCS"
  expect verdicts([all_open, reading(1, "#.#", 921, 1020)]) == "SSS"
}

test "a second, smaller leak keeps its branches under suspicion" {
  readings = [all_open, reading(1, "#.#", 49, 51)]
  expect verdicts(readings) == "SLS"
  expect diagnose(readings, 3).zones
    == [Zone { members: wet("#.#"), loss: Bounds { least: 49, most: 51 } }]
  expect diagnose(readings, 3).total == Bounds { least: 980, most: 1020 }
}

test "suspects that can't be told apart share their loss" {
  expect diagnose([reading(0, "####", 980, 1020), reading(1, "#..#", 290, 310)], 4).zones == [
    Zone { members: wet("#..#"), loss: Bounds { least: 290, most: 310 } },
    Zone { members: wet(".##."), loss: Bounds { least: 670, most: 730 } },
  ]
}

test "a contradiction takes back what its readings had cleared" {
  expect verdicts([all_open, reading(1, "#.#", 0, 20), reading(2, "##.", 0, 20)]) == "SSS"
}

test "a reading outside the contradiction still clears its branch" {
  expect verdicts([all_open, reading(1, "#.#", 1960, 2040), reading(2, "#..", 0, 20)]) == "CSS"
}

test "an unsteady reading clears nothing" {
  var ragged = reading(1, "#.#", 980, 1020)
  ragged.rate.is_steady = false
  expect verdicts([all_open, ragged]) == "SSS"
}

test "twelve small losses that turn the dial aren't all cleared" {
  var readings: List<Reading> = [reading(0, "#".repeat(12), 980, 1020)]
  for branch in 0..12 {
    readings.push(reading(branch + 1, ".".repeat(branch) + "#" + ".".repeat(11 - branch), 0, 95))
  }

  expect verdicts(readings) == "S".repeat(12)
}

test "suspects that needn't be losing anything still get a zone" {
  expect diagnose([reading(0, "##..", 980, 1020)], 4).zones == [
    Zone { members: wet("##.."), loss: Bounds { least: 980, most: 1020 } },
    Zone { members: wet("..##"), loss: Bounds {} },
  ]
}
