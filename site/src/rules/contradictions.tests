import ./helpers { reading }

fn contradicted_runs(readings: [Reading], tries: Size = most_tries) -> List<Size> {
  contradicted(readings, 3, tries).map(it => it.run)
}

test "readings that agree aren't contradicted" {
  expect contradicted_runs([]).is_empty()
  expect contradicted_runs([reading(0, "###", 98, 102), reading(1, "#.#", 101, 105)]).is_empty()
}

const one_too_slow: List<Reading> = [
  reading(0, "###", 49, 51),
  reading(1, "#.#", 98, 102),
  reading(2, "##.", 98, 102),
  reading(3, "#..", 19, 21),
]

test "a reading that's at odds with two others puts both in doubt, and no more" {
  expect contradicted_runs(one_too_slow) == [0, 1, 2]
}

test "a search that runs out of tries takes every reading as contradicted" {
  expect contradicted_runs(one_too_slow, tries: 2) == [0, 1, 2, 3]
}

fn agree(readings: [Reading]) -> Bool { weigh(readings, 3) is :agreement(_) }

// Tries every set of the readings, and keeps those in which each is needed for a contradiction.
fn contradicted_the_slow_way(readings: [Reading]) -> List<Reading> {
  var found = List<Reading>()
  for bits in 0..(1 << readings.size) {
    set = readings.filter(it => (bits >> it.run) & 1 == 1)
    if not agree(set) and set.all(spared => agree(set.filter(it => it != spared))) { found += set }
  }

  readings.filter(it => found.has(it))
}

type Level = Int where 0 <= it <= 3

test "the contradicted readings are exactly those in some contradiction" (
  runs: [(Bool, Bool, Level); 6],
) {
  var readings = List<Reading>()
  for run, (has_first, has_second, level) in runs {
    picture = "#{if has_first { "#" } else { "." }}{if has_second { "#" } else { "." }}"
    readings.push(reading(run, picture, level * 10, level * 10 + 2))
  }

  expect contradicted(readings, 3) == contradicted_the_slow_way(readings)
}
