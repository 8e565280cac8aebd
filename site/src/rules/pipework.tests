// The toilet is listed before the valve that feeds it, as it may be after a move.
const valves: List<Valve> = [
  Valve { id: 7, name: "Toilet", fed_by: 3 },
  Valve { id: 1, name: "House" },
  Valve { id: 2, name: "Yard" },
  Valve { id: 3, name: "Upstairs", fed_by: 1 },
  Valve { id: 4, name: "Kitchen", fed_by: 1 },
]

fn dry_names(closed: [Int]) -> List<Text> {
  pipes = Pipework(valves)
  var names = List<Text>()
  for branch, is_wet in pipes.wet_branches(closed) {
    if not is_wet { names.push(pipes.branches[branch].name) }
  }

  names
}

test "each branch follows the one that feeds it" {
  pipes = Pipework(valves)
  expect pipes.branches.map(branch => branch.name)
    == ["Service line", "House", "Upstairs", "Toilet", "Kitchen", "Yard"]
  expect pipes.fed_by(service_line) == [1, 5]
  expect pipes.fed_by(1) == [2, 4]
  expect pipes.fed_by(3).is_empty()
}

test "a closed valve dries what's downstream, and leaves its neighbors alone" {
  expect dry_names([]).is_empty()
  expect dry_names([3]) == ["Upstairs", "Toilet"]
  expect dry_names([1]) == ["House", "Upstairs", "Toilet", "Kitchen"]
  expect dry_names([7, 2]) == ["Toilet", "Yard"]
}

test "every valve is plumbed to the feeder that it names" (picks: List<u8>) {
  var listed = List<Valve>()
  for id, pick in picks {
    feeder = Int(pick) % (id + 1)
    listed.insert(feeder, Valve {
      id,
      name: "V{id}",
      fed_by: if feeder < id { feeder } else { none },
    })
  }

  branches = Pipework(listed).branches
  expect branches.size == listed.size + 1
  for valve in listed {
    expect branches.any(it => it.valve == valve.id and branches[it.feeder].valve == valve.fed_by)
  }
}
