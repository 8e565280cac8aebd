import extra/viewers/nesting
import ./helpers { valves_fed_by }

// The toilet is listed before the valve that feeds it, as it may be after a move.
const valves: List<Valve> = [
  Valve { id: 7, name: "Toilet", fed_by: 3 },
  Valve { id: 1, name: "House" },
  Valve { id: 2, name: "Yard" },
  Valve { id: 3, name: "Upstairs", fed_by: 1 },
  Valve { id: 4, name: "Kitchen", fed_by: 1 },
]

fn dry_names(closed: [Int]) -> List<Text> {
  pipes = Pipework(valves)
  var names = List<Text>()
  for branch, is_wet in pipes.wet_branches(closed) {
    if not is_wet { names.push(pipes.branches[branch].name) }
  }

  names
}

test "each branch follows the one that feeds it" {
  pipes = Pipework(valves)
  expect pipes.branches.map(branch => branch.name)
    == ["Service line", "House", "Upstairs", "Toilet", "Kitchen", "Yard"]
  expect pipes.fed_by(service_line) == [1, 5]
  expect pipes.fed_by(1) == [2, 4]
  expect pipes.fed_by(3).is_empty()
}

test "a closed valve dries what's downstream, and leaves its neighbors alone" {
  expect dry_names([]).is_empty()
  expect dry_names([3]) == ["Upstairs", "Toilet"]
  expect dry_names([1]) == ["House", "Upstairs", "Toilet", "Kitchen"]
  expect dry_names([7, 2]) == ["Toilet", "Yard"]
}

// Returns a tree in which a valve may be listed before its feeder, or after it.
fn shuffled_tree(picks: [u8]) -> List<Valve> {
  var listed = List<Valve>()
  for valve in valves_fed_by(picks) { listed.insert(valve.fed_by else valve.id, valve) }
  listed
}

test "every valve is plumbed to the feeder that it names" (picks: List<u8>) {
  listed = shuffled_tree(picks)
  branches = Pipework(listed).branches
  expect branches.size == listed.size + 1
  for valve in listed {
    expect branches.any(it => it.valve == valve.id and branches[it.feeder].valve == valve.fed_by)
  }
}

// A saved practice house knows its leaks by position, so this order has to last.
test "the branches are in the order that the list of valves is drawn in" (picks: List<u8>) {
  listed = shuffled_tree(picks)
  parents: List<Size?> = listed.map(valve => listed.find_where(it => it.id == valve.fed_by))
  expect Pipework(listed).branches.filter_map(it => it.valve)
    == nesting.nest(parents).order.map(position => listed[position].id)
}

test "a damaged list, with a missing feeder or a loop, still has a branch for each valve" {
  pipes = Pipework([
    Valve { id: 1, name: "Toilet", fed_by: 2 },
    Valve { id: 2, name: "House", fed_by: 9 },
    Valve { id: 3, name: "Yard", fed_by: 4 },
    Valve { id: 4, name: "Pool", fed_by: 3 },
  ])

  expect pipes.branches[1..].map(it => "{it.name} off {pipes.branches[it.feeder].name}")
    == ["House off Service line", "Toilet off House", "Yard off Service line", "Pool off Yard"]
}
