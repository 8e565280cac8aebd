// Why the walk in `Pipework.new` puts each valve on the branch of its feeder.
part of pipework

// Each valve is either waiting or has its one branch.
spec fn is_laid_so_far(branches: [Branch], waiting: [Valve], valves: [Valve]) -> Bool {
  has_unique_ids(waiting)
    and (every valve in waiting {
      valves.has(valve) and every branch in branches { branch.valve != valve.id }
    })
    and (every valve in valves {
      waiting.has(valve) or any i in 1..branches.size { valve_at(branches, i) == valve }
    })
    and (every i in 1..branches.size { valve_at(branches, i) is some(valve) and valves.has(valve) })
    and every i, one in branches {
      every j, other in branches { i == j or one.valve != other.valve }
    }
}

// Any branch that feeds a waiting valve will be reached by backing up.
spec fn none_is_left_behind(branches: [Branch], waiting: [Valve], from: Int) -> Bool {
  every valve in waiting {
    every i, branch in branches {
      if branch.valve == valve.fed_by { backs_up_to(branches, from, i) }
    }
  }
}

spec fn backs_up_to(branches: [Branch], from: Int, to: Int) -> Bool {
  decreases from

  from == to
    or (0 < from < branches.size
      and branches[from].feeder < from
      and backs_up_to(branches, branches[from].feeder, to))
}

// If the walk is back at the meter with nothing to lay, the valves that are left form a loop.
proof fn tree_has_no_stray(branches: [Branch], waiting: [Valve], valves: [Valve]) {
  require is_tree(valves) and waiting.size > 0 and branches.size > 0 and branches[0].valve is none
  require is_laid_so_far(branches, waiting, valves)
    and none_is_left_behind(branches, waiting, service_line)
  claim any valve in waiting { valve.fed_by is none }

  prove not Group { ids: waiting.map(valve => valve.id) }.is_loop(valves)
}

proof fn lays_one(
  laid: [Branch],
  left: [Valve],
  branches: [Branch],
  waiting: [Valve],
  valves: [Valve],
  feeder: Size,
  next: Size,
) {
  require is_tree(valves)
    and is_laid_so_far(laid, left, valves)
    and none_is_left_behind(laid, left, feeder)
  require feeder < laid.size and next < left.size and left[next].fed_by == laid[feeder].valve
  require branches
    == laid + [
      Branch {
        name: left[next].name,
        valve: left[next].id,
        feeder,
        is_seized: left[next].is_seized,
      },
    ]
  require waiting == left.without(next)

  claim is_laid_so_far(branches, waiting, valves)
  claim none_is_left_behind(branches, waiting, laid.size)

  prove every i in 1..laid.size { valve_at(branches, i) == valve_at(laid, i) }
}

proof fn is_downstream_alike(one: Pipework, other: Pipework, branch: Size) {
  require one.is_laid_like(other) and branch < one.branches.size
  decreases branch
  claim every upstream in 0..one.branches.size {
    one.is_downstream(branch, upstream) == other.is_downstream(branch, upstream)
  }

  if branch > 0 { is_downstream_alike(one, other, one.branches[branch].feeder) }
}
