// Why no change to the list of valves makes a loop: a loop afterward would mean one beforehand.
part of job

proof fn adding_keeps_tree(before: [Valve], after: [Valve], added: Valve) {
  require is_tree(before) and after == before + [added]
  require is_listed(added.fed_by, before) and not is_listed(added.id, before)
  claim is_tree(after)

  prove every group: Group { not group.is_loop(after) } by {
    prove not Group { ids: group.ids.filter(id => id != added.id) }.is_loop(before)
  }
}

proof fn removing_keeps_tree(before: [Valve], after: [Valve], position: Size) {
  require is_tree(before) and position < before.size and is_joined_up(before, after, position)
  claim is_tree(after)

  // The removed valve didn't feed itself, so its feeder is still listed.
  prove not Group { ids: [before[position].id] }.is_loop(before)

  prove every group: Group { not group.is_loop(after) } by {
    prove not Group { ids: group.ids + [before[position].id] }.is_loop(before)
  }
}

spec fn is_moved_from(before: [Valve], after: [Valve], id: Int, fed_by: Int?) -> Bool {
  every valve in after {
    if valve.id == id { valve.fed_by == fed_by } else { before.has(valve) }
  }
}

proof fn moving_keeps_tree(
  before: [Valve],
  after: [Valve],
  pipes: Pipework,
  id: Int,
  feeder: Size,
) {
  require is_tree(before) and pipes.matches(before) and pipework.has_unique_ids(after)
  require feeder < pipes.branches.size and not pipes.is_cut_off(feeder, [id])
  require is_replumbed(before, after, id, pipes.branches[feeder].valve)
  require is_moved_from(before, after, id, pipes.branches[feeder].valve)
  claim is_tree(after)

  prove every group: Group { not group.is_loop(after) } by {
    // A new loop would have to run through the moved valve, and so through its new feeder.
    prove not group.is_loop(before)
    still_leads_to_meter(before, after, pipes, id, feeder, group)
  }
}

// A branch that isn't behind the moved valve keeps its way back to the meter.
proof fn still_leads_to_meter(
  before: [Valve],
  after: [Valve],
  pipes: Pipework,
  id: Int,
  branch: Size,
  group: Group,
) {
  require pipework.has_unique_ids(before) and pipes.matches(before)
  require branch < pipes.branches.size and not pipes.is_cut_off(branch, [id])
  require every valve in after { valve.id == id or before.has(valve) }
  decreases branch
  claim if group.is_loop(after) and pipes.branches[branch].valve is some(valve) {
    not group.ids.has(valve)
  }

  if branch > 0 {
    still_leads_to_meter(before, after, pipes, id, pipes.branches[branch].feeder, group)
  }
}
