// The property's valves, which feed which, and where the water reaches when some are closed.
import json { Json }

part proofs/pipework

// A shutoff valve, as the plumber lists it. If `fed_by` is none, it comes straight off the meter.
// A seized valve is one that won't close.
pub data Valve { key id: Int, name: Text, fed_by: Int? = none, is_seized: Bool = false }
pub Valve is Json

// A branch is the pipe from one valve as far as the next valves, and is known by its position in
// the Pipework. The first is the service line, which starts at the meter and has no valve.
pub data Branch { name: Text, valve: Int?, feeder: Size, is_seized: Bool = false }

pub const service_line = 0
pub const service_line_name = "Service line"

// Each branch comes after the one that feeds it, so the pipes can't form a loop.
pub type Pipework { pub readonly branches: List<Branch> }
  where every branch in 1..branches.size { branches[branch].feeder < branch }
  claim @branches.size >= 1 and @branches[service_line].valve is none

// Some valves, by their ids.
pub spec data Group { ids: List<Int> }

// Each valve of the group is fed by one of the group, so that none leads back to the meter.
pub spec fn Group.is_loop(self, valves: [Valve]) -> Bool {
  @ids.size > 0 and every id in @ids {
    any valve in valves {
      valve.id == id and valve.fed_by is some(feeder) and @ids.has(feeder)
    }
  }
}

// The meter always counts as listed.
pub spec fn is_listed(id: Int?, valves: [Valve]) -> Bool {
  id is none or any valve in valves { valve.id == id }
}

pub spec fn has_unique_ids(valves: [Valve]) -> Bool {
  every i, one in valves {
    every j, other in valves { i == j or one.id != other.id }
  }
}

// Every valve can be traced back to the meter, in just one way.
pub spec fn is_tree(valves: [Valve]) -> Bool {
  has_unique_ids(valves)
    and (every valve in valves { is_listed(valve.fed_by, valves) })
    and every group: Group { not group.is_loop(valves) }
}

// Reads a branch back as the plumber would list its valve.
pub spec fn valve_at(branches: [Branch], position: Int) -> Valve? {
  branch = try branches.get(position)
  fed_by = (try branches.get(branch.feeder)).valve
  Valve { id: try branch.valve, name: branch.name, fed_by, is_seized: branch.is_seized }
}

// Beside the service line there's just one branch for each valve, with its name, feeder and tick.
pub spec fn Pipework.matches(self, valves: [Valve]) -> Bool {
  @branches.size == valves.size + 1
    and (every valve in valves {
      any i in 1..@branches.size { valve_at(@branches, i) == valve }
    })
    and (every i in 1..@branches.size {
      valve_at(@branches, i) is some(valve) and valves.has(valve)
    })
    and every i, one in @branches {
      every j, other in @branches { i == j or one.valve != other.valve }
    }
}

// Follows each pipe to its end, and then backs up to the last branch that feeds another valve.
pub fn Pipework.new(valves: [Valve]) -> Pipework {
  claim result.branches.size == valves.size + 1
  claim if is_tree(valves) { result.matches(valves) }

  name = if valves.is_empty() { "Whole property" } else { service_line_name }
  var branches: List<Branch> = [Branch { name, valve: none, feeder: service_line }]
  var waiting: List<Valve> = copy valves
  var feeder: Size = service_line
  while not waiting.is_empty() {
    invariant feeder < branches.size and branches.size + waiting.size == valves.size + 1
    invariant branches[0].valve is none and every i in 1..branches.size { branches[i].feeder < i }
    invariant if is_tree(valves) { is_laid_so_far(branches, waiting, valves) }
    invariant if is_tree(valves) { none_is_left_behind(branches, waiting, feeder) }

    next = waiting.find_where(valve => valve.fed_by == branches[feeder].valve)
    if next is none and feeder != service_line {
      feeder = branches[feeder].feeder
      continue
    }

    proof if is_tree(valves) and next is none { tree_has_no_stray(branches, waiting, valves) }
    spec (laid, left) = (branches, waiting)
    valve = waiting.remove(next else stray(waiting))
    branches.push(Branch { name: valve.name, valve: valve.id, feeder, is_seized: valve.is_seized })
    proof if is_tree(valves) and next is some(at) {
      lays_one(laid, left, branches, waiting, valves, feeder, at)
    }

    feeder = branches.size - 1
  }

  Pipework { branches }
}

// Only a damaged save has valves that don't lead back to the meter. They go on the service line, so
// that none is missing from the hunt.
fn stray(waiting: [Valve]) -> Size {
  waiting.find_where(valve => not waiting.any(other => other.id == valve.fed_by)) else 0
}

// If not, its one branch is the whole property, and a leak could be anywhere in that.
pub fn Pipework.has_valves(self) -> Bool { @branches.size > 1 }

// Whether water has to go through the start of `upstream` to reach `branch`. That's true of
// `upstream` itself.
pub fn Pipework.is_downstream(self, branch: Size, upstream: Size) -> Bool {
  require branch < @branches.size
  decreases branch

  if branch == upstream { return true }
  branch != service_line and @is_downstream(@branches[branch].feeder, upstream)
}

// Returns the branches that come straight off `feeder`.
pub fn Pipework.fed_by(self, feeder: Size) -> List<Size> {
  var fed = List<Size>()
  for branch in 1..@branches.size {
    if @branches[branch].feeder == feeder { fed.push(branch) }
  }

  fed
}

pub fn Branch.is_shut(self, closed: [Int]) -> Bool { @valve is some(id) and closed.has(id) }

// Says for each branch whether water reaches it, while the valves with these ids are closed.
pub fn Pipework.wet_branches(self, closed: [Int]) -> List<Bool> {
  claim result.size == @branches.size

  // A branch is dry exactly when it's downstream of a closed valve.
  claim every branch in 0..@branches.size { result[branch] == not @is_cut_off(branch, closed) }

  var wet: List<Bool> = [true]
  for branch in 1..@branches.size {
    wet.push(wet[@branches[branch].feeder] and not @branches[branch].is_shut(closed))
  }

  wet
}

// Whether just these branches can be given water, without closing a seized valve.
pub fn Pipework.can_arrange(self, wet: [Bool]) -> Bool {
  claim result == @spares_the_seized(wet)

  @seized_in_the_way(wet).is_empty()
}

// Any water that comes to a seized valve goes through it.
pub spec fn Pipework.spares_the_seized(self, wet: [Bool]) -> Bool {
  every position, branch in @branches {
    if branch.is_seized and wet.get(branch.feeder) == true { wet.get(position) == true }
  }
}

// Returns the branches whose seized valves would have to be closed, for just these to have water.
pub fn Pipework.seized_in_the_way(self, wet: [Bool]) -> List<Size> {
  var found = List<Size>()
  for position, branch in @branches {
    if branch.is_seized and wet[branch.feeder] and not wet[position] { found.push(position) }
  }

  found
}

// Returns the nearest that the valves can come to this arrangement. Where a seized one would be
// closed, those beyond it are.
pub fn Pipework.nearest_to(self, wanted: [Bool]) -> List<Bool> {
  claim result.size == @branches.size and result[service_line]
  claim every branch in 1..@branches.size {
    result[branch]
      == (wanted[branch] or (@branches[branch].is_seized and result[@branches[branch].feeder]))
  }

  var wet: List<Bool> = [true]
  for branch in 1..@branches.size {
    wet.push(wanted[branch] or (@branches[branch].is_seized and wet[@branches[branch].feeder]))
  }

  wet
}

pub spec fn Pipework.is_cut_off(self, branch: Size, closed: [Int]) -> Bool {
  require branch < @branches.size

  any shut in 0..@branches.size {
    @branches[shut].is_shut(closed) and @is_downstream(branch, shut)
  }
}

// Whatever else is closed, closing one more valve dries what's downstream of it, and nothing else.
pub proof fn closing_isolates_what_is_downstream(
  pipes: Pipework,
  before: [Int],
  after: [Int],
  id: Int,
  branch: Size,
) {
  require branch < pipes.branches.size and after == before + [id]

  spec is_behind_valve = any shut in 0..pipes.branches.size {
    pipes.branches[shut].valve == id and pipes.is_downstream(branch, shut)
  }

  claim if is_behind_valve {
    not pipes.wet_branches(after)[branch]
  } else {
    pipes.wet_branches(after)[branch] == pipes.wet_branches(before)[branch]
  }
}

// They differ in nothing but names and ticks.
pub spec fn Pipework.is_laid_like(self, other: Pipework) -> Bool {
  other.branches.size == @branches.size and every i, branch in @branches {
    other.branches[i].valve == branch.valve and other.branches[i].feeder == branch.feeder
  }
}

pub proof fn tick_moves_no_water(one: Pipework, other: Pipework, closed: [Int]) {
  require one.is_laid_like(other)
  claim one.wet_branches(closed) == other.wet_branches(closed)

  prove every branch in 0..one.branches.size {
    one.is_cut_off(branch, closed) == other.is_cut_off(branch, closed)
  } by {
    is_downstream_alike(one, other, branch)
  }
}

// In the plumber's own terms: if his list leads from the meter through the valves of `route`, then
// the branch at its end has water exactly when none of those is closed.
pub proof fn water_follows_the_list(
  pipes: Pipework,
  valves: [Valve],
  route: [Valve],
  closed: [Int],
  branch: Size,
) {
  require pipes.matches(valves) and branch < pipes.branches.size
  require every i, valve in route { valves.has(valve) and valve.fed_by == route.get(i - 1)?.id }
  require pipes.branches[branch].valve == route.last()?.id
  decreases branch

  claim pipes.is_cut_off(branch, closed) == any valve in route { closed.has(valve.id) }

  if branch != service_line {
    water_follows_the_list(
      pipes,
      valves,
      route[..route.size - 1],
      closed,
      pipes.branches[branch].feeder,
    )
  }
}
