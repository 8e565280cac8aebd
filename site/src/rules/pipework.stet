// The property's valves, which feed which, and where the water reaches when some are closed.
import json { Json }
import extra/viewers/nesting

// A shutoff valve, as the plumber lists it. If `fed_by` is none, it comes straight off the meter.
pub data Valve { key id: Int, name: Text, fed_by: Int? = none }
pub Valve is Json

// A branch is the pipe from one valve as far as the next valves, and is known by its position in
// the Pipework. The first is the service line, which starts at the meter and has no valve.
pub data Branch { name: Text, valve: Int?, feeder: Size }

pub const service_line = 0

// Each branch comes after the one that feeds it, so the pipes can't form a loop.
pub type Pipework { pub readonly branches: List<Branch> }
  where every branch in 1..branches.size { branches[branch].feeder < branch }
  claim @branches.size >= 1 and @branches[service_line].valve is none

pub fn Pipework.new(valves: [Valve]) -> Pipework {
  parents: List<Size?> = valves.map(valve => valves.find_where(other => other.id == valve.fed_by))
  var branches: List<Branch> = [Branch { name: "Service line", valve: none, feeder: service_line }]
  for position in nesting.nest(parents).order {
    valve = valves[position]
    feeder = branches.find_where(branch => branch.valve == valve.fed_by) else service_line
    branches.push(Branch { name: valve.name, valve: valve.id, feeder })
  }

  Pipework { branches }
}

// Whether water has to go through the start of `upstream` to reach `branch`. That's true of
// `upstream` itself.
pub fn Pipework.is_downstream(self, branch: Size, upstream: Size) -> Bool {
  require branch < @branches.size
  decreases branch

  if branch == upstream { return true }
  branch != service_line and @is_downstream(@branches[branch].feeder, upstream)
}

// Returns the branches that come straight off `feeder`.
pub fn Pipework.fed_by(self, feeder: Size) -> List<Size> {
  var fed = List<Size>()
  for branch in 1..@branches.size {
    if @branches[branch].feeder == feeder { fed.push(branch) }
  }

  fed
}

pub fn Branch.is_shut(self, closed: [Int]) -> Bool { @valve is some(id) and closed.has(id) }

// Says for each branch whether water reaches it, while the valves with these ids are closed.
pub fn Pipework.wet_branches(self, closed: [Int]) -> List<Bool> {
  claim result.size == @branches.size

  // A branch is dry exactly when it's downstream of a closed valve.
  claim every branch in 0..@branches.size { result[branch] == not @is_cut_off(branch, closed) }

  var wet: List<Bool> = [true]
  for branch in 1..@branches.size {
    wet.push(wet[@branches[branch].feeder] and not @branches[branch].is_shut(closed))
  }

  wet
}

spec fn Pipework.is_cut_off(self, branch: Size, closed: [Int]) -> Bool {
  require branch < @branches.size

  any shut in 0..@branches.size {
    @branches[shut].is_shut(closed) and @is_downstream(branch, shut)
  }
}

// Whatever else is closed, closing one more valve dries what's downstream of it, and nothing else.
pub proof fn closing_isolates_what_is_downstream(
  pipes: Pipework,
  before: [Int],
  after: [Int],
  id: Int,
  branch: Size,
) {
  require branch < pipes.branches.size and after == before + [id]

  spec is_behind_valve = any shut in 0..pipes.branches.size {
    pipes.branches[shut].valve == id and pipes.is_downstream(branch, shut)
  }

  claim if is_behind_valve {
    not pipes.wet_branches(after)[branch]
  } else {
    pipes.wet_branches(after)[branch] == pipes.wet_branches(before)[branch]
  }
}
