// The pieces that the prompts and the report both use.
import ../scale { Scale }
import ../survey { Survey }

pub fn listed(items: [Text]) -> Text {
  claim every item in items { result.contains(item) }

  if items.size <= 2 { return items.join(" and ") }
  "{items[..items.size - 1].join(", ")} and {items[items.size - 1]}"
}

pub fn names_of(branches: [Size], survey: Survey) -> Text {
  claim every branch in branches {
    survey.pipes.branches.get(branch) is some(it) and result.contains(it.name)
  }

  listed(branches.map(branch => survey.pipes.branches[branch].name))
}

// Names the closed valves that matter, which leaves out any that are behind another.
pub fn arrangement(wet: [Bool], survey: Survey) -> Text {
  var names = List<Text>()
  for position, branch in survey.pipes.branches {
    if wet[branch.feeder] and not wet[position] { names.push(branch.name) }
  }

  if names.is_empty() { "All open" } else { "{listed(names)} closed" }
}

// Ends a phrase with the scale, unless it's whole turns, which go without saying.
pub fn by_scale(scale: Scale) -> Text {
  if scale == :whole_turns { "" } else { ", by {scale.noun()}s" }
}

pub fn seconds(ms: Int) -> Text {
  if ms >= 600_000 { "{ms / 60_000} min" } else { "{(F64(ms) / 1000.0).to_fixed(1)} s" }
}
