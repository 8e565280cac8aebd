import ./evidence { Reading }
import ./rates { FlowRange, Rate }

// A picture has a "#" for each branch with water, and a "." for each without.
pub fn wet(picture: Str) -> List<Bool> { picture.bytes.map(byte => byte == '#') }

pub fn reading(run: Size, picture: Str, low: Int, high: Int) -> Reading {
  flow = if low == 0 { 0 } else { (low + high) / 2 }
  Reading { run, wet: wet(picture), rate: Rate { flow, range: FlowRange { low, high } } }
}
