// Chooses the ranges and the lengths of their codes from a sample of keys.

import ./codes { Length }
import ./finder { Finder }
import ./ranges

// The first length is for the end of a key, and the others are for the ranges.
pub data Plan { starts: List<List<u8>>, lengths: List<Length> }

pub fn plan(sample: [[u8]], budget: Int) -> Plan {
  require budget >= ranges.min_count

  starts = ranges.divide([], budget)
  finder = Finder(starts)
  var uses = List.filled(starts.size, Size(0))
  for key in sample {
    finder.split(key, range => { uses[range] += 1 })
  }

  Plan { starts, lengths: lengths_from(uses) }
}

// A range that the sample never used counts as a quarter of a use, since other keys will need it.
// The end of a key is never written, so its code can be as long as suits the others.
fn lengths_from(uses: [Size]) -> List<Length> {
  codes.lengths_for([Size(0)] + uses.map(count => Size(4 * count + 1)))
}
