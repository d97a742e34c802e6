// A plan is all that decides how keys are encoded, so it's all that's saved of a table.

import bytes { Bytes }

import ./checksum
import ./codes { Length }
import ./ranges

// The first length is for the end of a key, and the others are for the ranges.
pub data Plan { starts: List<List<u8>>, lengths: List<Length> }

Plan is Bytes

// Whether the ranges are sound, and each has a length.
pub spec fn Plan.has_sound_ranges(self) -> Bool {
  ranges.is_sound(@starts) and @lengths.size == @starts.size + 1
}

// It ends with a checksum, since a damaged plan could still be a valid one, and an index that used
// it would then quietly fail to find its keys.
pub fn Plan.to_bytes(self) -> List<u8> { checksum.added_to(bytes.encode(self)) }

// Returns none unless the checksum is right, the ranges are sound, and each has a length.
pub fn Plan.from_bytes(saved: [u8]) -> Plan? {
  claim if result is some(plan) { plan.has_sound_ranges() }

  plan = try bytes.try_decode<Plan>(try checksum.body_of(saved))
  if ranges.is_division(plan.starts) and plan.lengths.size == plan.starts.size + 1 {
    plan
  } else {
    none
  }
}
