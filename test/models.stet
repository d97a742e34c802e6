// Slow, plain versions of the package's work, which several tests compare it with. They share code
// with each other, but mustn't call the code that they check, or one slip would change both.

import ../core/beginnings { Beginning, min_run }
import ../core/codes
import ../core/plans { Plan }
import ../core/ranges

// Returns the ranges that encode a key, by searching the starts at each step.
pub fn plain_split(starts: [List<u8>], key: [u8]) -> List<Size> {
  var found = List<Size>(), rest = key
  while not rest.is_empty() {
    range = starts.partition_point(start => start <= rest) - 1
    found.push(range)
    rest = rest[ranges.prefix_of(starts, range).size..]
  }

  found
}

// Follows the format a bit at a time. Symbol 0 is the end of a key, and the rest are the ranges.
pub type PlainCoder { pub readonly plan: Plan, all_bits: List<u32> }

pub fn PlainCoder.new(take plan: Plan) -> PlainCoder {
  all_bits = codes.assign(plan.lengths) else panic("the lengths are a tree's")
  PlainCoder { plan, all_bits }
}

pub fn PlainCoder.encode(self, key: [u8]) -> List<u8> {
  @pack(plain_split(@plan.starts, key).map(range => range + 1))
}

// Returns the codes of any series of symbols, with no zero byte at their end.
pub fn PlainCoder.pack(self, series: [Int]) -> List<u8> {
  var bytes = List<u8>(), position = 0
  for symbol in series {
    for i in 0..Int(@plan.lengths[symbol]) {
      if (@all_bits[symbol] >> (31 - i)) & 1 == 1 {
        bytes.grow_to(position / 8 + 1, 0)
        bytes[position / 8] |= u8(0x80) >> (position % 8)
      }

      position += 1
    }
  }

  bytes
}

// Tries every prefix of every key, and returns the long beginnings in order.
pub fn plain_beginnings(keys: [List<u8>]) -> List<Beginning> {
  var counts = Map<[u8], Int>(), found = List<Beginning>()
  for key in keys {
    for size in 0..=min(key.size, 255) { counts.increment(key[..size]) }
  }

  for prefix, count in counts {
    if count == 1 { continue }
    sharers = keys.filter_map(key => if key.starts_with(prefix) { key[..] } else { none }).sorted()
    (key, size) = (sharers[count - 1], prefix.size)
    goes_on = size < min(key.size, 255) and counts[key[..size + 1]] == count
    var from = size
    while from > 0 and counts[key[..from - 1]] == count { from -= 1 }
    if not goes_on and size - from >= min_run and sharers[0] != key {
      found.push(Beginning { key, from, size, count })
    }
  }

  found.sorted_by(beginning => beginning.bytes())
}
