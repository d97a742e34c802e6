// Finds the range that a key is in.

import ./ranges

pub type Finder { starts: List<List<u8>> }

pub fn Finder.new(starts: [List<u8>]) -> Finder { Finder { starts: copy starts } }

// Repeatedly finds the range of what's left of the key, visits it, and consumes its prefix.
pub inline fn Finder.split(self, key: [u8], visit: fn(Size)) {
  var at = 0
  while at < key.size {
    range = @starts.partition_point(start => start <= key[at..]) - 1
    visit(range)
    at += ranges.prefix_of(@starts, range).size
  }
}
