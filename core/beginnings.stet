// Finds the long beginnings that a sample's keys share, such as those that hold a tenant's id.

import ./ranges

// Training soon learns a shorter run than this by joining prefixes.
pub const min_run = 8

// `count` keys start with the first `size` bytes of `key`, which is the greatest of them. No other
// key has even the first `from`, so the run of bytes from there on says nothing new.
pub data Beginning { key: [u8], from: Size, size: Size, count: Size }

pub fn Beginning.bytes(self) -> [u8] { @key[..@size] }

// The sorted keys from `first` on share this many bytes, as far as they've been read.
data Group { first: Size, size: Int }

// Returns each beginning that ends with a long run, and goes as far as its keys agree and a prefix
// can. A key that's only repeated isn't one, since learning it would help no other key.
pub fn of(sample: [[u8]]) -> List<Beginning> {
  // The last sort only has to merge the quarters, which are sorted on several cores.
  var quarters = sample.chunks(sample.size / 4 + 1).map(quarter => copy quarter)
  quarters.parallel_each((_, edit quarter) => quarter.sort())
  keys = quarters.flatten().sorted()

  // Each open group is inside the one before it, and the first stands for no group.
  var found = List<Beginning>(), open: List<Group> = [Group { first: 0, size: -1 }]
  for i, key in keys {
    head = key.first_items(ranges.max_start_size)
    shared = keys.get(i + 1).map(next => Int(head.common_prefix(next).size)) else -1
    var first = i
    while open[open.size - 1].size > shared {
      group = open.remove(open.size - 1)
      first = group.first
      from = max(shared, open[open.size - 1].size) + 1
      if group.size - from >= min_run and keys[first] != key {
        found.push(Beginning { key, from, size: group.size, count: i + 1 - first })
      }
    }

    if open[open.size - 1].size < shared { open.push(Group { first, size: shared }) }
  }

  found
}
