// Divides the space of all byte strings into ranges whose keys share a prefix.
//
// A division is given by its starts, in order. Each range runs from its start up to the next one,
// and the last has no end. The empty key is in no range, since it needs no code.

part proofs/ranges

// Every single byte starts a range, or some range's keys would have no prefix in common.
pub const min_count = 256

// Lookups keep a prefix's size in a byte, and its position among all the prefixes in 32 bits.
pub const max_count = 1 << 20
pub const max_start_size = 255

// Whether a key is in the range from start up to end.
pub spec fn is_within(key: [u8], start: [u8], end: [u8]?) -> Bool {
  not key.less(start) and if end is some(limit) { key.less(limit) } else { true }
}

pub spec fn is_in_range(starts: [List<u8>], range: Int, key: [u8]) -> Bool {
  0 <= range < starts.size
    and not key.less(starts[range])
    and (range + 1 == starts.size or key.less(starts[range + 1]))
}

// How many of its start's bytes all the keys of a range begin with. Proofs have to use this and not
// `shared_size`, since an importer's release doesn't take ordinary code to return.
pub spec fn forced_size(start: [u8], end: [u8]?) -> Int {
  opaque

  decreases start.size

  claim 0 <= result <= start.size

  if start.size == 0 { return 0 }
  if end is some(limit) and limit.size > 0 and limit[0] == start[0] {
    return 1 + forced_size(start[1..], limit[1..])
  }

  // If the range ends just as its first byte changes, nothing limits the rest from above.
  ends_with_byte = match end {
    some(limit) => limit.size == 1 and limit[0] == start[0] + 1
    none => start[0] == 0xff
  }

  if ends_with_byte { 1 + forced_size(start[1..], none) } else { 0 }
}

pub spec fn prefix_size(starts: [List<u8>], range: Int) -> Int {
  require 0 <= range < starts.size

  if range + 1 < starts.size {
    forced_size(starts[range], starts[range + 1][..])
  } else {
    forced_size(starts[range], none)
  }
}

pub spec fn has_prefix_size(starts: [List<u8>], range: Int, size: Int) -> Bool {
  opaque

  0 <= range < starts.size <= max_count and size == prefix_size(starts, range)
}

// Whether a key starts with the stem, and goes on past it.
pub spec fn extends(key: [u8], stem: [u8]) -> Bool {
  stem.size < key.size and key[..stem.size] == stem
}

pub spec fn is_ascending(starts: [List<u8>]) -> Bool {
  opaque

  every j in 0..starts.size {
    every i in 0..j { starts[i].less(starts[j]) }
  }
}

spec fn has_single(starts: [List<u8>], byte: Int) -> Bool {
  opaque

  0 <= byte < 256 and starts.has([u8(byte)])
}

spec fn has_every_byte(starts: [List<u8>]) -> Bool {
  opaque

  every byte in 0..256 { has_single(starts, byte) }
}

// Whether the starts are in order, fit the limits, and include every single byte.
pub spec fn is_sound(starts: [List<u8>]) -> Bool {
  opaque

  claim if result { starts.size <= 1 << 20 }

  starts.size <= 1 << 20
    and (every start in starts { 1 <= start.size <= 255 })
    and is_ascending(starts)
    and has_every_byte(starts)
}

// The first key after all those that start with the prefix. It's empty if they never end.
pub spec fn end_of(prefix: [u8]) -> [u8] {
  last = prefix.find_last_where(byte => byte != 0xff) else return []
  prefix[..last] + [u8(prefix[last] + 1)]
}

// The starts that it takes for each prefix to have ranges of its own. They're every single byte,
// and where each prefix's keys begin and end.
pub spec fn needed_starts(prefixes: [[u8]]) -> [[u8]] {
  decreases prefixes.size

  claim result.size <= 256 + 2 * prefixes.size and not result.has([])
  claim every prefix in prefixes {
    (prefix.is_empty() or result.has(prefix))
      and (end_of(prefix).is_empty() or result.has(end_of(prefix)))
  }

  last = prefixes.last() else return range_list(0, 256).map(byte => [u8(byte)])
  with_start(with_start(needed_starts(prefixes[..prefixes.size - 1]), last), end_of(last))
}

spec fn with_start(starts: [[u8]], start: [u8]) -> [[u8]] {
  if start.is_empty() or starts.has(start) { starts } else { starts + [start] }
}

// Whether these are the needed starts and no others, in any order.
pub spec fn is_just(starts: [List<u8>], needed: [[u8]]) -> Bool {
  starts.size == needed.size and every start: List<u8> { starts.has(start) == needed.has(start) }
}

// Returns the first key after all those that start with the prefix, or none if they never end.
pub fn prefix_end(prefix: [u8]) -> List<u8>? {
  claim (result else []) == end_of(prefix)
  claim every key: [u8] { key.starts_with(prefix) == is_within(key, prefix, result) } by {
    less_past(key, prefix, common_size(key, prefix))
  }

  last = try prefix.find_last_where(byte => byte != 0xff)
  var end = copy prefix[..last + 1]
  end[last] += 1
  end
}

// So consuming a range's prefix never loses any of a key.
pub proof fn prefix_is_shared(start: [u8], end: [u8]?, key: [u8]) {
  require is_within(key, start, end)
  decreases start.size

  claim key.starts_with(start[..forced_size(start, end)])

  if forced_size(start, end) == 0 { return }
  if end is some(limit) and limit[0] == start[0] {
    prefix_is_shared(start[1..], limit[1..], key[1..])
  } else {
    prefix_is_shared(start[1..], none, key[1..])
  }
}

// So every step of encoding consumes some of the key.
pub proof fn prefix_is_never_empty(starts: [List<u8>], range: Size) {
  require is_sound(starts), range < starts.size

  claim 1 <= prefix_size(starts, range) <= starts[range].size

  if starts[range][0] < 0xff { ends_by_next_byte(starts, range) }
}

// So a key that starts with a prefix is past it in one step, if it has ranges of its own.
pub proof fn prefix_is_consumed(starts: [List<u8>], range: Int, prefix: [u8], key: [u8]) {
  require is_sound(starts), is_in_range(starts, range, key), key.starts_with(prefix)
  require starts.has(prefix), end_of(prefix).is_empty() or starts.has(end_of(prefix))

  claim prefix.size <= prefix_size(starts, range)

  ends_its_keys(prefix, key)
  ends_its_keys(prefix, starts[range])
  if range + 1 < starts.size {
    prefix_is_forced(starts[range], starts[range + 1][..], prefix)
  } else {
    prefix_is_forced(starts[range], none, prefix)
  }
}

// Returns the size of the longest prefix that's shared by all the keys from start up to end.
pub fn shared_size(start: [u8], end: [u8]?) -> Size {
  claim result == forced_size(start, end)

  var size: Size = 0
  if end is some(next) {
    size = start.common_prefix(next).size
    proof common_bytes_are_forced(start, next, size)

    // The byte at which they differ is shared too if the range stops just as it changes, as the
    // range from "cat" up to "cb" does.
    if size == start.size or next.size != size + 1 or next[size] != Int(start[size]) + 1 {
      return size
    }

    size += 1
  }

  // Nothing limits the rest from above, but a key can't have a greater byte than 0xff.
  while size < start.size and start[size] == 0xff {
    invariant size <= start.size
      and forced_size(start, end) == size + forced_size(start[size..], none)

    size += 1
  }

  size
}

// Returns the prefix that's shared by the keys of a range.
pub fn prefix_of(starts: [List<u8>], range: Size) -> [u8] {
  proved require range < starts.size

  claim never panics
  claim terminates
  claim result == starts[range][..prefix_size(starts, range)]

  end: [u8]? = if range + 1 < starts.size { starts[range + 1][..] } else { none }
  starts[range][..shared_size(starts[range], end)]
}

// Whether the starts are in order, fit the limits, and leave no range without a prefix.
pub fn is_division(starts: [List<u8>]) -> Bool {
  claim result == is_sound(starts)

  for i, start in starts {
    if not (1 <= start.size <= max_start_size) or (i > 0 and start <= starts[i - 1]) {
      return false
    }
  }

  proof singles_are_counted(starts)
  starts.size <= max_count and starts.count(start => start.size == 1) == min_count
}

// Returns the starts of at most `budget` ranges, in which as many of the prefixes as fit have
// ranges of their own. Earlier prefixes are preferred.
pub fn divide(prefixes: [List<u8>], budget: Int) -> List<List<u8>> {
  proved require budget >= min_count

  claim result.size <= budget
  claim if result.size <= max_count { is_sound(result) }

  // If there's room for all, it has the starts that they need and no others.
  claim if budget >= 256 + 2 * prefixes.size { is_just(result, needed_starts(prefixes)) }

  var divider = Divider(single_bytes(), budget)
  for at, prefix in prefixes {
    invariant if budget >= 256 + 2 * prefixes.size {
      divider.cuts.size == needed_starts(prefixes[..at]).size and every start: List<u8> {
        divider.cuts.has(start) == needed_starts(prefixes[..at]).has(start)
      }
    }

    divider.add(prefix)
  }

  divider.starts()
}

fn single_bytes() -> List<List<u8>> {
  claim is_sound(result) and result.size == 256
  claim is_just(result, needed_starts([]))

  List.filled_by(min_count, byte => [u8(byte)])
}

// Makes a division one prefix at a time.
pub type Divider { pub readonly budget: Int, pub readonly cuts: Set<List<u8>> }
  claim @cuts.size <= @budget
  claim every cut in @cuts { 1 <= cut.size <= max_start_size }
  claim every byte in 0..256 { @cuts.has([u8(byte)]) }

// Begins with the starts of a division, and keeps them all.
pub fn Divider.new(starts: [List<u8>], budget: Int) -> Divider {
  require starts.size <= budget
  proved require is_sound(starts)

  claim result.budget == budget and result.cuts.size == starts.size
  claim every start: List<u8> { result.cuts.has(start) == starts.has(start) }

  Divider { budget, cuts: Set.of(starts) }
}

// Gives a prefix ranges of its own, if they fit.
pub fn Divider.add(edit self, prefix: [u8]) {
  require prefix.size <= max_start_size

  // A prefix's keys are cut off on both sides, but neighbors can share a cut.
  end = prefix_end(prefix) else copy prefix
  fits = @cuts.size + 2 <= @budget
    or @cuts.size + Int(not @cuts.has(prefix)) + Int(end != prefix and not @cuts.has(end))
      <= @budget
  if fits and not prefix.is_empty() {
    @cuts.add(prefix)
    @cuts.add(end)
  }
}

pub fn Divider.is_full(self) -> Bool { @cuts.size == @budget }

pub fn Divider.starts(self) -> List<List<u8>> {
  claim result.size <= @budget
  claim if result.size <= max_count { is_sound(result) }
  claim result.size == @cuts.size
    and every start: List<u8> { result.has(start) == @cuts.has(start) }

  starts = @cuts.keys().sorted_by(start => start[..])
  starts
}
