// Lemmas about a division's starts and prefixes.

part of ranges

// No start comes twice, so there are only 256 single bytes if none is missing.
proof fn singles_are_counted(starts: [List<u8>]) {
  require is_ascending(starts)

  claim has_every_byte(starts) == (starts.count(start => start.size == 1) == 256)

  singles_below(starts, 256)
}

proof fn singles_below(starts: [List<u8>], limit: Int) {
  require is_ascending(starts), 0 <= limit <= 256
  decreases limit

  spec count = starts.count(start => start.size == 1 and start[0] < limit)
  claim count <= limit
  claim (count == limit) == every byte in 0..limit { has_single(starts, byte) }

  if limit == 0 { return }
  singles_below(starts, limit - 1)
  one_more_single(starts, u8(limit - 1))
}

proof fn one_more_single(starts: [List<u8>], byte: u8) {
  require is_ascending(starts)

  claim starts.count(start => start.size == 1 and start[0] < byte + 1)
    == starts.count(start => start.size == 1 and start[0] < byte) + Int(has_single(starts, byte))
}

// The next single byte starts a range, so this one can't go past it.
proof fn ends_by_next_byte(starts: [List<u8>], range: Int) {
  require is_sound(starts),
    0 <= range < starts.size,
    starts[range].size > 0,
    starts[range][0] < 0xff

  spec next = [u8(starts[range][0] + 1)]
  claim range + 1 < starts.size and not next.less(starts[range + 1])

  has_byte(starts, starts[range][0] + 1)
}

pub proof fn has_byte(starts: [List<u8>], byte: Int) {
  require is_sound(starts), 0 <= byte < 256

  claim starts.has([u8(byte)])
}

pub proof fn range_has_prefix(starts: [List<u8>], range: Size, key: [u8]) {
  require range < starts.size, not key.less(starts[range])
  require range + 1 == starts.size or key.less(starts[range + 1])

  claim key.starts_with(starts[range][..prefix_size(starts, range)])

  if range + 1 < starts.size {
    prefix_is_shared(starts[range], starts[range + 1][..], key)
  } else {
    prefix_is_shared(starts[range], none, key)
  }
}

proof fn common_bytes_are_forced(start: [u8], end: [u8], size: Int) {
  require 0 <= size <= min(start.size, end.size), start[..size] == end[..size]
  decreases size

  claim forced_size(start, end) == size + forced_size(start[size..], end[size..])

  if size > 0 { common_bytes_are_forced(start[1..], end[1..], size - 1) }
}

// How many bytes two keys begin with in common.
pub spec fn common_size(a: [u8], b: [u8]) -> Int {
  opaque

  decreases a.size

  claim 0 <= result <= min(a.size, b.size)
    and a[..result] == b[..result]
    and (result == min(a.size, b.size) or a[result] != b[result])

  if a.size > 0 and b.size > 0 and a[0] == b[0] { 1 + common_size(a[1..], b[1..]) } else { 0 }
}

// The keys that extend a stem come straight after it, with no other among them.
pub proof fn outsider_decides(key: [u8], stem: [u8], outsider: [u8]) {
  require extends(key, stem), not extends(outsider, stem)

  claim key.less(outsider) == stem.less(outsider)
}

pub proof fn starts_ascend(starts: [List<u8>], i: Int, j: Int) {
  require is_sound(starts), 0 <= i <= j < starts.size

  claim i == j or starts[i].less(starts[j])
  claim 1 <= starts[i].size <= 255
}

pub proof fn first_start_is_zero(starts: [List<u8>]) {
  require is_sound(starts)

  claim starts.size > 0 and starts[0] == [0]
}

proof fn ends_its_keys(prefix: [u8], key: [u8]) {
  spec end = end_of(prefix)
  claim key.starts_with(prefix) == (not key.less(prefix) and (end.is_empty() or key.less(end)))
}

// A range that's among a prefix's keys is known to share all of it.
proof fn prefix_is_forced(start: [u8], end: [u8]?, prefix: [u8]) {
  require start.starts_with(prefix), is_within(start, start, end)
  require end_of(prefix).is_empty() or (end is some(limit) and not end_of(prefix).less(limit))
  decreases prefix.size

  claim prefix.size <= forced_size(start, end)

  if prefix.is_empty() { return }
  if end is some(limit) and limit[0] == start[0] {
    prefix_is_forced(start[1..], limit[1..], prefix[1..])
  } else {
    prefix_is_forced(start[1..], none, prefix[1..])
  }
}

proof fn is_needed(prefixes: [[u8]], start: List<u8>) {
  decreases prefixes.size

  claim needed_starts(prefixes).has(start)
    == (needed_starts([]).has(start)
      or (not start.is_empty()
        and any prefix in prefixes { start == prefix or start == end_of(prefix) }))

  if not prefixes.is_empty() { is_needed(prefixes[..prefixes.size - 1], start) }
}

pub proof fn same_prefixes_need_same_starts(a: [[u8]], b: [[u8]], x: [List<u8>], y: [List<u8>]) {
  require every prefix in a { prefix.is_empty() or b.has(prefix) }
  require every prefix in b { prefix.is_empty() or a.has(prefix) }
  require is_sound(x), is_just(x, needed_starts(a)), is_sound(y), is_just(y, needed_starts(b))

  claim x == y

  prove every start: List<u8> { x.has(start) == y.has(start) } by {
    is_needed(a, start)
    is_needed(b, start)
  }

  same_members_sorted(x, y, (low, high) => low.less(high))
}
