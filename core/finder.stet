// Finds the range that a key is in.
//
// The starts are kept in a tree that compares seven bytes at a time, as one number, called a word.
// A node is a sorted run of words, and a search takes the last one that isn't above the key's. That
// leads to a range, or to another node if some starts go on past the same seven bytes. The root is
// large, so the key's first two bytes say where in it to look.
//
// Each step of encoding has to wait for the size of the last one's prefix, so the layout keeps the
// path to that size short, and the size is kept apart from what isn't needed so soon.

import ./ranges

const stride = 7

// A search ends by comparing this many words at once, with no branches.
const window = 8

pub type Finder {
  // For each value of a key's first two bytes, the first of the root's words that it could need.
  root: List<u32>,
  words: List<u64>,
  // For each word, the size of its range's prefix, or 0 if it leads to a node.
  sizes: List<u8>,
  // For each word, its range, or the position and the size of its node.
  targets: List<Target>,
} where root.size == (1 << 16) + 1 and sizes.size == words.size and targets.size == words.size

data Target { at: u32, count: u32 = 0 }

// The starts from `from` up to `to`, which are the same in their first `depth` bytes.
data Group { from: Size, to: Size, depth: Size, parent: Size? }

data Slot { word: u64, size: u8 = 0, target: Target = Target { at: 0 } }

pub fn Finder.new(starts: [List<u8>]) -> Finder {
  var slots = List<Slot>(), root = List<u32>()
  var groups: List<Group> = [Group { from: 0, to: starts.size, depth: 0, parent: none }]
  while groups.pop() is some(group) {
    first = slots.size
    add_node(starts, group, edit slots, edit groups)
    if group.parent is some(parent) {
      slots[parent].target = Target { at: u32(first), count: u32(slots.size - first) }
    } else {
      root = index_root(slots)
    }

    // A window can reach past the end of its node, where it must find words above any key's.
    slots.grow_by(window - 1, Slot { word: u64.max_value() })
  }

  Finder {
    root,
    words: slots.map(slot => slot.word),
    sizes: slots.map(slot => slot.size),
    targets: slots.map(slot => slot.target),
  }
}

// Adds the node for a group, and a group for each node below it.
fn add_node(starts: [List<u8>], group: Group, edit slots: List<Slot>, edit groups: List<Group>) {
  // A key that's below all of the group's starts is in the range before them.
  if group.from > 0 { slots.push(slot_for(0, starts, group.from - 1)) }
  var from = group.from
  while from < group.to {
    word = word_of(starts[from][group.depth..])
    var to = from + 1
    while to < group.to and word_of(starts[to][group.depth..]) == word { to += 1 }
    if starts[from].size - group.depth <= stride {
      slots.push(slot_for(word, starts, from))
    } else {
      // Only keys with this very word go down. Greater ones are past all the starts that have it.
      groups.push(Group { from, to, depth: group.depth + stride, parent: slots.size })
      slots.push(Slot { word })
      slots.push(slot_for(word + 1, starts, to - 1))
    }

    from = to
  }
}

fn slot_for(word: u64, starts: [List<u8>], range: Size) -> Slot {
  Slot { word, size: u8(ranges.prefix_of(starts, range).size), target: Target { at: u32(range) } }
}

fn index_root(slots: [Slot]) -> List<u32> {
  var root = List<u32>()
  root.reserve_exact((1 << 16) + 1)
  for at, next in slots[1..] { root.grow_to(Int((next.word - 1) >> 48) + 1, u32(at)) }
  root.grow_to((1 << 16) + 1, u32(slots.size - 1))
  root
}

// Repeatedly finds the range of what's left of the key, visits it, and consumes its prefix.
pub inline fn Finder.split(self, key: [u8], visit: fn(Size)) {
  var at: Size = 0
  while at < key.size {
    (range, size) = @find(key, at)
    at += size
    visit(range)
  }
}

// Returns the range of the key's bytes from `at` on, and the size of its prefix.
pub inline fn Finder.find(self, key: [u8], at: Size) -> (Size, u8) {
  word = word_at(key, at)
  high = Int(word >> 48)
  var slot = search(@words, @root[high], Int(@root[high + 1]) - @root[high] + 1, word)
  var depth = at
  while @sizes[slot] == 0 {
    depth += stride
    node = @targets[slot]
    slot = search(@words, node.at, node.count, word_at(key, depth))
  }

  (@targets[slot].at, @sizes[slot])
}

// Returns the position of the last of `count` words that isn't above this one.
inline fn search(words: [u64], first: Int, count: Int, word: u64) -> Int {
  var at = first, left = count
  while left > window {
    half = left >> 1
    at += half & -Int(words[at + half] <= word)
    left -= half
  }

  // Two sums take half as long as one, since neither waits for the other. As loops, they'd be
  // vectorized, and their answer would come later.
  near = words[at..at + window]
  low = at + Int(near[1] <= word) + Int(near[2] <= word) + Int(near[3] <= word)
  high = Int(near[4] <= word) + Int(near[5] <= word) + Int(near[6] <= word) + Int(near[7] <= word)
  low + high
}

// A word has up to seven bytes, padded with zeros, and then their count, or 8 if more follow. So
// words sort as their keys do, and two keys only tie if they're equal or both go on.
fn word_of(key: [u8]) -> u64 { word_at(key, 0) }

inline fn word_at(key: [u8], at: Size) -> u64 {
  require at < key.size

  left = key.size - at
  if left > stride {
    (key.load_be64(at) & ~0xff) | 8
  } else {
    (tail_of(key) <<% (64 - 8 * left)) | u64(left)
  }
}

// Returns the last eight bytes as a number, so that nothing has to be read past its end.
inline fn tail_of(key: [u8]) -> u64 {
  if key.size >= 8 { return key.load_be64(key.size - 8) }
  if key.is_empty() { 0 } else { key.load_le64_padded().swap_bytes() >> (64 - 8 * key.size) }
}
