// Finds the range that a key is in.
//
// The starts are kept in a tree that compares seven bytes at a time, as one number, called a word.
// A node is a sorted run of words, and a search takes the last one that isn't above the key's. That
// leads to a range, or to another node if some starts go on past the same seven bytes. The root is
// large, so the key's first two bytes say where in it to look.
//
// Each step of encoding has to wait for the size of the last one's prefix, so the layout keeps the
// path to that size short, and the size is kept apart from what isn't needed so soon.

import ./ranges { extends, has_prefix_size }
import ./streams { byte_at }

part proofs/finder

const stride = 7

// A search ends by comparing this many words at once, with no branches.
const window = 8

// This is above any key's word. Claims use it, so it mustn't be a call, which an importer wouldn't
// take to return.
const top_word = u64.max_value()

pub type Finder {
  // For each value of a key's first two bytes, the first of the root's words that it could need.
  root: List<u32>,
  words: List<u64>,
  // For each word, the size of its range's prefix, or 0 if it leads to a node.
  sizes: List<u8>,
  // For each word, its range, or the position and the size of its node.
  targets: List<Target>,
  // What those were made from.
  pub readonly starts: ProofOnly<Starts>,
  slots: ProofOnly<List<Slot>>,
  root_count: ProofOnly<Size>,
} where root.size == (1 << 16) + 1 and sizes.size == words.size and targets.size == words.size
  claim ranges.is_sound(@starts.all) and is_node(@starts.all, @slots, 0, @root_count, [])
  claim is_index(@root, @slots, @root_count) and are_linked(@starts.all, @slots, [])
  claim has_columns(@slots, @words, @sizes, @targets)

pub data Starts { all: List<List<u8>> }

data Target { at: u32, count: u32 = 0 }

// The starts from `from` up to `to`, which are the same in their first `depth` bytes.
data Group { from: Size, to: Size, depth: Size, parent: Size }

data Slot {
  word: u64,
  size: u8 = 0,
  target: Target = Target { at: 0 },
  // If it leads to a node, what that node's starts begin with.
  stem: ProofOnly<List<u8>> = proof_only([]),
}

pub fn Finder.new(starts: [List<u8>]) -> Finder {
  proved require ranges.is_sound(starts)

  claim result.starts.all == starts

  var slots = List<Slot>(), groups = List<Group>()
  add_node(starts, 0, starts.size, 0, edit slots, edit groups)
  root_count = slots.size - (window - 1)
  root = index_root(slots, root_count)
  while not groups.is_empty() {
    // A slot only lacks its node while its group is waiting, so at the end none does.
    invariant are_linked(starts, slots, groups) and are_waiting(starts, slots, groups)

    spec before = slots
    add_child(starts, edit slots, edit groups)
    proof node_stays(starts, before, slots, 0, root_count, [])
  }

  Finder {
    root,
    words: slots.map(slot => slot.word),
    sizes: slots.map(slot => slot.size),
    targets: slots.map(slot => slot.target),
    starts: proof_only(Starts { all: starts }),
    slots: proof_only(slots),
    root_count: proof_only(root_count),
  }
}

// Adds the node for the last group, and has its parent lead there.
fn add_child(starts: [List<u8>], edit slots: List<Slot>, edit groups: List<Group>) {
  proved require ranges.is_sound(starts), not groups.is_empty()
  proved require are_linked(starts, slots, groups), are_waiting(starts, slots, groups)

  claim are_linked(starts, slots, groups) and are_waiting(starts, slots, groups)
  claim keeps_shape(old slots, slots)

  (first, last) = (slots.size, groups.size - 1)
  Group { from, to, depth, parent } = copy groups[last]
  add_node(starts, from, to, depth, edit slots, edit groups)
  spec unlinked = slots
  spec waiting = groups
  slots[parent].target = Target { at: u32(first), count: u32(slots.size - (window - 1) - first) }
  _ = groups.remove(last)
  proof link_is_made(starts, unlinked, slots, waiting, last)
}

// Adds the node for the starts from `first` up to `end`, and a group for each node below it.
fn add_node(
  starts: [List<u8>],
  first: Size,
  end: Size,
  depth: Size,
  edit slots: List<Slot>,
  edit groups: List<Group>,
) {
  spec stem = stem_of(starts, first, depth)
  proved require ranges.is_sound(starts), is_group(starts, first, end, stem), stem.size == depth
  proved require are_linked(starts, slots, groups), are_waiting(starts, slots, groups)

  claim (old slots).is_prefix_of(slots) and (old groups).is_prefix_of(groups)
  claim is_node(starts, slots, old slots.size, slots.size - (window - 1) - old slots.size, stem)
  claim are_linked(starts, slots, groups) and are_waiting(starts, slots, groups)

  // A key that's below all of the group's starts is in the range before them.
  proof ranges.first_start_is_zero(starts)
  if first > 0 {
    below = slot_for(0, starts, first - 1)
    proof below_is_right(starts, first, end, stem, below)
    slots.push(below)
  }

  var from = first
  while from < end {
    invariant is_chain(
      starts,
      slots,
      old slots.size,
      slots.size,
      stem,
      limit_at(starts, from, stem),
    )
    invariant from == first or limit_at(starts, from - 1, stem) < limit_at(starts, from, stem)
    invariant are_linked(starts, slots, groups) and are_waiting(starts, slots, groups)

    proof member(starts, first, end, stem, from)
    word = word_at(starts[from], depth)
    var to = from + 1
    while to < end and word_at(starts[to], depth) == word { to += 1 }

    proof run_is_found(starts, first, end, stem, from, to)
    if starts[from].size - depth <= stride {
      slot = slot_for(word, starts, from)
      proof slot_is_added(starts, slots, groups, old slots.size, stem, slot)
      slots.push(slot)
    } else {
      // Only keys with this very word go down. Greater ones are past all the starts that have it.
      group = Group { from, to, depth: depth + stride, parent: slots.size }
      down = Slot { word, stem: proof_only(stem_of(starts, from, depth + stride)) }
      proof link_is_added(starts, slots, groups, old slots.size, stem, down, group)
      groups.push(group)
      slots.push(down)
      past = slot_for(word + 1, starts, to - 1)
      proof slot_is_added(starts, slots, groups, old slots.size, stem, past)
      slots.push(past)
    }

    from = to
  }

  // A window can reach past the end of its node, where it must find words above any key's.
  spec unpadded = slots
  slots.grow_by(window - 1, Slot { word: top_word })
  proof node_is_padded(starts, unpadded, slots, groups, old slots.size, stem)
}

fn slot_for(word: u64, starts: [List<u8>], range: Size) -> Slot {
  proved require ranges.is_sound(starts), range < starts.size

  claim result.word == word and result.target.at == range and result.stem.size == 0
  claim result.size > 0 and has_prefix_size(starts, range, result.size)

  proof ranges.prefix_is_never_empty(starts, range)
  Slot { word, size: u8(ranges.prefix_of(starts, range).size), target: Target { at: u32(range) } }
}

fn index_root(slots: [Slot], count: Size) -> List<u32> {
  require 1 <= count <= slots.size

  claim is_index(result, slots, count)

  var root = List<u32>()
  root.reserve_exact((1 << 16) + 1)
  for at in 0..count - 1 {
    root.grow_to(Int((slots[at + 1].word - 1) >> 48) + 1, u32(at))
  }

  root.grow_to((1 << 16) + 1, u32(count - 1))
  root
}

// Repeatedly finds the range of what's left of the key, visits it, and consumes its prefix.
pub inline fn Finder.split(self, key: [u8], visit: fn(Size)) {
  var at: Size = 0
  while at < key.size {
    (range, size) = @find(key, at)
    at += size
    visit(range)
  }
}

// Returns the range of the key's bytes from `at` on, and the size of its prefix.
pub inline fn Finder.find(self, key: [u8], at: Size) -> (Size, u8) {
  require at < key.size

  claim ranges.is_in_range(@starts.all, result.0, key[at..])
  claim has_prefix_size(@starts.all, result.0, result.1)

  word = word_at(key, at)
  high = Int(word >> 48)
  proof @root_is_searchable(word)
  var slot = search(@words, @root[high], Int(@root[high + 1]) - @root[high] + 1, word)
  proof @slot_is_found(0, @root_count, [], slot, key, at)
  var depth = at
  while @sizes[slot] == 0 {
    invariant @leads_on(slot, key, at, depth)
    decreases key.size - depth

    depth += stride
    node = @targets[slot]
    spec stem = @slots[slot].stem
    proof @child_is_searchable(slot, word_of(key, depth))
    slot = search_below(@words, node.at, node.count, word_at(key, depth))
    proof @slot_is_found(node.at, node.count, stem, slot, key, at)
  }

  (@targets[slot].at, @sizes[slot])
}

// Like `search`, for a node below the root. A long start leads through nodes that only have its own
// word and one on each side, and keys seldom stray there. So a branch saves waiting for the words.
inline fn search_below(words: [u64], first: Int, count: Int, word: u64) -> Int {
  proved require is_searchable(words, first, count, word)

  claim first <= result < first + count and words[result] <= word < words[result + 1]

  if count == 3 and words[first + 1] == word and word < words[first + 2] { return first + 1 }
  search(words, first, count, word)
}

// Returns the position of the last of `count` words that isn't above this one.
inline fn search(words: [u64], first: Int, count: Int, word: u64) -> Int {
  proved require is_searchable(words, first, count, word)

  claim first <= result < first + count and words[result] <= word < words[result + 1]

  spec answer = last_not_above(words, first, count, word)
  var at = first, left = count
  while left > window {
    invariant first <= at <= answer < at + left <= first + count

    half = left >> 1
    prove half & -Int(words[at + half] <= word) == if at + half <= answer { half } else { 0 }
    at += half & -Int(words[at + half] <= word)
    left -= half
  }

  // Two sums take half as long as one, since neither waits for the other. As loops, they'd be
  // vectorized, and their answer would come later.
  near = words[at..at + window]
  low = at + Int(near[1] <= word) + Int(near[2] <= word) + Int(near[3] <= word)
  high = Int(near[4] <= word) + Int(near[5] <= word) + Int(near[6] <= word) + Int(near[7] <= word)
  low + high
}

// A word has up to seven bytes, padded with zeros, and then their count, or 8 if more follow. So
// words sort as their keys do, and two keys only tie if they're equal or both go on.
inline fn word_at(key: [u8], at: Size) -> u64 {
  require at < key.size

  claim result == word_of(key, at)

  left = key.size - at
  if left > stride { return (key.load_be64(at) & ~0xff) | 8 }

  tail = tail_of(key)
  proof tail_makes_word(key, left, tail)
  (tail <<% (64 - 8 * left)) | u64(left)
}

// Returns the last eight bytes as a number, so that nothing has to be read past its end.
inline fn tail_of(key: [u8]) -> u64 {
  claim every k in 0..8 { u8.wrap(result >> (8 * k)) == byte_at(key, key.size - 1 - k) }

  if key.size >= 8 { return key.load_be64(key.size - 8) }
  if key.is_empty() { 0 } else { key.load_le64_padded().swap_bytes() >> (64 - 8 * key.size) }
}
