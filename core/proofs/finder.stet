// Why words sort as their keys do, and why each node leads a key toward its range.

part of finder

// The word for a key's bytes from `at` on.
spec fn word_of(key: [u8], at: Int) -> u64 {
  opaque

  claim 1 <= result < top_word

  (u64(byte_at(key, at)) << 56)
    | (u64(byte_at(key, at + 1)) << 48)
    | (u64(byte_at(key, at + 2)) << 40)
    | (u64(byte_at(key, at + 3)) << 32)
    | (u64(byte_at(key, at + 4)) << 24)
    | (u64(byte_at(key, at + 5)) << 16)
    | (u64(byte_at(key, at + 6)) << 8)
    | u64(min(max(key.size - at, 1), 8))
}

spec fn word_byte(word: u64, i: Int) -> u8 {
  if 0 <= i < 8 { u8.wrap(word >> (56 - 8 * i)) } else { 0 }
}

proof fn byte_of_word(key: [u8], at: Int, i: Int) {
  require 0 <= at < key.size, 0 <= i <= stride

  claim word_byte(word_of(key, at), i)
    == if i < stride { Int(byte_at(key, at + i)) } else { min(key.size - at, 8) }
}

proof fn tail_makes_word(key: [u8], left: Int, tail: u64) {
  require 1 <= left <= stride, left <= key.size
  require every k in 0..8 { u8.wrap(tail >> (8 * k)) == byte_at(key, key.size - 1 - k) }

  spec word = (tail <<% (64 - 8 * left)) | u64(left)
  spec expected = word_of(key, key.size - left)
  claim word == expected

  if word == expected { return }
  i = first_different_byte(min(word, expected), max(word, expected))
  byte_of_word(key, key.size - left, i)
  byte_of_tail(tail, left, i)
}

proof fn byte_of_tail(tail: u64, left: Int, i: Int) {
  require 1 <= left <= stride, 0 <= i <= stride

  claim word_byte((tail <<% (64 - 8 * left)) | u64(left), i)
    == if i < left {
      u8.wrap(tail >> (8 * (left - 1 - i)))
    } else if i < stride {
      0
    } else {
      u8(left)
    } by bits
}

// The first byte at which two words differ.
spec fn first_different_byte(low: u64, high: u64) -> Int {
  opaque

  require low < high

  claim 0 <= result < 8 and word_byte(low, result) < word_byte(high, result)
  claim every i in 0..8 { i >= result or word_byte(low, i) == word_byte(high, i) }

  (low ^ high).leading_zeros() >> 3
}

proof fn words_sort(a: [u8], b: [u8], stem: [u8]) {
  require extends(a, stem), extends(b, stem), word_of(a, stem.size) < word_of(b, stem.size)

  claim a.less(b)

  depth = stem.size
  i = first_different_byte(word_of(a, depth), word_of(b, depth))
  byte_of_word(a, depth, i)
  byte_of_word(b, depth, i)
  common = ranges.common_size(a, b)
  if common - depth < i {
    byte_of_word(a, depth, common - depth)
    byte_of_word(b, depth, common - depth)
  }
}

// A word says whether its key goes on, and if it does, has its next seven bytes.
proof fn word_has_stem(key: [u8], stem: [u8]) {
  require extends(key, stem)

  spec word = word_of(key, stem.size)
  claim (word_byte(word, stride) == 8) == (key.size > stem.size + stride)
  claim if key.size > stem.size + stride { extends(key, longer_stem(stem, word)) }

  byte_of_word(key, stem.size, stride)
  if key.size <= stem.size + stride { return }
}

spec fn longer_stem(stem: [u8], word: u64) -> [u8] {
  opaque

  claim result.size == stem.size + stride and extends(result, stem)

  stem + range_list(0, stride).map(i => word_byte(word, i))
}

proof fn short_words_differ(a: [u8], b: [u8], stem: [u8]) {
  require extends(a, stem), extends(b, stem), a.size <= stem.size + stride
  require word_of(a, stem.size) == word_of(b, stem.size)

  claim a == b

  byte_of_word(a, stem.size, stride)
  byte_of_word(b, stem.size, stride)
}

spec fn stem_of(starts: [List<u8>], from: Int, depth: Int) -> [u8] {
  if 0 <= from < starts.size and 0 <= depth <= starts[from].size {
    starts[from][..depth]
  } else {
    []
  }
}

// Whether these are just the starts that extend the stem.
spec fn is_group(starts: [List<u8>], from: Int, to: Int, stem: [u8]) -> Bool {
  opaque

  claim if result {
    0 <= from < to <= starts.size and (from > 0 or stem.size == 0)
  }

  0 <= from < to <= starts.size
    and (from > 0 or stem.size == 0)
    and every i in 0..starts.size { extends(starts[i], stem) == (from <= i < to) }
}

proof fn member(starts: [List<u8>], from: Int, to: Int, stem: [u8], i: Int) {
  require is_group(starts, from, to, stem)

  claim (0 <= i < starts.size and extends(starts[i], stem)) == (from <= i < to)
}

// The word of the start at `i`, or one above all others if that's not in the stem's node.
spec fn limit_at(starts: [List<u8>], i: Int, stem: [u8]) -> u64 {
  if 0 <= i < starts.size and extends(starts[i], stem) {
    word_of(starts[i], stem.size)
  } else {
    top_word
  }
}

proof fn limits_ascend(starts: [List<u8>], from: Int, to: Int, stem: [u8], i: Int, j: Int) {
  require ranges.is_sound(starts), is_group(starts, from, to, stem), from <= i <= j

  claim limit_at(starts, i, stem) <= limit_at(starts, j, stem)

  if j < to and word_of(starts[j], stem.size) < word_of(starts[i], stem.size) {
    words_sort(starts[j], starts[i], stem)
  }
}

// The starts that have one word are a single short one, or else a group.
proof fn run_is_found(starts: [List<u8>], first: Int, end: Int, stem: [u8], from: Int, to: Int) {
  require ranges.is_sound(starts), is_group(starts, first, end, stem), first <= from < to <= end

  spec word = word_of(starts[from], stem.size)

  require from == first or limit_at(starts, from - 1, stem) < word
  require word_of(starts[to - 1], stem.size) == word
  require to == end or word_of(starts[to], stem.size) != word

  claim extends(starts[to - 1], stem) and word < limit_at(starts, to, stem)
  claim if starts[from].size <= stem.size + stride {
    to == from + 1
  } else {
    word_byte(word, stride) == 8
      and stem_of(starts, from, stem.size + stride) == longer_stem(stem, word)
      and is_group(starts, from, to, longer_stem(stem, word))
  }

  limits_ascend(starts, first, end, stem, from, to)
  if starts[from].size <= stem.size + stride {
    short_words_differ(starts[from], starts[to - 1], stem)
    return
  }

  word_has_stem(starts[from], stem)
  ranges.first_start_is_zero(starts)
  prove every i in 0..starts.size {
    extends(starts[i], longer_stem(stem, word)) == (from <= i < to)
  } by {
    if from <= i < to {
      limits_ascend(starts, first, end, stem, from, i)
      limits_ascend(starts, first, end, stem, i, to - 1)
      word_has_stem(starts[i], stem)
    } else if extends(starts[i], longer_stem(stem, word)) {
      if i < from {
        limits_ascend(starts, first, end, stem, i, from - 1)
      } else {
        limits_ascend(starts, first, end, stem, to, i)
      }
    }
  }
}

// The word of the slot that has to come next.
spec fn Slot.limit(self, starts: [List<u8>], stem: [u8]) -> Int {
  if @size == 0 { @word + 1 } else { limit_at(starts, @target.at + 1, stem) }
}

// Whether this slot suits the keys that extend the stem, and have a word from its own up to its
// limit.
spec fn Slot.is_right(self, starts: [List<u8>], stem: [u8]) -> Bool {
  opaque

  claim if result { @word <= @limit(starts, stem) }

  if @size == 0 {
    return word_byte(@word, stride) == 8 and @stem == longer_stem(stem, @word)
  }

  if @target.at >= starts.size { return false }
  start = starts[@target.at]
  has_prefix_size(starts, @target.at, @size)
    and @word <= @limit(starts, stem)
    and if extends(start, stem) {
      word_of(start, stem.size) + Int(start.size > stem.size + stride) <= @word
    } else {
      not stem.less(start) and @limit(starts, stem) < top_word
    }
}

proof fn below_is_right(starts: [List<u8>], from: Int, to: Int, stem: [u8], slot: Slot) {
  require ranges.is_sound(starts), is_group(starts, from, to, stem), from > 0
  require slot.word == 0, slot.target.at == from - 1
  require slot.size > 0, has_prefix_size(starts, from - 1, slot.size)

  claim slot.is_right(starts, stem)

  ranges.outsider_decides(starts[from], stem, starts[from - 1])
}

proof fn Slot.suits(self, starts: [List<u8>], stem: [u8], key: [u8]) {
  require ranges.is_sound(starts), @is_right(starts, stem), extends(key, stem)
  require @word <= word_of(key, stem.size) < @limit(starts, stem)

  claim if @size == 0 {
    extends(key, @stem) and @stem.size == stem.size + stride
  } else {
    ranges.is_in_range(starts, @target.at, key) and has_prefix_size(starts, @target.at, @size)
  }

  word_has_stem(key, stem)
  if @size == 0 { return }
  start = starts[@target.at]
  prove not key.less(start) by {
    if not extends(start, stem) {
      ranges.outsider_decides(key, stem, start)
    } else if word_of(start, stem.size) < word_of(key, stem.size) {
      words_sort(start, key, stem)
    } else {
      short_words_differ(start, key, stem)
    }
  }
}

// Whether the slots from `first` up to `end` are right, and leave no word out up to `limit`.
spec fn is_chain(
  starts: [List<u8>],
  slots: [Slot],
  first: Int,
  end: Int,
  stem: [u8],
  limit: Int,
) -> Bool {
  opaque

  decreases end - first

  claim if result { 0 <= first <= end <= slots.size }

  if not (0 <= first <= end <= slots.size) { return false }
  if first == end { return limit <= 1 }
  last = slots[end - 1]
  last.is_right(starts, stem)
    and last.limit(starts, stem) == limit
    and is_chain(starts, slots, first, end - 1, stem, last.word)
}

proof fn chain_at(
  starts: [List<u8>],
  slots: [Slot],
  first: Int,
  end: Int,
  stem: [u8],
  limit: Int,
  i: Int,
) {
  require is_chain(starts, slots, first, end, stem, limit), first <= i < end
  decreases end - first

  claim slots[i].is_right(starts, stem) and (i > first or slots[i].word <= 1)
  claim slots[i].limit(starts, stem) == if i + 1 < end { Int(slots[i + 1].word) } else { limit }

  if i < end - 1 {
    chain_at(starts, slots, first, end - 1, stem, slots[end - 1].word, i)
  }
}

spec fn is_node(starts: [List<u8>], slots: [Slot], first: Int, count: Int, stem: [u8]) -> Bool {
  opaque

  claim if result {
    0 <= first and 1 <= count and first + count + (window - 1) <= slots.size
  }

  end = first + count
  is_chain(starts, slots, first, end, stem, top_word)
    and count >= 1
    and end + (window - 1) <= slots.size
    and every i in end..end + (window - 1) { slots[i].word == top_word }
}

// Whether slots have only been added, or been told where their nodes are.
spec fn keeps_shape(before: [Slot], after: [Slot]) -> Bool {
  opaque

  claim if result { before.size <= after.size }

  before.size <= after.size and every i in 0..before.size { before[i].is_like(after[i]) }
}

spec fn Slot.is_like(self, other: Slot) -> Bool {
  @word == other.word
    and @size == other.size
    and @stem == other.stem
    and (@size == 0 or @target == other.target)
}

proof fn chain_stays(
  starts: [List<u8>],
  before: [Slot],
  after: [Slot],
  first: Int,
  end: Int,
  stem: [u8],
  limit: Int,
) {
  require is_chain(starts, before, first, end, stem, limit), keeps_shape(before, after)
  decreases end - first

  claim is_chain(starts, after, first, end, stem, limit)

  if first == end { return }
  chain_stays(starts, before, after, first, end - 1, stem, before[end - 1].word)
}

proof fn node_stays(
  starts: [List<u8>],
  before: [Slot],
  after: [Slot],
  first: Int,
  count: Int,
  stem: [u8],
) {
  require is_node(starts, before, first, count, stem), keeps_shape(before, after)

  claim is_node(starts, after, first, count, stem)

  chain_stays(starts, before, after, first, first + count, stem, top_word)
}

spec fn is_linked(starts: [List<u8>], slots: [Slot], slot: Slot) -> Bool {
  slot.stem.size == 0 or is_node(starts, slots, slot.target.at, slot.target.count, slot.stem)
}

// Whether each slot that should lead to a node does, unless its group is still waiting.
spec fn are_linked(starts: [List<u8>], slots: [Slot], groups: [Group]) -> Bool {
  opaque

  every i in 0..slots.size { is_linked(starts, slots, slots[i]) or is_awaited(groups, i) }
}

spec fn is_awaited(groups: [Group], slot: Int) -> Bool {
  opaque

  any group in groups { group.parent == slot }
}

spec fn Group.is_waiting(self, starts: [List<u8>], slots: [Slot]) -> Bool {
  stem = stem_of(starts, @from, @depth)
  is_group(starts, @from, @to, stem)
    and stem.size == @depth
    and @parent < slots.size
    and slots[@parent].size == 0
    and slots[@parent].stem == stem
}

spec fn are_waiting(starts: [List<u8>], slots: [Slot], groups: [Group]) -> Bool {
  opaque

  every group in groups { group.is_waiting(starts, slots) }
}

proof fn links_stay(starts: [List<u8>], before: [Slot], after: [Slot], groups: [Group]) {
  require are_linked(starts, before, groups), before.is_prefix_of(after)
  require every i in before.size..after.size { after[i].stem.size == 0 or is_awaited(groups, i) }

  claim are_linked(starts, after, groups) and keeps_shape(before, after)

  prove every i in 0..after.size {
    is_linked(starts, after, after[i]) or is_awaited(groups, i)
  } by {
    if i < before.size and before[i].stem.size > 0 and not is_awaited(groups, i) {
      node_stays(starts, before, after, before[i].target.at, before[i].target.count, before[i].stem)
    }
  }
}

proof fn slot_is_added(
  starts: [List<u8>],
  slots: [Slot],
  groups: [Group],
  first: Int,
  stem: [u8],
  slot: Slot,
) {
  require are_linked(starts, slots, groups), are_waiting(starts, slots, groups)
  require is_chain(starts, slots, first, slots.size, stem, slot.word)
  require slot.is_right(starts, stem), slot.stem.size == 0

  spec after = slots + [slot]
  claim are_linked(starts, after, groups) and are_waiting(starts, after, groups)
  claim is_chain(starts, after, first, after.size, stem, slot.limit(starts, stem))

  links_stay(starts, slots, after, groups)
  chain_stays(starts, slots, after, first, slots.size, stem, slot.word)
}

proof fn link_is_added(
  starts: [List<u8>],
  slots: [Slot],
  groups: [Group],
  first: Int,
  stem: [u8],
  slot: Slot,
  group: Group,
) {
  spec after = slots + [slot]

  require are_linked(starts, slots, groups), are_waiting(starts, slots, groups)
  require is_chain(starts, slots, first, slots.size, stem, slot.word)
  require slot.is_right(starts, stem), group.parent == slots.size, group.is_waiting(starts, after)

  claim are_linked(starts, after, groups + [group]) and are_waiting(starts, after, groups + [group])
  claim is_chain(starts, after, first, after.size, stem, slot.limit(starts, stem))

  links_stay(starts, slots, after, groups + [group])
  chain_stays(starts, slots, after, first, slots.size, stem, slot.word)
}

proof fn node_is_padded(
  starts: [List<u8>],
  before: [Slot],
  after: [Slot],
  groups: [Group],
  first: Int,
  stem: [u8],
) {
  require are_linked(starts, before, groups), are_waiting(starts, before, groups)
  require is_chain(starts, before, first, before.size, stem, top_word)
  require before.is_prefix_of(after), after.size == before.size + (window - 1)
  require every i in before.size..after.size {
    after[i].word == top_word and after[i].stem.size == 0
  }

  claim are_linked(starts, after, groups) and are_waiting(starts, after, groups)
  claim is_node(starts, after, first, before.size - first, stem)

  links_stay(starts, before, after, groups)
  chain_stays(starts, before, after, first, before.size, stem, top_word)
}

proof fn link_is_made(
  starts: [List<u8>],
  before: [Slot],
  after: [Slot],
  groups: [Group],
  done: Int,
) {
  require are_linked(starts, before, groups),
    are_waiting(starts, before, groups),
    0 <= done < groups.size

  spec parent = groups[done].parent

  require parent < before.size, after.size == before.size, before[parent].is_like(after[parent])
  require every i in 0..before.size { i == parent or identical(after[i], before[i]) }
  require is_linked(starts, before, after[parent])

  spec rest = groups.without(done)
  claim are_linked(starts, after, rest) and are_waiting(starts, after, rest)
  claim keeps_shape(before, after)

  prove every i in 0..after.size { is_linked(starts, after, after[i]) or is_awaited(rest, i) } by {
    if i != parent and is_awaited(groups, i) {} else if after[i].stem.size > 0 {
      node_stays(starts, before, after, after[i].target.at, after[i].target.count, after[i].stem)
    }
  }
}

// Whether `at` is the last of the root's words that isn't above all those with these high bytes.
spec fn is_entry(slots: [Slot], count: Int, high: Int, at: Int) -> Bool {
  0 <= at < count <= slots.size
    and (at == 0 or slots[at].word <= high << 48)
    and (at + 1 == count or high << 48 < slots[at + 1].word)
}

spec fn is_index(root: [u32], slots: [Slot], count: Int) -> Bool {
  opaque

  every high in 0..root.size { is_entry(slots, count, high, root[high]) }
}

spec fn has_columns(slots: [Slot], words: [u64], sizes: [u8], targets: [Target]) -> Bool {
  opaque

  words == slots.map(slot => slot.word)
    and sizes == slots.map(slot => slot.size)
    and targets == slots.map(slot => slot.target)
}

spec fn ascends(words: [u64], first: Int, end: Int) -> Bool {
  opaque

  0 <= first and end <= words.size and every i in first + 1..end { words[i - 1] <= words[i] }
}

proof fn pair_ascends(words: [u64], first: Int, end: Int, i: Int, j: Int) {
  require ascends(words, first, end), 0 <= first <= i <= j < end <= words.size
  decreases j

  claim words[i] <= words[j]

  if i < j { pair_ascends(words, first, end, i, j - 1) }
}

spec fn is_searchable(words: [u64], first: Int, count: Int, word: u64) -> Bool {
  0 <= first
    and 1 <= count
    and first + count + (window - 1) <= words.size
    and ascends(words, first, first + count + (window - 1))
    and words[first] <= word < words[first + count]
}

spec fn crossing(words: [u64], low: Int, high: Int, word: u64) -> Int {
  opaque

  require 0 <= low < high < words.size, words[low] <= word < words[high]
  decreases high

  claim low <= result < high and words[result] <= word < words[result + 1]

  if words[high - 1] <= word { high - 1 } else { crossing(words, low, high - 1, word) }
}

spec fn last_not_above(words: [u64], first: Int, count: Int, word: u64) -> Int {
  opaque

  require is_searchable(words, first, count, word)

  spec end = first + count + (window - 1)
  claim first <= result < first + count
  claim every i in first..end { (words[i] <= word) == (i <= result) }

  at = crossing(words, first, first + count, word)
  prove every i in first..end { (words[i] <= word) == (i <= at) } by {
    if i <= at {
      pair_ascends(words, first, end, i, at)
    } else {
      pair_ascends(words, first, end, at + 1, i)
    }
  }

  at
}

proof fn Finder.node_is_searchable(self, first: Int, count: Int, stem: [u8], word: u64) {
  require is_node(@starts.all, @slots, first, count, stem), 1 <= word < top_word

  claim is_searchable(@words, first, count, word)

  end = first + count
  chain_at(@starts.all, @slots, first, end, stem, top_word, first)
  prove every i in first + 1..end + (window - 1) { @words[i - 1] <= @words[i] } by {
    if i < end {
      chain_at(@starts.all, @slots, first, end, stem, top_word, i - 1)
    }
  }
}

proof fn Finder.root_is_searchable(self, word: u64) {
  require 1 <= word < top_word

  spec high = Int(word >> 48)
  spec first = Int(@root[high])
  spec last = Int(@root[high + 1])
  claim is_searchable(@words, first, last - first + 1, word) and last < @root_count

  @node_is_searchable(0, @root_count, [], word)
  prove is_entry(@slots, @root_count, high, first) and is_entry(@slots, @root_count, high + 1, last)
}

proof fn Finder.child_is_searchable(self, slot: Int, word: u64) {
  require 0 <= slot < @slots.size,
    slot < @targets.size,
    @slots[slot].stem.size > 0,
    1 <= word < top_word

  spec node = @targets[slot]
  claim is_node(@starts.all, @slots, node.at, node.count, @slots[slot].stem)
  claim is_searchable(@words, node.at, node.count, word)

  @node_is_searchable(node.at, node.count, @slots[slot].stem, word)
}

// Whether this slot, which was found by the word at `depth`, is right for the key from `at` on.
spec fn Finder.leads_on(self, slot: Int, key: [u8], at: Int, depth: Int) -> Bool {
  0 <= slot < @slots.size
    and slot < @words.size
    and 0 <= at < key.size
    and if @sizes[slot] == 0 {
      extends(key[at..], @slots[slot].stem)
        and at <= depth
        and @slots[slot].stem.size == depth - at + stride
    } else {
      ranges.is_in_range(@starts.all, @targets[slot].at, key[at..])
        and has_prefix_size(@starts.all, @targets[slot].at, @sizes[slot])
    }
}

proof fn Finder.slot_is_found(
  self,
  first: Int,
  count: Int,
  stem: [u8],
  slot: Int,
  key: [u8],
  at: Int,
) {
  require is_node(@starts.all, @slots, first, count, stem), first <= slot < first + count
  require 0 <= at < key.size, extends(key[at..], stem), slot + 1 < @words.size
  require @words[slot] <= word_of(key, at + stem.size) < @words[slot + 1]

  claim @leads_on(slot, key, at, at + stem.size)

  chain_at(@starts.all, @slots, first, first + count, stem, top_word, slot)
  @slots[slot].suits(@starts.all, stem, key[at..])
}
