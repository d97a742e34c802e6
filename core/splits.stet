// Splits a sample into the ranges that would encode it, and counts which prefixes follow which.
//
// Most ranges last from one round of training to the next. So each step is kept, and the next round
// only searches where a step's range has changed, until it's back in line with the old steps.

import ./finder { Finder }
import ./ranges

// Work is shared among the cores in this many parts. The answers don't depend on it.
pub const part_count = 4

pub type Split {
  parts: List<Part>,
  // Until the first update, the steps are just the bytes, so only their pairs are kept.
  byte_pairs: List<BytePair>?,
  pub readonly range_uses: List<Size>,
}

data BytePair { count: Size = 0, position: Size = 0 }

// Some of the sample's keys, which are those from `from` up to `to`.
data Part {
  from: Size,
  to: Size,
  // The ranges of each key and then a mark for its end, which is the count of ranges.
  // The next round writes its own in `spare`.
  steps: List<u32> = [],
  spare: List<u32> = [],
  range_uses: List<Size> = [],
  // Each step's position, above the id of its prefix. They're grouped by the prefix of the step
  // before, and `ends` says where each group ends.
  followers: List<Int> = [],
  ends: List<Size> = [],
}

// What becomes of an old range: the size of its prefix, and the new range, if any, that has all its
// keys and that prefix.
pub data Fate { size: u8, to: u32? }

// There's an id for each range at most, and one for the end of a key.
const id_bits = 21

// Starts with the smallest division, whose ranges are the bytes.
pub fn Split.new(sample: [[u8]]) -> Split {
  var uses = [Size(0); 256], pairs = List.filled(1 << 16, BytePair {}), position = 0
  for key in sample {
    for byte in key { uses[byte] += 1 }
    for i in 1..key.size {
      edit pair = pairs[key.load_be16(i - 1)]
      if pair.count == 0 { pair.position = position + i }
      pair.count += 1
    }

    position += key.size
  }

  parts = List.filled_by(part_count, part => {
    Part { from: sample.size * part / part_count, to: sample.size * (part + 1) / part_count }
  })

  Split { parts, byte_pairs: pairs, range_uses: copy uses[..] }
}

// Splits the sample by new starts, in place of the old ones.
pub fn Split.update(edit self, sample: [[u8]], fates: [Fate], prefix_ids: [u32], finder: Finder) {
  count = prefix_ids.size
  ids = prefix_ids + [u32(count)]
  @byte_pairs = none
  @parts.parallel_each((_, edit part) => {
    keys = sample[part.from..part.to]
    if part.steps.is_empty() {
      part.split(keys, finder, count)
    } else {
      part.split_again(keys, fates, finder, count)
    }

    part.group(ids)
  })

  @range_uses = List.filled_by(count, range => Size(@parts.sum(part => part.range_uses[range])))
}

// Returns what becomes of each old range, given the sizes of the new ones' prefixes.
//
// It's a loop because Stet can't prove an importer's constant that orders bytes in a
// `List.filled_by`.
pub fn fates_of(old_starts: [List<u8>], starts: [List<u8>], sizes: [u8]) -> List<Fate> {
  var range = 0, fates = List<Fate>()
  for i in 0..old_starts.size {
    while range + 1 < starts.size and starts[range + 1] <= old_starts[i] { range += 1 }
    is_whole = range + 1 == starts.size
      or (i + 1 < old_starts.size and old_starts[i + 1] <= starts[range + 1])
    size = u8(ranges.prefix_of(old_starts, i).size)
    fates.push(Fate { size, to: if is_whole and sizes[range] == size { u32(range) } else { none } })
  }

  fates
}

simd fn Part.split(edit self, keys: [[u8]], finder: Finder, range_count: Size) {
  var steps = List<u32>(), uses = List.filled(range_count, Size(0))
  for key in keys {
    finder.split(key, range => {
      steps.push(u32(range))
      uses[range] += 1
    })

    steps.push(u32(range_count))
  }

  (@steps, @range_uses) = (steps, uses)
}

simd fn Part.split_again(
  edit self,
  keys: [[u8]],
  fates: [Fate],
  finder: Finder,
  range_count: Size,
) {
  var steps = @spare.take(), uses = List.filled(range_count, Size(0)), passed = 0
  steps.clear()
  steps.reserve_exact(@steps.size)
  old_steps = @steps[..]
  for key in keys {
    var at: Size = 0
    while at < key.size {
      fate = fates[old_steps[passed]]
      if fate.to is some(range) {
        steps.push(range)
        uses[range] += 1
        at += fate.size
        passed += 1
        continue
      }

      var old_at = at
      loop {
        (range, size) = finder.find(key, at)
        steps.push(u32(range))
        uses[range] += 1
        at += size
        while old_at < at {
          old_at += fates[old_steps[passed]].size
          passed += 1
        }

        if old_at == at { break }
      }
    }

    steps.push(u32(range_count))
    passed += 1
  }

  @spare = replace(edit @steps, steps)
  @range_uses = uses
}

// This is a counting sort. The steps that follow the end of a key make the last group.
simd fn Part.group(edit self, prefix_ids: [u32]) {
  var ends = List.filled(prefix_ids.size, Size(0))
  for range, count in @range_uses { ends[prefix_ids[range] + 1] += count }
  for id in 1..ends.size { ends[id] += ends[id - 1] }
  @followers.grow_to(@steps.size, 0)

  edit followers = @followers[..]
  var previous = prefix_ids[prefix_ids.size - 1]
  for position, range in @steps {
    id = prefix_ids[range]
    followers[ends[previous]] = (position << id_bits) + id
    ends[previous] += 1
    previous = id
  }

  @ends = ends
}

// How often a prefix came after another, and how far into the sample it first did.
pub data Follower { id: u32, count: Size, position: Size }

// Scratch space for counting followers, with an item for each id.
pub type Tally { counts: List<Size>, ids: List<u32>, positions: List<Size> }

pub fn Split.new_tally(self) -> Tally {
  size = @range_uses.size + 2
  Tally { counts: List.filled(size, 0), ids: List.filled(size, 0), positions: List.filled(size, 0) }
}

// Visits the prefixes that come after this one more than `min_count` times.
pub inline fn Split.each_follower(
  self,
  id: Size,
  min_count: Size,
  edit tally: Tally,
  visit: fn(Follower),
) {
  if @byte_pairs is some(pairs) {
    for next, pair in pairs.chunk(id, 256) {
      if pair.count > min_count {
        visit(Follower { id: u32(next), count: pair.count, position: pair.position })
      }
    }

    return
  }

  edit counts = tally.counts[..]
  edit ids = tally.ids[..]
  edit positions = tally.positions[..]

  // New ids are hard to predict, so each is written down, and only kept if it's new.
  var size = 0, offset = 0
  for part in @parts {
    for follower in part.followers[if id == 0 { 0 } else { part.ends[id - 1] }..part.ends[id]] {
      next = follower & ((1 << id_bits) - 1)
      ids[size] = u32(next)
      positions[size] = offset + (follower >> id_bits)
      size += Int(counts[next] == 0)
      counts[next] += 1
    }

    offset += part.steps.size
  }

  counts[@range_uses.size] = 0
  var kept = 0
  for i in 0..size {
    next = ids[i]
    (ids[kept], positions[kept]) = (next, positions[i])
    is_kept = counts[next] > min_count
    counts[next] *= Int(is_kept)
    kept += Int(is_kept)
  }

  for i in 0..kept {
    visit(Follower { id: ids[i], count: replace(edit counts[ids[i]], 0), position: positions[i] })
  }
}
