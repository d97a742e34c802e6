// Counts how often a sample uses each range and prefix, and works out what it costs to encode.

import ./codes { Length }
import ./finder { Finder }
import ./ranges
import ./splits { Split }

// Each step of encoding counts as this many bits, for its time and for rounding its code's length.
pub const step_cost = 1.0

// This many of a prefix's uses are put down to chance, and aren't expected of other keys.
pub const chance_uses = 1

// Several ranges have the same prefix if a longer one cuts its keys in two.
pub data Prefix { bytes_at: Size, size: Size, uses: Size = 0 }

// How the sample is split by one set of ranges.
pub type Survey {
  pub readonly finder: Finder,
  pub readonly prefixes: List<Prefix>,
  // The prefixes, end to end. That's quicker to read than the starts, which are scattered.
  bytes: List<u8>,
  // Each range's position in `prefixes`.
  pub readonly prefix_ids: List<u32>,
  pub readonly steps: Size,
  // The codes that suit the sample.
  pub readonly lengths: List<Length>,
  // The sample's bits under those codes plus the cost of its steps, in all and for each key.
  pub readonly cost: F64,
  pub readonly mean_key_cost: F64,
}

// Brings the split up to date, from `old_starts` to `starts`, and surveys it.
pub fn Survey.new(
  starts: [List<u8>],
  sample: [[u8]],
  old_starts: [List<u8>],
  edit split: Split,
) -> Survey {
  proved require ranges.is_sound(starts)

  // Stet can't prove an importer's constant that finds common prefixes in a `List.filled_by`, or
  // that calls `parallel.both_complete`. So this is a loop, and the finder isn't made beside it.
  var sizes = List<u8>()
  for range in 0..starts.size { sizes.push(u8(ranges.prefix_of(starts, range).size)) }
  (finder, prefix_ids) = (Finder(starts), number_prefixes(starts, sizes))

  var prefixes = List<Prefix>(), bytes = List<u8>()
  for range, id in prefix_ids {
    if id == prefixes.size {
      prefixes.push(Prefix { bytes_at: bytes.size, size: sizes[range] })
      bytes.extend(starts[range][..sizes[range]])
    }
  }

  if starts != old_starts {
    split.update(sample, splits.fates_of(old_starts, starts, sizes), prefix_ids, finder)
  }

  for range, count in split.range_uses { prefixes[prefix_ids[range]].uses += count }
  lengths = lengths_for(split.range_uses)
  cost = cost_of(split.range_uses, lengths)
  Survey {
    finder,
    prefixes,
    bytes,
    prefix_ids,
    steps: split.range_uses.sum(),
    lengths,
    cost,
    mean_key_cost: cost / F64(sample.size),
  }
}

pub fn Survey.prefix_bytes(self, id: Size) -> [u8] {
  @bytes[@prefixes[id].bytes_at..][..@prefixes[id].size]
}

// Returns an id for each range's prefix, given their sizes. Each new prefix gets the next id.
//
// It's a loop because Stet can't prove an importer's constant that finds common prefixes in a
// `List.filled_by`.
fn number_prefixes(starts: [List<u8>], sizes: [u8]) -> List<u32> {
  // A prefix's keys are all together, so it can only come again while the ranges start with it.
  // `open` has the ids of those that still do, by their sizes.
  var open = List<u32>(), count = u32(0), ids = List<u32>()
  for range in 0..starts.size {
    if range > 0 {
      open.truncate(starts[range].common_prefix(starts[range - 1]).size + 1)
    }

    size = Int(sizes[range])
    open.grow_to(size + 1, no_id)
    if open[size] == no_id { (open[size], count) = (count, count + 1) }
    ids.push(open[size])
  }

  ids
}

const no_id = u32.max_value()

// A range that the sample never used counts as a quarter of a use, since other keys will need it.
// The end of a key is never written, so its code can be as long as suits the others.
fn lengths_for(range_uses: [Size]) -> List<Length> {
  codes.lengths_for([Size(0)] + range_uses.map(count => Size(4 * count + 1)))
}

fn cost_of(range_uses: [Size], lengths: [Length]) -> F64 {
  var bits = 0
  for range, count in range_uses { bits += count * lengths[range + 1] }
  F64(bits) + step_cost * F64(range_uses.sum())
}
