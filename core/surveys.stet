// Counts how often a sample uses each range and prefix, and works out what it costs to encode.

import ./codes { Length }
import ./finder { Finder }
import ./ranges
import ./splits { Split }

// Each step of encoding counts as this many bits, for its time and for rounding its code's length.
pub const step_cost = 1.0

// This many of a prefix's uses are put down to chance, and aren't expected of other keys.
pub const chance_uses = 1

// Several ranges have the same prefix if a longer one cuts its keys in two.
pub data Prefix { bytes: [u8], uses: Size = 0 }

// How the sample is split by one set of ranges.
pub type Survey {
  pub readonly finder: Finder,
  range_uses: List<Size>,
  pub readonly prefixes: List<Prefix>,
  // Each range's position in `prefixes`.
  pub readonly prefix_ids: List<u32>,
  pub readonly steps: Size,
}

pub fn Survey.new(
  starts: [List<u8>],
  sample: [[u8]],
  old_starts: [List<u8>],
  edit split: Split,
) -> Survey {
  proved require ranges.is_sound(starts)

  var sizes = List<u8>()
  for range in 0..starts.size { sizes.push(u8(ranges.prefix_of(starts, range).size)) }
  (finder, prefix_ids) = (Finder(starts), number_prefixes(starts, sizes))

  var prefixes = List<Prefix>()
  for range, id in prefix_ids {
    if id == prefixes.size {
      prefixes.push(Prefix { bytes: starts[range][..sizes[range]] })
    }
  }

  if starts != old_starts {
    split.update(sample, splits.moves_between(old_starts, starts, sizes), prefix_ids, finder)
  }

  for range, count in split.range_uses { prefixes[prefix_ids[range]].uses += count }
  Survey {
    finder,
    steps: split.range_uses.sum(),
    range_uses: split.range_uses,
    prefixes,
    prefix_ids,
  }
}

// Returns an id for each range's prefix, given their sizes. Each new prefix gets the next id.
fn number_prefixes(starts: [List<u8>], sizes: [u8]) -> List<u32> {
  // A prefix's keys are all together, so it can only come again while the ranges start with it.
  // `open` has the ids of those that still do, by their sizes.
  var open = List<u32>(), count = u32(0), ids = List<u32>()
  for range in 0..starts.size {
    if range > 0 {
      open.truncate(starts[range].common_prefix(starts[range - 1]).size + 1)
    }

    size = Int(sizes[range])
    open.grow_to(size + 1, no_id)
    if open[size] == no_id { (open[size], count) = (count, count + 1) }
    ids.push(open[size])
  }

  ids
}

const no_id = u32.max_value()

// A range that the sample never used counts as a quarter of a use, since other keys will need it.
// The end of a key is never written, so its code can be as long as suits the others.
pub fn Survey.lengths(self) -> List<Length> {
  codes.lengths_for([Size(0)] + @range_uses.map(count => Size(4 * count + 1)))
}

// Returns the bits that the sample takes with these codes, and the cost of its steps.
pub fn Survey.cost(self, lengths: [Length]) -> F64 {
  var bits = 0
  for range, count in @range_uses { bits += count * lengths[range + 1] }
  F64(bits) + step_cost * F64(@steps)
}
