// Finds the long beginnings that a sample's keys share, such as those that hold a tenant's id, and
// chooses those that are worth learning.
//
// Training would otherwise build each one up from its pieces. The pieces of many can fill the
// budget before they're joined, though the whole beginnings would fit.

import random

import ./ranges
import ./surveys { Survey, chance_uses, step_cost }

// Training soon learns a shorter run than this by joining prefixes.
pub const min_run = 8

// Long beginnings make encoding search deeper, so they have to save this share of the cost.
pub const least_gain = 0.05

// A beginning can need one entry where its keys start, and another where they end.
const entries_per_beginning = 2

// A long beginning, and what it would have saved when it was found. That's never estimated again,
// so it keeps its entries even if longer prefixes take all its uses. Other keys will still need it.
pub data Offer { bytes: List<u8>, saving: F64 }

// Returns as many of the keys' long beginnings as there are entries for, with the one that would
// save most first. It returns none of them if they'd save little, or if those with no room would
// save more, since keys that are left in pieces are then slower to encode.
pub fn worth_learning(keys: [[u8]], survey: Survey, spare_entries: Size) -> List<Offer> {
  room = spare_entries / entries_per_beginning
  if room == 0 { return [] }
  var offers = of(keys).filter_map(beginning => {
    saving = beginning.saving(survey)
    if saving > 0.0 { Offer { bytes: copy beginning.bytes(), saving } } else { none }
  })

  offers.sort_by(offer => (-offer.saving, offer.bytes[..]))
  left_out = offers.split_off(min(room, offers.size)).sum(offer => offer.saving)
  gained = offers.sum(offer => offer.saving)
  least = least_gain * survey.mean_key_cost * F64(keys.size)
  if gained < least or gained < left_out { [] } else { offers }
}

// Guesses whether any are worth learning, from about one key in 16, but not under about 1,000.
// Those are drawn at random, since a sample can go round in cycles.
pub fn seem_worth_learning(sample: [[u8]], survey: Survey, spare_entries: Size) -> Bool {
  var rng = random.new(1)
  few = sample.filter(_ => rng.below((sample.size / 1000).clamp(1, 16)) == 0)
  not worth_learning(few, survey, spare_entries).is_empty()
}

// `count` keys start with the first `size` bytes of `key`, which is the greatest of them. No other
// key has even the first `from`, so the run of bytes from there on says nothing new.
pub data Beginning { key: [u8], from: Size, size: Size, count: Size }

pub fn Beginning.bytes(self) -> [u8] { @key[..@size] }

// Estimates the bits that are saved if the steps inside the run are no longer taken. A key's first
// step is taken in any case.
fn Beginning.saving(self, survey: Survey) -> F64 {
  var at = 0, bits = 0.0
  while at < @size {
    (range, size) = survey.finder.find(@key, at)
    if at >= max(@from, 1) and at + size <= @size {
      uses = survey.prefixes[survey.prefix_ids[range]].uses
      bits += (F64(survey.steps) / F64(uses)).log2() + step_cost
    }

    at += size
  }

  bits * F64(@count - chance_uses)
}

// The sorted keys from `first` on share this many bytes, as far as they've been read.
data Group { first: Size, size: Int }

// Returns each beginning that ends with a long run, and goes as far as its keys agree and a prefix
// can. A key that's only repeated isn't one, since learning it would help no other key.
fn of(sample: [[u8]]) -> List<Beginning> {
  // Stet can't prove an importer's constant that calls `parallel.sort_owned`. So the quarters are
  // sorted on several cores by hand, and the last sort only has to merge them.
  var quarters = sample.chunks(sample.size / 4 + 1).map(quarter => copy quarter)
  quarters.parallel_each((_, edit quarter) => quarter.sort())
  keys = quarters.flatten().sorted()

  // Each open group is inside the one before it, and the first stands for no group.
  var found = List<Beginning>(), open: List<Group> = [Group { first: 0, size: -1 }]
  for i, key in keys {
    head = key.first_items(ranges.max_start_size)
    shared = keys.get(i + 1).map(next => Int(head.common_prefix(next).size)) else -1
    var first = i
    while open[open.size - 1].size > shared {
      group = open.remove(open.size - 1)
      first = group.first
      from = max(shared, open[open.size - 1].size) + 1
      if group.size - from >= min_run and keys[first] != key {
        found.push(Beginning { key, from, size: group.size, count: i + 1 - first })
      }
    }

    if open[open.size - 1].size < shared { open.push(Group { first, size: shared }) }
  }

  found
}
