// Chooses the ranges and the lengths of their codes from a sample of keys.
//
// Training goes in rounds. Each splits the sample with the ranges that it has, and estimates how
// many bits each prefix saves, and how many would be saved by joining two that follow each other.
// The next round's ranges are for the best of those. So prefixes can double in size in each round,
// and those that longer ones have replaced give their entries back. Some starts can be fixed, such
// as those of the caller's named prefixes, and every round has them.
//
// The pieces of many long beginnings can fill the budget before they're joined, though the whole
// beginnings would fit. So training looks for those once, and from then on they're candidates too.

import random

import ./beginnings { Beginning }
import ./candidates
import ./plans { Plan }
import ./ranges
import ./splits { Split }
import ./surveys { Survey, chance_uses, step_cost }

// These were chosen by the benchmark, which measures keys that aren't in the sample.
const rounds = 16

// By now the short prefixes are known, and show what a long beginning would save.
const looking_round = 5

// Long beginnings make encoding search deeper, so they have to save this share of the cost.
const least_gain = 0.05

// Returns a plan that has all the fixed starts. The sample decides the rest of the budget.
pub fn plan(sample: [[u8]], fixed: [List<u8>], budget: Int) -> Plan {
  proved require ranges.is_sound(fixed), fixed.size <= budget <= ranges.max_count

  claim result.starts.size <= budget
  claim ranges.is_sound(result.starts)
  claim every start in fixed { result.starts.has(start) }

  var starts = copy fixed
  var best = Plan { starts, lengths: [] }, best_cost = F64.infinity()

  // A split begins with a range for each byte, so the first survey has to bring it up to date.
  var split = Split(sample), previous = ranges.divide([], ranges.min_count)
  var long = List<Offer>(), has_looked = false
  for round in 0..=rounds {
    survey = Survey(starts, sample, previous, edit split)
    next = if round < rounds {
      candidates.next_starts(survey, split, long, fixed, budget)
    } else {
      copy starts
    }

    lengths = survey.lengths()

    // Training that ends early is far quicker than a look at every key, so it tries a few first.
    cost = survey.cost(lengths)
    var is_last = next == starts
    if not has_looked and (is_last or round == looking_round) {
      (key_cost, room) = (cost / F64(sample.size), (budget - fixed.size) / 2)
      if round == looking_round or not missed(survey, few_of(sample), key_cost, room).is_empty() {
        long = missed(survey, sample, key_cost, room)
      }

      (has_looked, is_last) = (true, is_last and long.is_empty())
    }

    // The estimates can be wrong, so a round can be worse than an earlier one.
    previous = replace(edit starts, next)
    if cost < best_cost {
      (best, best_cost) = (Plan { starts: previous, lengths }, cost)
    }

    if is_last { break }
  }

  best
}

// Returns about one key in 16, but not under about 1,000. They're drawn at random, since a sample
// can go round in cycles.
fn few_of(sample: [[u8]]) -> List<[u8]> {
  var rng = random.new(1)
  sample.filter(_ => rng.below((sample.size / 1000).clamp(1, 16)) == 0)
}

// A long beginning, and what it would have saved when it was found. That's never estimated again,
// so it keeps its entries even if longer prefixes take all its uses. Other keys will still need it.
pub data Offer { bytes: List<u8>, saving: F64 }

// Returns the long beginnings of these keys that would save most, given the mean cost of a key and
// how many there's room for. It returns none of them if they'd save little, or if those with no
// room would save more, since keys that are left in pieces are then slower to encode.
fn missed(survey: Survey, keys: [[u8]], key_cost: F64, room: Size) -> List<Offer> {
  if room == 0 { return [] }
  var offers = beginnings.of(keys).filter_map(beginning => {
    saving = saving_on(survey, beginning)
    if saving > 0.0 { Offer { bytes: copy beginning.bytes(), saving } } else { none }
  })

  offers.sort_by(offer => (-offer.saving, offer.bytes[..]))
  left_out = offers.split_off(min(room, offers.size)).sum(offer => offer.saving)
  gained = offers.sum(offer => offer.saving)
  if gained < least_gain * key_cost * F64(keys.size) or gained < left_out { [] } else { offers }
}

// Estimates the bits that are saved if the steps inside a beginning's run are no longer taken. A
// key's first step is taken in any case.
fn saving_on(survey: Survey, beginning: Beginning) -> F64 {
  var at = 0, bits = 0.0
  while at < beginning.size {
    (range, size) = survey.finder.find(beginning.key, at)
    if at >= max(beginning.from, 1) and at + size <= beginning.size {
      bits += (F64(survey.steps) / F64(survey.prefixes[survey.prefix_ids[range]].uses)).log2()
        + step_cost
    }

    at += size
  }

  bits * F64(beginning.count - chance_uses)
}
