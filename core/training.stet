// Chooses the ranges and the lengths of their codes from a sample of keys.
//
// Training goes in rounds. Each splits the sample with the ranges that it has, and estimates how
// many bits each prefix saves, and how many would be saved by joining two that follow each other.
// The next round's ranges are for the best of those. So prefixes can double in size in each round,
// and those that longer ones have replaced give their entries back. Some starts can be fixed, such
// as those of the caller's named prefixes, and every round has them.
//
// The pieces of many long beginnings can fill the budget before they're joined, though the whole
// beginnings would fit. So training looks for those once, and from then on they're candidates too.

import random

import ./beginnings { Beginning }
import ./codes { Length }
import ./finder { Finder }
import ./plans { Plan }
import ./ranges { Divider }
import ./splits { Split }

// These were chosen by the benchmark, which measures keys that aren't in the sample.
const rounds = 16

// By now the short prefixes are known, and show what a long beginning would save.
const looking_round = 5

// Long beginnings make encoding search deeper, so they have to save this share of the cost.
const least_gain = 0.05

// Each step of encoding counts as this many bits, for its time and for rounding its code's length.
const step_cost = 1.0

// This many of a prefix's uses are put down to chance, and aren't expected of other keys.
const chance_uses = 1

// Returns a plan that has all the fixed starts. The sample decides the rest of the budget.
pub fn plan(sample: [[u8]], fixed: [List<u8>], budget: Int) -> Plan {
  proved require ranges.is_sound(fixed), fixed.size <= budget <= ranges.max_count

  claim result.starts.size <= budget
  claim ranges.is_sound(result.starts)
  claim every start in fixed { result.starts.has(start) }

  var starts = copy fixed
  var best = Plan { starts, lengths: [] }, best_cost = F64.infinity()

  // A split begins with a range for each byte, so the first survey has to bring it up to date.
  var split = Split(sample), previous = ranges.divide([], ranges.min_count)
  var long = List<Offer>(), has_looked = false
  for round in 0..=rounds {
    survey = Survey(starts, sample, previous, edit split)
    next = if round < rounds { survey.next_starts(split, long, fixed, budget) } else { copy starts }
    lengths = survey.lengths()

    // Training that ends early is far quicker than a look at every key, so it tries a few first.
    cost = survey.cost(lengths)
    var is_last = next == starts
    if not has_looked and (is_last or round == looking_round) {
      (key_cost, room) = (cost / F64(sample.size), (budget - fixed.size) / 2)
      if round == looking_round or not survey.missed(few_of(sample), key_cost, room).is_empty() {
        long = survey.missed(sample, key_cost, room)
      }

      (has_looked, is_last) = (true, is_last and long.is_empty())
    }

    // The estimates can be wrong, so a round can be worse than an earlier one.
    previous = replace(edit starts, next)
    if cost < best_cost {
      (best, best_cost) = (Plan { starts: previous, lengths }, cost)
    }

    if is_last { break }
  }

  best
}

// Returns about one key in 16, but not under about 1,000. They're drawn at random, since a sample
// can go round in cycles.
fn few_of(sample: [[u8]]) -> List<[u8]> {
  var rng = random.new(1)
  sample.filter(_ => rng.below((sample.size / 1000).clamp(1, 16)) == 0)
}

// Several ranges have the same prefix if a longer one cuts its keys in two.
data Prefix { bytes: [u8], uses: Size = 0 }

// How the sample is split by one set of ranges.
type Survey {
  finder: Finder,
  range_uses: List<Size>,
  prefixes: List<Prefix>,
  // Each range's position in `prefixes`.
  prefix_ids: List<u32>,
  steps: Size,
}

fn Survey.new(
  starts: [List<u8>],
  sample: [[u8]],
  old_starts: [List<u8>],
  edit split: Split,
) -> Survey {
  proved require ranges.is_sound(starts)

  var sizes = List<u8>()
  for range in 0..starts.size { sizes.push(u8(ranges.prefix_of(starts, range).size)) }
  (finder, prefix_ids) = (Finder(starts), number_prefixes(starts, sizes))

  var prefixes = List<Prefix>()
  for range, id in prefix_ids {
    if id == prefixes.size {
      prefixes.push(Prefix { bytes: starts[range][..sizes[range]] })
    }
  }

  if starts != old_starts {
    split.update(sample, splits.moves_between(old_starts, starts, sizes), prefix_ids, finder)
  }

  for range, count in split.range_uses { prefixes[prefix_ids[range]].uses += count }
  Survey {
    finder,
    steps: split.range_uses.sum(),
    range_uses: split.range_uses,
    prefixes,
    prefix_ids,
  }
}

// Returns an id for each range's prefix, given their sizes. Each new prefix gets the next id.
fn number_prefixes(starts: [List<u8>], sizes: [u8]) -> List<u32> {
  // A prefix's keys are all together, so it can only come again while the ranges start with it.
  // `open` has the ids of those that still do, by their sizes.
  var open = List<u32>(), count = u32(0), ids = List<u32>()
  for range in 0..starts.size {
    if range > 0 {
      open.truncate(starts[range].common_prefix(starts[range - 1]).size + 1)
    }

    size = Int(sizes[range])
    open.grow_to(size + 1, no_id)
    if open[size] == no_id { (open[size], count) = (count, count + 1) }
    ids.push(open[size])
  }

  ids
}

const no_id = u32.max_value()

// A range that the sample never used counts as a quarter of a use, since other keys will need it.
// The end of a key is never written, so its code can be as long as suits the others.
fn Survey.lengths(self) -> List<Length> {
  codes.lengths_for([Size(0)] + @range_uses.map(count => Size(4 * count + 1)))
}

// Returns the bits that the sample takes with these codes, and the cost of its steps.
fn Survey.cost(self, lengths: [Length]) -> F64 {
  var bits = 0
  for range, count in @range_uses { bits += count * lengths[range + 1] }
  F64(bits) + step_cost * F64(@steps)
}

// A long beginning, and what it would have saved when it was found. That's never estimated again,
// so it keeps its entries even if longer prefixes take all its uses. Other keys will still need it.
data Offer { bytes: List<u8>, saving: F64 }

// Returns the long beginnings of these keys that would save most, given the mean cost of a key and
// how many there's room for. It returns none of them if they'd save little, or if those with no
// room would save more, since keys that are left in pieces are then slower to encode.
fn Survey.missed(self, keys: [[u8]], key_cost: F64, room: Size) -> List<Offer> {
  if room == 0 { return [] }
  var offers = beginnings.of(keys).filter_map(beginning => {
    saving = @saving_on(beginning)
    if saving > 0.0 { Offer { bytes: copy beginning.bytes(), saving } } else { none }
  })

  offers.sort_by(offer => (-offer.saving, offer.bytes[..]))
  left_out = offers.split_off(min(room, offers.size)).sum(offer => offer.saving)
  gained = offers.sum(offer => offer.saving)
  if gained < least_gain * key_cost * F64(keys.size) or gained < left_out { [] } else { offers }
}

// Estimates the bits that are saved if the steps inside a beginning's run are no longer taken. A
// key's first step is taken in any case.
fn Survey.saving_on(self, beginning: Beginning) -> F64 {
  var at = 0, bits = 0.0
  while at < beginning.size {
    (range, size) = @finder.find(beginning.key, at)
    if at >= max(beginning.from, 1) and at + size <= beginning.size {
      bits += (F64(@steps) / F64(@prefixes[@prefix_ids[range]].uses)).log2() + step_cost
    }

    at += size
  }

  bits * F64(beginning.count - chance_uses)
}

// A prefix, two that are joined, or the position of an offer.
type Source = kept(u32) | joined(u32, u32) | offered(u32)

// Of equal savings, the one with the lowest rank is preferred.
data Candidate { saving: F64, rank: Int, source: Source }

// Returns the fixed starts, and those for as many of the best prefixes, old and new, as fit in the
// budget.
fn Survey.next_starts(
  self,
  split: Split,
  long: [Offer],
  fixed: [List<u8>],
  budget: Int,
) -> List<List<u8>> {
  proved require ranges.is_sound(fixed), fixed.size <= budget <= ranges.max_count

  claim result.size <= budget and ranges.is_sound(result)
  claim every start in fixed { result.has(start) }

  var parts = List.filled(splits.part_count, List<Candidate>())
  parts.parallel_each((part, edit found) => { found = by_class(@candidates(split, long, part)) })
  var divider = Divider(fixed, budget), bytes = List<u8>(), taken = [Size(0); splits.part_count]

  // Most of the candidates are never reached, so they're only sorted a class at a time.
  var batch = List<Candidate>()
  while not divider.is_full() and take_class(parts, edit taken, edit batch) {
    invariant every start in fixed { divider.cuts.has(start) }

    for best in batch {
      bytes.clear()
      match best.source {
        :kept(id) => bytes.extend(@prefixes[id].bytes)
        :joined(first, second) => {
          bytes.extend(@prefixes[first].bytes)
          bytes.extend(@prefixes[second].bytes)
        }
        :offered(i) => bytes.extend(long[i].bytes)
      }

      divider.add(bytes)
    }
  }

  divider.starts()
}

// Returns a class of savings, from the top bits of the float. Greater savings have lower classes.
fn Candidate.class(self) -> Int { 0xffff - Int(@saving.bits() >> 47) }

fn by_class(take candidates: List<Candidate>) -> List<Candidate> {
  candidates.sort_by_int(candidate => candidate.class())
  candidates
}

// Fills the batch with the best class that hasn't been taken from the parts, with its best first.
// Returns false if there's none.
fn take_class(parts: [List<Candidate>], edit taken: [Size], edit batch: List<Candidate>) -> Bool {
  var class = Int.max_value()
  for i, part in parts {
    if part.get(taken[i]) is some(next) { class = min(class, next.class()) }
  }

  batch.clear()
  for i, part in parts {
    while part.get(taken[i]) is some(next) and next.class() == class {
      batch.push(next)
      taken[i] += 1
    }
  }

  batch.sort_with((a, b) => a.saving > b.saving or (a.saving == b.saving and a.rank < b.rank))
  not batch.is_empty()
}

// Returns one part of the candidates that seem worth their entries.
fn Survey.candidates(self, split: Split, long: [Offer], part: Size) -> List<Candidate> {
  var candidates = List<Candidate>(), parts = List<Int>(), tally = split.new_tally()
  for id in part..@prefixes.size by splits.part_count {
    prefix = @prefixes[id]
    if prefix.uses <= chance_uses { continue }
    if prefix.bytes.size > 1 {
      // Without the prefix, its parts would have its uses as well as their own.
      @find_parts(prefix.bytes, edit parts)
      for edit uses in parts { uses = @prefixes[uses].uses + prefix.uses }
      saving = saving_of(prefix.uses, parts, @steps + prefix.uses * (parts.size - 1))
      if saving > 0.0 {
        candidates.push(Candidate { saving, rank: id, source: :kept(u32(id)) })
      }
    }

    split.each_follower(id, chance_uses, edit tally, follower => {
      second = @prefixes[follower.id]
      saving = saving_of(follower.count, [prefix.uses, second.uses], @steps)
      if saving > 0.0 and prefix.bytes.size + second.bytes.size <= ranges.max_start_size {
        rank = @prefixes.size + follower.position
        candidates.push(Candidate { saving, rank, source: :joined(u32(id), follower.id) })
      }
    })
  }

  for i in part..long.size by splits.part_count {
    candidates.push(Candidate {
      saving: long[i].saving,
      rank: i - long.size,
      source: :offered(u32(i)),
    })
  }

  candidates
}

// Finds the shorter prefixes that would be used in place of this one.
fn Survey.find_parts(self, bytes: [u8], edit parts: List<Int>) {
  parts.clear()
  @finder.split(bytes[..bytes.size - 1], range => parts.push(@prefix_ids[range]))
  parts.truncate(1)
  @finder.split(bytes[@prefixes[parts[0]].bytes.size..], range => parts.push(@prefix_ids[range]))
}

// Estimates the bits that are saved if `count` runs of some parts each become one step, given the
// uses of each part and the total steps without that. With ideal codes, the sample takes
// n_log_n(steps) bits, less n_log_n(uses) for each prefix.
fn saving_of(count: Int, part_uses: [Int], steps: Int) -> F64 {
  fewer_steps = count * (part_uses.size - 1)
  var bits = n_log_n(steps) - n_log_n(steps - fewer_steps) + n_log_n(count)
  for total in part_uses { bits -= n_log_n(total) - n_log_n(total - count) }
  (bits + step_cost * F64(fewer_steps)) * F64(count - chance_uses) / F64(count)
}

fn n_log_n(n: Int) -> F64 { small_n_log_ns.get(n) else compute_n_log_n(n) }

// Most counts are small.
const small_n_log_ns: List<F64> = List.filled_by(1024, compute_n_log_n)

fn compute_n_log_n(n: Int) -> F64 {
  if n == 0 { 0.0 } else { F64(n) * F64(n).log2() }
}
