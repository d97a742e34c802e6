// Chooses the ranges and the lengths of their codes from a sample of keys.
//
// Training goes in rounds. Each splits the sample with the ranges that it has, and estimates how
// many bits each prefix saves, and how many would be saved by joining two that follow each other.
// The next round's ranges are for the best of those. So prefixes can double in size in each round,
// and those that longer ones have replaced give their entries back.

import ./codes { Length }
import ./finder { Finder }
import ./plans { Plan }
import ./ranges

// These were chosen by the benchmark, which measures keys that aren't in the sample.
const rounds = 16

// Each step of encoding counts as this many bits, for its time and for rounding its code's length.
const step_cost = 1.0

// This many of a prefix's uses are put down to chance, and aren't expected of other keys.
const chance_uses = 1

pub fn plan(sample: [[u8]], budget: Int) -> Plan {
  require budget >= ranges.min_count

  claim result.starts.size <= budget

  var starts = ranges.divide([], budget)
  var survey = Survey(starts, sample)
  var best = Plan { starts, lengths: survey.lengths() }
  var best_cost = survey.cost(best.lengths)
  for _ in 0..rounds {
    next = ranges.divide(survey.best_prefixes(), budget)
    if next == starts { break }
    starts = next
    survey = Survey(starts, sample)

    // The estimates can be wrong, so a round can be worse than an earlier one.
    lengths = survey.lengths()
    cost = survey.cost(lengths)
    if cost < best_cost { (best, best_cost) = (Plan { starts, lengths }, cost) }
  }

  best
}

// Several ranges have the same prefix if a longer one cuts its keys in two.
data Prefix { bytes: List<u8>, uses: Size = 0 }

// How the sample is split by one set of ranges.
type Survey {
  finder: Finder,
  range_uses: List<Size>,
  prefixes: List<Prefix>,
  // Each range's position in `prefixes`.
  prefix_ids: List<Size>,
  // How often one prefix followed another, by first * ranges.max_count + second.
  pairs: Map<Int, Int>,
  steps: Size,
}

fn Survey.new(starts: [List<u8>], sample: [[u8]]) -> Survey {
  var prefixes = List<Prefix>(), prefix_ids = List<Size>(), ids = Map<List<u8>, Size>()
  for range in 0..starts.size {
    bytes = ranges.prefix_of(starts, range)
    id = ids.get_or_insert(bytes, prefixes.size)
    if id == prefixes.size { prefixes.push(Prefix { bytes }) }
    prefix_ids.push(id)
  }

  finder = Finder(starts)
  var range_uses = List.filled(starts.size, Size(0)), pairs = Map<Int, Int>()
  for key in sample {
    var previous: Size? = none
    finder.split(key, range => {
      range_uses[range] += 1
      if previous is some(first) {
        pairs.increment(first * ranges.max_count + prefix_ids[range])
      }

      previous = prefix_ids[range]
    })
  }

  for range, count in range_uses { prefixes[prefix_ids[range]].uses += count }
  Survey { finder, steps: range_uses.sum(), range_uses, prefixes, prefix_ids, pairs }
}

// A range that the sample never used counts as a quarter of a use, since other keys will need it.
// The end of a key is never written, so its code can be as long as suits the others.
fn Survey.lengths(self) -> List<Length> {
  codes.lengths_for([Size(0)] + @range_uses.map(count => Size(4 * count + 1)))
}

// Returns the bits that the sample takes with these codes, and the cost of its steps.
fn Survey.cost(self, lengths: [Length]) -> F64 {
  var bits = 0
  for range, count in @range_uses { bits += count * lengths[range + 1] }
  F64(bits) + step_cost * F64(@steps)
}

data Candidate { bytes: List<u8>, saving: F64 }

// Returns the prefixes, old and new, that seem worth their entries, with the best first.
fn Survey.best_prefixes(self) -> List<List<u8>> {
  var candidates = List<Candidate>()
  for prefix in @prefixes {
    if prefix.bytes.size == 1 or prefix.uses <= chance_uses { continue }

    // Without the prefix, its parts would have its uses as well as their own.
    parts = @parts_of(prefix.bytes).map(id => @prefixes[id].uses + prefix.uses)
    saving = saving_of(prefix.uses, parts, @steps + prefix.uses * (parts.size - 1))
    candidates.push(Candidate { bytes: prefix.bytes, saving })
  }

  for pair, count in @pairs {
    if count <= chance_uses { continue }
    first = @prefixes[pair / ranges.max_count]
    second = @prefixes[pair % ranges.max_count]
    if first.bytes.size + second.bytes.size > ranges.max_start_size { continue }
    saving = saving_of(count, [first.uses, second.uses], @steps)
    candidates.push(Candidate { bytes: first.bytes + second.bytes, saving })
  }

  candidates.retain(candidate => candidate.saving > 0.0)
  candidates.sort_by(candidate => -candidate.saving)
  candidates.map(candidate => candidate.bytes)
}

// Returns the shorter prefixes that would be used in place of this one.
fn Survey.parts_of(self, bytes: [u8]) -> List<Size> {
  var parts = List<Size>()
  @finder.split(bytes[..bytes.size - 1], range => parts.push(@prefix_ids[range]))
  parts.truncate(1)
  @finder.split(bytes[@prefixes[parts[0]].bytes.size..], range => parts.push(@prefix_ids[range]))
  parts
}

// Estimates the bits that are saved if `count` runs of some parts each become one step, given the
// uses of each part and the total steps without that. With ideal codes, the sample takes
// n_log_n(steps) bits, less n_log_n(uses) for each prefix.
fn saving_of(count: Int, part_uses: [Int], steps: Int) -> F64 {
  fewer_steps = count * (part_uses.size - 1)
  var bits = n_log_n(steps) - n_log_n(steps - fewer_steps) + n_log_n(count)
  for total in part_uses { bits -= n_log_n(total) - n_log_n(total - count) }
  (bits + step_cost * F64(fewer_steps)) * F64(count - chance_uses) / F64(count)
}

fn n_log_n(n: Int) -> F64 {
  if n == 0 { 0.0 } else { F64(n) * F64(n).log2() }
}
