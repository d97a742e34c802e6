// Chooses the ranges and the lengths of their codes from a sample of keys.
//
// Training goes in rounds. Each splits the sample with the ranges that it has, and estimates how
// many bits each prefix saves, and how many would be saved by joining two that follow each other.
// The next round's ranges are for the best of those. So prefixes can double in size in each round,
// and those that longer ones have replaced give their entries back.

import parallel

import ./codes { Length }
import ./finder { Finder }
import ./plans { Plan }
import ./ranges { Divider }
import ./splits { Range, Split }

// These were chosen by the benchmark, which measures keys that aren't in the sample.
const rounds = 16

// Each step of encoding counts as this many bits, for its time and for rounding its code's length.
const step_cost = 1.0

// This many of a prefix's uses are put down to chance, and aren't expected of other keys.
const chance_uses = 1

pub fn plan(sample: [[u8]], budget: Int) -> Plan {
  require budget >= ranges.min_count

  claim result.starts.size <= budget

  var starts = ranges.divide([], budget)
  var best = Plan { starts, lengths: [] }, best_cost = F64.infinity()
  var split = Split(sample), previous = copy starts
  for round in 0..=rounds {
    invariant starts.size <= budget and best.starts.size <= budget

    survey = Survey(starts, sample, previous, edit split)
    (next, lengths) = parallel.both_complete(
      () => if round < rounds { survey.next_starts(split, budget) } else { copy starts },
      () => survey.lengths(),
    )

    // The estimates can be wrong, so a round can be worse than an earlier one.
    cost = survey.cost(lengths)
    is_last = next == starts
    previous = replace(edit starts, next)
    if cost < best_cost {
      (best, best_cost) = (Plan { starts: previous, lengths }, cost)
    }

    if is_last { break }
  }

  best
}

// Several ranges have the same prefix if a longer one cuts its keys in two.
data Prefix { bytes: [u8], uses: Size = 0 }

// How the sample is split by one set of ranges.
type Survey {
  finder: Finder,
  range_uses: List<Size>,
  prefixes: List<Prefix>,
  // Each range's position in `prefixes`.
  prefix_ids: List<u32>,
  steps: Size,
}

fn Survey.new(
  starts: [List<u8>],
  sample: [[u8]],
  old_starts: [List<u8>],
  edit split: Split,
) -> Survey {
  var prefixes = List<Prefix>(), prefix_ids = List<u32>(), ids = Map<[u8], u32>()
  for range in 0..starts.size {
    bytes = ranges.prefix_of(starts, range)
    id = ids.get_or_insert(bytes, u32(prefixes.size))
    if id == prefixes.size { prefixes.push(Prefix { bytes }) }
    prefix_ids.push(id)
  }

  finder = Finder(starts)
  all = prefix_ids.map(id => Range { prefix_id: id, prefix_size: u8(prefixes[id].bytes.size) })
  split.update(sample, old_starts, starts, all, finder)
  for range, count in split.range_uses { prefixes[prefix_ids[range]].uses += count }
  Survey {
    finder,
    steps: split.range_uses.sum(),
    range_uses: split.range_uses,
    prefixes,
    prefix_ids,
  }
}

// A range that the sample never used counts as a quarter of a use, since other keys will need it.
// The end of a key is never written, so its code can be as long as suits the others.
fn Survey.lengths(self) -> List<Length> {
  codes.lengths_for([Size(0)] + @range_uses.map(count => Size(4 * count + 1)))
}

// Returns the bits that the sample takes with these codes, and the cost of its steps.
fn Survey.cost(self, lengths: [Length]) -> F64 {
  var bits = 0
  for range, count in @range_uses { bits += count * lengths[range + 1] }
  F64(bits) + step_cost * F64(@steps)
}

// A prefix, or two that are joined. Of equal savings, the one with the lowest rank is preferred.
data Candidate { saving: F64, rank: Int, first: u32, second: u32? }

// Returns the starts for as many of the best prefixes, old and new, as fit in the budget.
fn Survey.next_starts(self, split: Split, budget: Int) -> List<List<u8>> {
  require budget >= ranges.min_count

  claim result.size <= budget

  var candidates = parallel.filled_by(splits.part_count, part => @candidates(split, part)).flatten()
  var divider = Divider(budget), bytes = List<u8>()

  // Most of the candidates are never reached, so they're sorted a batch at a time.
  while not divider.is_full() and not candidates.is_empty() {
    for best in take_best(edit candidates, budget) {
      if divider.is_full() { break }
      bytes.clear()
      bytes.extend(@prefixes[best.first].bytes)
      if best.second is some(second) { bytes.extend(@prefixes[second].bytes) }
      divider.add(bytes)
    }
  }

  divider.starts()
}

// Returns a class of savings, from the top bits of the float. Greater savings have greater classes.
fn Candidate.class(self) -> Int { Int(@saving.bits() >> 48) }

// Removes at least `count` of the best candidates, or all that there are, and returns them in
// order.
fn take_best(edit candidates: List<Candidate>, count: Int) -> List<Candidate> {
  var classes = candidates.map(candidate => candidate.class())
  low = classes.min() else return []
  var sizes = List.filled((classes.max() else low) - low + 1, 0)
  for class in classes { sizes[class - low] += 1 }

  var cut = sizes.size, taken = 0
  while cut > 0 and taken < count {
    cut -= 1
    taken += sizes[cut]
  }

  var best = candidates.filter(candidate => candidate.class() >= low + cut)
  candidates.retain(candidate => candidate.class() < low + cut)
  best.sort_by_int(candidate => candidate.rank)
  best.sort_by_int(candidate => -Int(candidate.saving.bits()))
  best
}

// Returns one part of the candidates that seem worth their entries.
fn Survey.candidates(self, split: Split, part: Size) -> List<Candidate> {
  var candidates = List<Candidate>(), parts = List<Int>(), tally = split.new_tally()
  for id in part..@prefixes.size by splits.part_count {
    prefix = @prefixes[id]
    if prefix.uses <= chance_uses { continue }
    if prefix.bytes.size > 1 {
      // Without the prefix, its parts would have its uses as well as their own.
      @find_parts(prefix.bytes, edit parts)
      for edit uses in parts { uses = @prefixes[uses].uses + prefix.uses }
      saving = saving_of(prefix.uses, parts, @steps + prefix.uses * (parts.size - 1))
      if saving > 0.0 {
        candidates.push(Candidate { saving, rank: id, first: u32(id), second: none })
      }
    }

    split.each_follower(id, chance_uses, edit tally, follower => {
      second = @prefixes[follower.id]
      saving = saving_of(follower.count, [prefix.uses, second.uses], @steps)
      if saving > 0.0 and prefix.bytes.size + second.bytes.size <= ranges.max_start_size {
        rank = @prefixes.size + follower.position
        candidates.push(Candidate { saving, rank, first: u32(id), second: follower.id })
      }
    })
  }

  candidates
}

// Finds the shorter prefixes that would be used in place of this one.
fn Survey.find_parts(self, bytes: [u8], edit parts: List<Int>) {
  parts.clear()
  @finder.split(bytes[..bytes.size - 1], range => parts.push(@prefix_ids[range]))
  parts.truncate(1)
  @finder.split(bytes[@prefixes[parts[0]].bytes.size..], range => parts.push(@prefix_ids[range]))
}

// Estimates the bits that are saved if `count` runs of some parts each become one step, given the
// uses of each part and the total steps without that. With ideal codes, the sample takes
// n_log_n(steps) bits, less n_log_n(uses) for each prefix.
fn saving_of(count: Int, part_uses: [Int], steps: Int) -> F64 {
  fewer_steps = count * (part_uses.size - 1)
  var bits = n_log_n(steps) - n_log_n(steps - fewer_steps) + n_log_n(count)
  for total in part_uses { bits -= n_log_n(total) - n_log_n(total - count) }
  (bits + step_cost * F64(fewer_steps)) * F64(count - chance_uses) / F64(count)
}

fn n_log_n(n: Int) -> F64 { small_n_log_ns.get(n) else compute_n_log_n(n) }

// Most counts are small.
const small_n_log_ns: List<F64> = List.filled_by(1024, compute_n_log_n)

fn compute_n_log_n(n: Int) -> F64 {
  if n == 0 { 0.0 } else { F64(n) * F64(n).log2() }
}
