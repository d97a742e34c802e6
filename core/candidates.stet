// Ranks the prefixes that the next round of training could have, by the bits that they'd save.

import ./beginnings { Offer }
import ./ranges { Divider }
import ./splits { Split }
import ./surveys { Survey, chance_uses, step_cost }

// A prefix, two that are joined, or the position of an offer.
type Source = kept(u32) | joined(u32, u32) | offered(u32)

// Of equal savings, the one with the lowest rank is preferred, however the work was shared out.
// The offers rank first, then the prefixes that are kept, and then the pairs, by how far into the
// sample they first come.
data Candidate { saving: F64, rank: Int, source: Source }

// Returns the fixed starts, and those for as many of the best prefixes, old and new, as fit in the
// budget.
pub fn next_starts(
  survey: Survey,
  split: Split,
  offers: [Offer],
  fixed: [List<u8>],
  budget: Int,
) -> List<List<u8>> {
  proved require ranges.is_sound(fixed), fixed.size <= budget <= ranges.max_count

  claim result.size <= budget and ranges.is_sound(result)
  claim every start in fixed { result.has(start) }

  // Stet can't prove an importer's constant that calls `parallel.filled_by`.
  var parts = List.filled(splits.part_count, List<Candidate>())
  parts.parallel_each((part, edit found) => {
    found = by_class(part_of_candidates(survey, split, offers, part))
  })

  var divider = Divider(fixed, budget), bytes = List<u8>(), taken = [Size(0); splits.part_count]

  // Most of the candidates are never reached, so they're only sorted a class at a time.
  var batch = List<Candidate>()
  while not divider.is_full() and take_class(parts, edit taken, edit batch) {
    invariant every start in fixed { divider.cuts.has(start) }

    for best in batch {
      bytes.clear()
      match best.source {
        :kept(id) => bytes.extend(survey.prefix_bytes(id))
        :joined(first, second) => {
          bytes.extend(survey.prefix_bytes(first))
          bytes.extend(survey.prefix_bytes(second))
        }
        :offered(i) => bytes.extend(offers[i].bytes)
      }

      divider.add(bytes)
    }
  }

  divider.starts()
}

// Returns a class of savings, from the top bits of the float. Greater savings have lower classes.
fn Candidate.class(self) -> Int { 0xffff - Int(@saving.bits() >> 47) }

fn by_class(take candidates: List<Candidate>) -> List<Candidate> {
  candidates.sort_by_int(candidate => candidate.class())
  candidates
}

// Fills the batch with the best class that hasn't been taken from the parts, with its best first.
// Returns false if there's none.
fn take_class(parts: [List<Candidate>], edit taken: [Size], edit batch: List<Candidate>) -> Bool {
  var class = Int.max_value()
  for i, part in parts {
    if part.get(taken[i]) is some(next) { class = min(class, next.class()) }
  }

  batch.clear()
  for i, part in parts {
    while part.get(taken[i]) is some(next) and next.class() == class {
      batch.push(next)
      taken[i] += 1
    }
  }

  batch.sort_with((a, b) => a.saving > b.saving or (a.saving == b.saving and a.rank < b.rank))
  not batch.is_empty()
}

// Returns one part of the candidates that seem worth their entries.
fn part_of_candidates(
  survey: Survey,
  split: Split,
  offers: [Offer],
  part: Size,
) -> List<Candidate> {
  var candidates = List<Candidate>(), parts = List<Int>(), tally = split.new_tally()
  (first_kept_rank, first_pair_rank) = (offers.size, offers.size + survey.prefixes.size)
  for id in part..survey.prefixes.size by splits.part_count {
    prefix = survey.prefixes[id]
    if prefix.uses <= chance_uses { continue }
    if prefix.size > 1 {
      // Without the prefix, its parts would have its uses as well as their own.
      find_parts(survey, survey.prefix_bytes(id), edit parts)
      for edit uses in parts { uses = survey.prefixes[uses].uses + prefix.uses }
      saving = saving_of(prefix.uses, parts, survey.steps + prefix.uses * (parts.size - 1))
      if saving > 0.0 {
        candidates.push(Candidate { saving, rank: first_kept_rank + id, source: :kept(u32(id)) })
      }
    }

    split.each_follower(id, chance_uses, edit tally, follower => {
      second = survey.prefixes[follower.id]
      saving = saving_of(follower.count, [prefix.uses, second.uses], survey.steps)
      if saving > 0.0 and prefix.size + second.size <= ranges.max_start_size {
        rank = first_pair_rank + follower.position
        candidates.push(Candidate { saving, rank, source: :joined(u32(id), follower.id) })
      }
    })
  }

  for i in part..offers.size by splits.part_count {
    candidates.push(Candidate { saving: offers[i].saving, rank: i, source: :offered(u32(i)) })
  }

  candidates
}

// Finds the shorter prefixes that would be used in place of this one.
fn find_parts(survey: Survey, bytes: [u8], edit parts: List<Int>) {
  parts.clear()
  survey.finder.split(bytes[..bytes.size - 1], range => parts.push(survey.prefix_ids[range]))
  parts.truncate(1)
  survey.finder.split(
    bytes[survey.prefixes[parts[0]].size..],
    range => parts.push(survey.prefix_ids[range]),
  )
}

// Estimates the bits that are saved if `count` runs of some parts each become one step, given the
// uses of each part and the total steps without that. With ideal codes, the sample takes
// n_log_n(steps) bits, less n_log_n(uses) for each prefix.
fn saving_of(count: Int, part_uses: [Int], steps: Int) -> F64 {
  fewer_steps = count * (part_uses.size - 1)
  var bits = n_log_n(steps) - n_log_n(steps - fewer_steps) + n_log_n(count)
  for total in part_uses { bits -= n_log_n(total) - n_log_n(total - count) }
  (bits + step_cost * F64(fewer_steps)) * F64(count - chance_uses) / F64(count)
}

fn n_log_n(n: Int) -> F64 { small_n_log_ns.get(n) else compute_n_log_n(n) }

// Most counts are small.
const small_n_log_ns: List<F64> = List.filled_by(1024, compute_n_log_n)

fn compute_n_log_n(n: Int) -> F64 {
  if n == 0 { 0.0 } else { F64(n) * F64(n).log2() }
}
