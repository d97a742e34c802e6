// Says whether a new table would be worth moving to, judging by keys that it wasn't trained on.

part of sortkeys

pub const min_advice_sample = 100

// Any seed would do, but it's fixed so that the same sample always gets the same advice.
const hold_out_seed = 0x5eed_ad71ce

pub data SampleTooSmall { size: Size }

pub SampleTooSmall is Shown {
  fn text(self) -> Text {
    "advice needs at least {min_advice_sample} keys, but the sample has {@size}"
  }
}

pub data NotAPercentage { least_saving: Int }

pub NotAPercentage is Shown {
  fn text(self) -> Text {
    "the least saving has to be from 0 to 100, but it's {@least_saving}"
  }
}

pub type Verdict = keep | switch

pub data Advice {
  verdict: Verdict,
  // What training gives on the keys that weren't held out, in their order, and the named prefixes.
  candidate: Table,
  // Positions in the sample, in ascending order.
  held_out: List<Int>,
  // The held-out keys' total size: as they are, and encoded by each table.
  plain_bytes: Int,
  current_bytes: Int,
  candidate_bytes: Int,
}

// Holds out a fifth of the sample, and trains a candidate on the rest. The verdict is :switch if
// that makes the held-out keys smaller than the current table does, by at least `least_saving`
// percent. The candidate learns the named `prefixes`, but only the held-out keys are measured, so
// the totals say nothing of keys that are unlike the sample.
pub fn advise(
  current: Table,
  sample: [[u8]],
  budget: Int = 4096,
  least_saving: Int = 10,
  prefixes: [[u8]] = [],
) -> Advice
    fails SampleTooSmall | NotAPercentage | BudgetTooSmall | PrefixTooLong | TooManyPrefixes {
  claim fails
    == (sample.size < 100
      or not (0 <= least_saving <= 100)
      or budget < 256
      or not can_learn(prefixes, budget))
  claim if succeeds { is_a_fifth(result.held_out, sample.size) }
  claim if succeeds { result.candidate.entry_count() <= budget }
  claim if succeeds {
    every prefix in prefixes { result.candidate.has_learned(prefix) }
  }

  claim if succeeds {
    saving = result.current_bytes - result.candidate_bytes
    (result.verdict == :switch)
      == (saving > 0 and 100 * saving >= least_saving * result.current_bytes)
  }

  if sample.size < min_advice_sample { fail SampleTooSmall { size: sample.size } }
  if not (0 <= least_saving <= 100) { fail NotAPercentage { least_saving } }
  (held_out, rest) = hold_out(sample.size)
  candidate = train(rest.map(at => sample[at]), budget, prefixes)
  keys = held_out.map(at => sample[at])
  (current_bytes, candidate_bytes) = (current.encoded_size(keys), candidate.encoded_size(keys))
  Advice {
    verdict: verdict_on(current_bytes, candidate_bytes, least_saving),
    candidate,
    held_out,
    plain_bytes: keys.sum(key => key.size),
    current_bytes,
    candidate_bytes,
  }
}

// Whether these are a fifth of the positions below `size`, rounded down, in ascending order.
spec fn is_a_fifth(positions: [Int], size: Int) -> Bool {
  positions.size == size / 5
    and every at in positions { 0 <= at < size }
    and every i in 1..positions.size { positions[i - 1] < positions[i] }
}

// Divides the positions below `size` into a fifth and the rest, both in ascending order. They're
// drawn at random, since a block would be unlike the rest of a sorted sample, and every fifth key
// could be all of one kind.
fn hold_out(size: Size) -> (List<Int>, List<Int>) {
  claim is_a_fifth(result.0, size)

  var rng = random.new(hold_out_seed), held_out = List<Int>(), rest = List<Int>()
  for at in 0..size {
    invariant 0 <= size / 5 - held_out.size <= size - at

    // So each position that's added is above all the others.
    invariant every earlier in held_out { 0 <= earlier < at }

    wanted = size / 5 - held_out.size
    if rng.below(size - at) < wanted { held_out.push(at) } else { rest.push(at) }
  }

  (held_out, rest)
}

fn Table.encoded_size(self, keys: [[u8]]) -> Int { keys.sum(key => @encode(key).size) }

fn verdict_on(current_bytes: Int, candidate_bytes: Int, least_saving: Int) -> Verdict {
  saving = current_bytes - candidate_bytes
  if saving > 0 and 100 * saving >= least_saving * current_bytes { :switch } else { :keep }
}
