// Chooses the ranges and the lengths of their codes from a sample of keys.
//
// Training goes in rounds. Each surveys how its ranges split the sample, and ranks the candidates,
// which are the prefixes that it has and pairs of them joined. The next round's ranges are for the
// best of those. So prefixes can double in size in each round, and those that longer ones have
// replaced give their entries back. Some starts can be fixed, such as those of the caller's named
// prefixes, and every round has them.
//
// After the first few rounds, training looks once for long beginnings. Any that are worth learning
// are candidates in all the later rounds.

import ./beginnings { Offer }
import ./candidates
import ./plans { Plan }
import ./ranges
import ./splits { Split }
import ./surveys { Survey }

// Rounds are counted from 0. This was chosen by the benchmark, on keys that aren't in the sample.
const last_round = 16

// By now the short prefixes are known, and show what a long beginning would save.
const looking_round = 5

// Returns a plan that has all the fixed starts. The sample decides the rest of the budget.
pub fn plan(sample: [[u8]], fixed: [List<u8>], budget: Int) -> Plan {
  proved require ranges.is_sound(fixed), fixed.size <= budget <= ranges.max_count

  claim result.starts.size <= budget
  claim ranges.is_sound(result.starts)
  claim every start in fixed { result.starts.has(start) }

  var trainer = Trainer(sample, fixed, budget)
  survey = trainer.run_through(looking_round, [])
  offers = trainer.look_for_beginnings(survey)

  // Offers can change the starts even if they had settled.
  if not trainer.has_settled() or not offers.is_empty() {
    _ = trainer.run_through(last_round, offers)
  }

  trainer.best
}

type Trainer {
  sample: [[u8]],
  fixed: [List<u8>],
  budget: Int,
  // The latest round's starts, and how they split the sample.
  starts: List<List<u8>>,
  split: Split,
  next_round: Size = 0,
  next_starts: List<List<u8>>,
  // The estimates can be wrong, so a round can be worse than an earlier one.
  best: Plan,
  best_cost: F64 = F64.infinity(),
}
  claim ranges.is_sound(@fixed) and @fixed.size <= @budget <= ranges.max_count
  claim are_allowed(@next_starts, @fixed, @budget) and are_allowed(@best.starts, @fixed, @budget)

spec fn are_allowed(starts: [List<u8>], fixed: [List<u8>], budget: Int) -> Bool {
  ranges.is_sound(starts) and starts.size <= budget and every start in fixed { starts.has(start) }
}

fn Trainer.new(sample: [[u8]], fixed: [List<u8>], budget: Int) -> Trainer {
  proved require ranges.is_sound(fixed), fixed.size <= budget <= ranges.max_count

  claim result.fixed == fixed and result.budget == budget

  Trainer {
    sample,
    fixed,
    budget,
    // A split begins with a range for each byte, and the first round brings it up to date.
    starts: ranges.divide([], ranges.min_count),
    split: Split(sample),
    next_starts: copy fixed,
    best: Plan { starts: copy fixed, lengths: [] },
  }
}

// Runs rounds until the starts settle or this round has been run, and returns the latest survey.
fn Trainer.run_through(edit self, round: Int, offers: [Offer]) -> Survey {
  claim @fixed == old @fixed and @budget == old @budget

  loop {
    survey = @run_round(offers)
    if @has_settled() or @next_round > round { return survey }
  }
}

fn Trainer.run_round(edit self, offers: [Offer]) -> Survey {
  claim @fixed == old @fixed and @budget == old @budget

  survey = Survey(@next_starts, @sample, @starts, edit @split)

  // No round comes after the last, so that one has nothing to choose.
  chosen = if @next_round < last_round {
    candidates.next_starts(survey, @split, offers, @fixed, @budget)
  } else {
    copy @next_starts
  }

  @starts = replace(edit @next_starts, chosen)
  @next_round += 1
  if survey.cost < @best_cost {
    (@best, @best_cost) = (Plan { starts: @starts, lengths: survey.lengths }, survey.cost)
  }

  survey
}

// Whether the latest round chose the starts that it already had.
fn Trainer.has_settled(self) -> Bool { @next_starts == @starts }

// Returns the long beginnings that are worth learning. A survey can be large, so this takes it, and
// it isn't kept through the later rounds.
fn Trainer.look_for_beginnings(self, take survey: Survey) -> List<Offer> {
  spare_entries = @budget - @fixed.size

  // Training that settles early is far quicker than a look at every key, so it tries a few first.
  is_early = @next_round <= looking_round
  if is_early and not beginnings.seem_worth_learning(@sample, survey, spare_entries) { return [] }
  beginnings.worth_learning(@sample, survey, spare_entries)
}
