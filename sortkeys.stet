// A trained key compressor whose output sorts in the same order as its input.
//
// A table divides the space of all byte strings into ranges whose keys share a prefix, and gives
// the ranges codes that sort as they do, with shorter codes for busier ranges. Encoding repeatedly
// finds the range of what's left of the key, writes its code and consumes its prefix.

pub module

import ./core/coder { Coder }
import ./core/ranges
import ./core/training

// The smallest table has an entry for each byte.
pub const min_budget = ranges.min_count

pub data BudgetTooSmall { budget: Int }

pub BudgetTooSmall is Shown {
  fn text(self) -> Text {
    "a table needs at least {min_budget} entries, but the budget is {@budget}"
  }
}

pub data NotAKey {}

pub NotAKey is Shown {
  fn text(self) -> Text { "these bytes aren't a key that was encoded by this table" }
}

// Encoded keys can only be compared if the same table encoded them.
pub type Table { plan: training.Plan, coder: Coder }

// Returns a table of at most `budget` entries that suits keys like those in the sample. The sample
// can be in any order, and a key that's repeated counts for more.
pub fn train(sample: [[u8]], budget: Int = 4096) -> Table fails BudgetTooSmall {
  if budget < min_budget { fail BudgetTooSmall { budget } }
  plan = training.plan(sample, min(budget, ranges.max_count))
  coder = Coder(plan.starts, plan.lengths) else panic("training gives the depths of a tree")
  Table { plan, coder }
}

// Returns how many ranges the table has.
pub fn Table.entry_count(self) -> Size { @plan.starts.size }

// Returns bytes that compare with any other key's just as the two keys do. There are at most four
// for each byte of the key, and the last is never zero.
pub fn Table.encode(self, key: [u8]) -> List<u8> {
  var out = List<u8>()
  @encode_into(key, edit out)
  out
}

// Appends what `encode` would return, so that lookups can share one buffer.
pub fn Table.encode_into(self, key: [u8], edit out: List<u8>) { @coder.encode_into(key, edit out) }

// Returns the key that has this encoding, which may be followed by zeros.
pub fn Table.decode(self, encoded: [u8]) -> List<u8> fails NotAKey {
  var key = List<u8>()
  @decode_trusted_into(encoded, edit key)

  // Not every series of codes is an encoding, as a range also limits what can follow its prefix.
  // Accepting the others would give a key that doesn't sort where its bytes do.
  if @encode(key) != coder.without_padding(encoded) { fail NotAKey {} }
  key
}

// Appends what `decode` would return, in a fraction of the time, for bytes that are known to be an
// encoding. Other bytes give a meaningless key.
pub fn Table.decode_trusted_into(self, encoded: [u8], edit out: List<u8>) {
  @coder.decode_into(encoded, edit out)
}
