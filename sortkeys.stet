// A trained key compressor whose output sorts in the same order as its input.
//
// A table divides the space of all byte strings into ranges whose keys share a prefix, and gives
// the ranges codes that sort as they do, with shorter codes for busier ranges. Encoding repeatedly
// finds the range of what's left of the key, writes its code and consumes its prefix.

pub module

import bytes { Bytes }
import random
import sha256

import ./core/checksum
import ./core/coder { Coder }
import ./core/format { Format }
import ./core/plans { Plan }
import ./core/ranges
import ./core/streams
import ./core/training

part advice, move, sampler

// The smallest table has an entry for each byte.
pub const min_budget = ranges.min_count

pub data BudgetTooSmall { budget: Int }

pub BudgetTooSmall is Shown {
  fn text(self) -> Text {
    "a table needs at least {min_budget} entries, but the budget is {@budget}"
  }
}

pub const max_prefix_size = ranges.max_start_size

pub data PrefixTooLong { position: Size }

pub PrefixTooLong is Shown {
  fn text(self) -> Text {
    "the prefix at position {@position} has over {max_prefix_size} bytes"
  }
}

// `allowed` is the budget, or 2^20 if that's less.
pub data TooManyPrefixes { needed: Size, allowed: Int }

pub TooManyPrefixes is Shown {
  fn text(self) -> Text {
    "a table with these prefixes needs {@needed} entries, but it can only have {@allowed}"
  }
}

pub data NotAKey {}

pub NotAKey is Shown {
  fn text(self) -> Text { "these bytes aren't a key that was encoded by this table" }
}

pub data NotATable {}

pub NotATable is Shown {
  fn text(self) -> Text { "these bytes aren't a saved table, or they've been damaged" }
}

// Encoded keys can only be compared if the same table encoded them.
pub type Table { coder: Coder }

spec fn Table.format(self) -> Format { @coder.format() }

// Whether the bytes are the key's encoding, followed by any number of zeros.
spec fn Table.encodes(self, key: [u8], bytes: [u8]) -> Bool { @format().encodes(key, bytes) }

// Returns a table of at most `budget` entries that suits keys like those in the sample. The sample
// needn't be sorted, but its order can change the table. A key that's repeated counts for more, and
// may be learned whole, at the cost of keys that aren't in the sample. Whatever the budget, a table
// has at most 2^20 entries.
//
// Each of the named `prefixes` is learned, even if no key in the sample has it. So a key that
// starts with one takes at most four bytes, and four for each byte after it. Each needs up to two
// entries, on top of the 256 that every table has.
pub fn train(sample: [[u8]], budget: Int = 4096, prefixes: [[u8]] = []) -> Table
    fails BudgetTooSmall | PrefixTooLong | TooManyPrefixes {
  claim fails == (budget < 256 or not can_learn(prefixes, budget))
  claim if fails PrefixTooLong { position } {
    prefixes[position].size > 255 and every prefix in prefixes[..position] { prefix.size <= 255 }
  }

  claim if succeeds { result.entry_count() <= budget }
  claim if succeeds {
    every prefix in prefixes { result.has_learned(prefix) }
  }

  if budget < min_budget { fail BudgetTooSmall { budget } }
  if prefixes.find_where(prefix => prefix.size > max_prefix_size) is some(position) {
    fail PrefixTooLong { position }
  }

  // With no budget, no prefix is left out.
  fixed = ranges.divide(prefixes.map(prefix => copy prefix), Int.max_value())
  allowed = min(budget, ranges.max_count)
  if fixed.size > allowed { fail TooManyPrefixes { needed: fixed.size, allowed } }
  plan = training.plan(sample, fixed, allowed)
  coder = Coder(plan.starts, plan.lengths) else panic("training gives the depths of a tree")
  table = Table { coder }
  prove every prefix in prefixes { table.has_learned(prefix) } by { table.learns(prefix) }
  table
}

// Whether a key that starts with the prefix takes at most four bytes, and four for each byte after
// it, before any padding.
spec fn Table.has_learned(self, prefix: [u8]) -> Bool {
  every key: [u8] {
    every encoded: [u8] {
      if key.starts_with(prefix) and @encodes(key, encoded) and encoded.last() != 0 {
        encoded.size <= 4 + 4 * (key.size - prefix.size)
      }
    }
  }
}

proof fn Table.learns(self, prefix: [u8]) {
  spec starts = @format().plan.starts

  require prefix.is_empty() or starts.has(prefix)
  require ranges.end_of(prefix).is_empty() or starts.has(ranges.end_of(prefix))

  claim every key: [u8] {
    every encoded: [u8] {
      if key.starts_with(prefix) and @encodes(key, encoded) and encoded.last() != 0 {
        encoded.size <= 4 + 4 * (key.size - prefix.size)
      }
    }
  } by {
    if prefix.is_empty() {
      @format().limits_growth(key, encoded)
    } else {
      @format().limits_growth_after(prefix, key, encoded)
    }
  }
}

// Whether a table within the budget can give each prefix ranges of its own.
spec fn can_learn(prefixes: [[u8]], budget: Int) -> Bool {
  (every prefix in prefixes { prefix.size <= 255 })
    and ranges.needed_starts(prefixes).size <= min(budget, 1 << 20)
}

// Only the set of named prefixes matters, and not their order, their repeats or the empty one.
pub proof fn only_the_set_matters(sample: [[u8]], budget: Int, a: [[u8]], b: [[u8]]) {
  require every prefix in a { prefix.is_empty() or b.has(prefix) }
  require every prefix in b { prefix.is_empty() or a.has(prefix) }

  claim if train(sample, budget, a) returns first {
    if train(sample, budget, b) returns second { first.format().plan == second.format().plan }
  }

  prove every x: [List<u8>] {
    every y: [List<u8>] {
      if ranges.is_sound(x)
          and ranges.is_sound(y)
          and ranges.is_just(x, ranges.needed_starts(a))
          and ranges.is_just(y, ranges.needed_starts(b)) {
        x == y
      }
    }
  } by {
    ranges.same_prefixes_need_same_starts(a, b, x, y)
  }
}

// Returns how many ranges the table has.
pub fn Table.entry_count(self) -> Size {
  claim result == @format().plan.starts.size

  @coder.range_count()
}

// Returns bytes to keep beside the encoded keys, which are of no use without their table.
pub fn Table.to_bytes(self) -> List<u8> {
  claim result == @format().plan.to_bytes()

  @coder.plan().to_bytes()
}

pub fn Table.from_bytes(saved: [u8]) -> Table fails NotATable {
  // Every sound plan is loaded as it is, and nothing else is.
  // - That a plan's bytes read back as that plan is only tested.
  claim succeeds == (Plan.from_bytes(saved) is some(plan) and Format { plan }.is_sound())
  claim if succeeds { Plan.from_bytes(saved) == result.format().plan }

  plan = Plan.from_bytes(saved) else fail NotATable {}
  coder = Coder(plan.starts, plan.lengths) else fail NotATable {}
  Table { coder }
}

// Returns eight bytes that identify the table: the start of the SHA-256 of its saved bytes. Callers
// keep them, so this can never change.
pub fn Table.fingerprint(self) -> [u8; 8] { sha256.sha256(@to_bytes()).load_be64(0).be_bytes() }

// Returns bytes that compare with any other key's just as the two keys do. There are at most four
// for each byte of the key, and the last is never zero.
pub fn Table.encode(self, key: [u8]) -> List<u8> {
  claim never panics
  claim terminates
  claim @encodes(key, result)
  claim result.size <= 4 * key.size and result.last() != 0

  var out = List<u8>()
  @encode_into(key, edit out)
  proof @format().limits_growth(key, out)
  out
}

// Any two keys compare the same way before and after encoding. Every real key meets the limit on
// sizes here and in the other lemmas, which is only stated since an importer's release needs it.
pub proof fn keys_keep_their_order(table: Table, a: [u8], b: [u8]) {
  require a.size <= Size.max_items(), b.size <= Size.max_items()

  claim table.encode(a).less(table.encode(b)) == a.less(b)
  claim (table.encode(a) == table.encode(b)) == (a == b)

  table.format().keeps_order(a, b, table.encode(a), table.encode(b))
}

// A table's encodings depend only on its plan, which is what's saved.
pub proof fn equal_plans_encode_alike(table: Table, loaded: Table, key: [u8]) {
  require table.format().plan == loaded.format().plan, key.size <= Size.max_items()

  claim table.encode(key) == loaded.encode(key)

  bits = table.format().bits(key)
  streams.spelling_is_unique(table.encode(key), loaded.encode(key), bits)
}

// The bytes that other claims call a key's encoding are just what `encode` returns, and any zeros.
pub proof fn encodings_can_be_padded(table: Table, key: [u8], bytes: [u8]) {
  require key.size <= Size.max_items()

  claim table.encodes(key, bytes) == streams.is_padded(bytes, table.encode(key))

  (encoded, bits) = (table.encode(key), table.format().bits(key))
  if table.encodes(key, bytes) { streams.spelling_is_unique(encoded, bytes, bits) }
  if streams.is_padded(bytes, encoded) { streams.padding_changes_nothing(bytes, encoded, bits) }
}

// Appends what `encode` would return, so that lookups can share one buffer.
pub fn Table.encode_into(self, key: [u8], edit out: List<u8>) {
  claim never panics
  claim terminates
  claim out.starts_with(old out)
    and @encodes(key, out[old out.size..])
    and out[old out.size..].last() != 0

  @coder.encode_into(key, edit out)
}

// Returns the key that has this encoding, which may be followed by zeros.
pub fn Table.decode(self, encoded: [u8]) -> List<u8> fails NotAKey {
  claim never panics
  claim terminates
  claim every key: [u8] {
    if @encodes(key, encoded) { succeeds and result == key }
  }

  // Accepting bytes that no key has would give a key that doesn't sort where they do.
  claim if succeeds { @encodes(result, encoded) }

  @coder.decode(encoded) else fail NotAKey {}
}

// Every key comes back exactly from its encoding.
pub proof fn keys_come_back(table: Table, key: [u8]) {
  require key.size <= Size.max_items()

  claim table.decode(table.encode(key)) == key
}

// Appends what `decode` would return, a little sooner, for bytes that are known to be an
// encoding. Other bytes give a meaningless key.
pub fn Table.decode_trusted_into(self, encoded: [u8], edit out: List<u8>) {
  claim never panics
  claim terminates
  claim out.starts_with(old out)
  claim every key: [u8] {
    if @encodes(key, encoded) { out == old out + key }
  }

  @coder.decode_into(encoded, edit out)
}

// One end of a range search, as a key that isn't encoded.
pub type Bound = unbounded | including([u8]) | excluding([u8])

// The encoded keys from `start` up to `end`, which is left out. To search an index, seek the first
// key that isn't below `start`, and go on while `has` is true.
pub data Span { start: List<u8>, end: List<u8>? }

pub fn Span.has(self, encoded: [u8]) -> Bool {
  @start <= encoded and if @end is some(end) { encoded < end } else { true }
}

// Returns the span of the keys between two bounds. It has no keys if they're the wrong way round.
pub fn Table.span_between(self, low: Bound, high: Bound) -> Span {
  claim never panics
  claim terminates
  claim every key: [u8] {
    every encoded: [u8] {
      if @encodes(key, encoded) { result.has(encoded) == is_between(key, low, high) }
    }
  }

  @encode_span(plain_span_between(low, high))
}

// Returns the span of the keys that start with a prefix. Their encodings needn't start with the
// prefix's, so this is the only way to search for them.
pub fn Table.span_with_prefix(self, prefix: [u8]) -> Span {
  claim never panics
  claim terminates
  claim every key: [u8] {
    every encoded: [u8] {
      if @encodes(key, encoded) { result.has(encoded) == key.starts_with(prefix) }
    }
  }

  @encode_span(plain_span_with_prefix(prefix))
}

// Encoding keeps the order of all keys, so it keeps each one's place beside the ends of a span.
fn Table.encode_span(self, plain: Span) -> Span {
  claim every key: [u8] {
    every encoded: [u8] {
      if @encodes(key, encoded) { result.has(encoded) == plain.has(key) }
    }
  }

  Span { start: @encode_limit(plain.start), end: plain.end.map(end => @encode_limit(end)) }
}

inline fn Table.encode_limit(self, limit: [u8]) -> List<u8> {
  claim every key: [u8] {
    every encoded: [u8] {
      if @encodes(key, encoded) { encoded.less(result) == key.less(limit) }
    }
  } by {
    @format().keeps_order(key, limit, encoded, result)
    if key == limit {
      streams.spelling_is_unique(result, encoded, @format().bits(key))
    }
  }

  @encode(limit)
}

spec fn is_between(key: [u8], low: Bound, high: Bound) -> Bool {
  is_above = match low {
    :unbounded => true
    :including(limit) => not key.less(limit)
    :excluding(limit) => limit.less(key)
  }

  is_above and match high {
    :unbounded => true
    :including(limit) => not limit.less(key)
    :excluding(limit) => key.less(limit)
  }
}

proof fn nothing_comes_between(limit: [u8], key: [u8]) {
  claim key.less(limit + [0]) == not limit.less(key)
}

// The very next key after any key is that key followed by a zero.
fn plain_span_between(low: Bound, high: Bound) -> Span {
  claim every key: [u8] { result.has(key) == is_between(key, low, high) } by {
    if low is :excluding(limit) { nothing_comes_between(limit, key) }
    if high is :including(limit) { nothing_comes_between(limit, key) }
  }

  start: List<u8> = match low {
    :unbounded => []
    :including(key) => copy key
    :excluding(key) => key + [0]
  }

  end: List<u8>? = match high {
    :unbounded => none
    :including(key) => key + [0]
    :excluding(key) => copy key
  }

  Span { start, end }
}

fn plain_span_with_prefix(prefix: [u8]) -> Span {
  claim every key: [u8] { result.has(key) == key.starts_with(prefix) }

  Span { start: copy prefix, end: ranges.prefix_end(prefix) }
}
