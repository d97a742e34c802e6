// What the decoder's tables hold, and why an entry's limits are safe to go by.

part of decoder

// Whether all bits that begin with `high` have this symbol's code, which suits a quick step.
spec fn is_quick(format: Format, high: Int, symbol: Int, length: Int) -> Bool {
  opaque

  from = Int(format.number(symbol) >> (32 - lookup_bits))
  0 <= symbol < format.count()
    and format.length(symbol) == length <= lookup_bits
    and format.prefix_size(symbol) <= block_size
    and from <= high < from + (1 << (lookup_bits - length))
}

spec fn is_lookup(format: Format, indexes: [u16], lengths: [u8]) -> Bool {
  opaque

  indexes.size == lengths.size and every high in 0..indexes.size {
    indexes[high] == 0 or is_quick(format, high, indexes[high], lengths[high])
  }
}

spec fn is_first(all: [Symbol], part_count: Int, part: Int, first: Int) -> Bool {
  opaque

  0 <= first < all.size
    and all[first].bits * part_count <= part << 32
    and (first + 1 == all.size or all[first + 1].bits * part_count > part << 32)
}

spec fn are_firsts(all: [Symbol], firsts: [u32]) -> Bool {
  opaque

  2 <= firsts.size <= all.size
    and every part in 0..firsts.size { is_first(all, firsts.size - 1, part, firsts[part]) }
}

proof fn part_has_code(symbols: Symbols, firsts: [u32], part: Int, bits: u32) {
  spec all = symbols.all

  require are_firsts(all, firsts), 0 <= part < firsts.size - 1
  require part == (Int(bits) * (firsts.size - 1)) >> 32

  spec last = firsts[part + 1]
  claim firsts[part] < all.size and all[firsts[part]].bits <= bits
  claim firsts[part] <= last < all.size and (last + 1 == all.size or bits < all[last + 1].bits)

  prove is_first(all, firsts.size - 1, part + 1, last)
  if last + 1 < firsts[part] { symbols.unpack(last + 1) }
}

// The number that the first `count` bits make.
spec fn leading(bits: [Bool], count: Int) -> Int {
  opaque

  decreases count

  if count <= 0 { 0 } else { 2 * leading(bits, count - 1) + Int(bit(bits, count - 1)) }
}

// Whether all the ones are among the checked bits.
spec fn is_short(bits: [Bool]) -> Bool {
  opaque

  every at in checked_bits..bits.size { not bits[at] }
}

proof fn leading_bits_sort(low: [Bool], high: [Bool], at: Int, count: Int) {
  require streams.is_below(low, high, at), count >= 0
  decreases count

  claim if at < count {
    leading(low, count) < leading(high, count)
  } else {
    leading(low, count) == leading(high, count)
  }

  if count == 0 { return }
  leading_bits_sort(low, high, at, count - 1)
}

proof fn window_has_leading_bits(word: u64, bytes: [u8], at: Int, bits: [Bool], count: Int) {
  require is_window(word, bytes, at, checked_bits),
    spells(bytes, at, bits),
    1 <= count <= checked_bits
  decreases count

  claim leading(bits, count) == word >> (64 - count)

  if count > 1 { window_has_leading_bits(word, bytes, at, bits, count - 1) }
  windows.window_bit(word, bytes, at, checked_bits, count - 1)
  one_more_bit(word, 64 - count)
}

proof fn one_more_bit(word: u64, k: Int) {
  require 0 <= k < 64

  claim word >> k == 2 * (if k < 63 { word >> (k + 1) } else { 0 }) + u64(has_bit(word, k)) by bits
}

proof fn word_has_leading_bits(word: u64, bytes: [u8], bits: [Bool]) {
  require windows.has_bytes(word, bytes, 0), spells(bytes, 0, bits)

  claim leading(bits, checked_bits) == word >> (64 - checked_bits)
  claim word <<% checked_bits != 0 or bytes.size > 8 or is_short(bits)

  windows.bytes_make_window(word, bytes, 0, checked_bits)
  window_has_leading_bits(word, bytes, 0, bits, checked_bits)
  if word <<% checked_bits != 0 or bytes.size > 8 { return }
}

proof fn leading_bits_keep_order(format: Format, low: [u8], high: [u8]) {
  require format.is_sound()

  claim if low.less(high) {
    leading(format.bits(low), checked_bits) + Int(is_short(format.bits(high)))
      <= leading(format.bits(high), checked_bits)
  }

  if low.less(high) {
    at = format.difference(low, high)
    leading_bits_sort(format.bits(low), format.bits(high), at, checked_bits)
  }
}

// Whether the values that it allows lie between the encodings of its range's two limits.
spec fn Entry.has_safe_limits(self, format: Format, symbol: Int) -> Bool {
  opaque

  size = format.prefix_size(symbol)
  lowest = format.bits(format.start(symbol)[size..])
  next = format.start(symbol + 1)
  0 < symbol < format.count()
    and leading(lowest, checked_bits) + Int(not is_short(lowest)) <= @low
    and @low + @count < 1 << 32
    and if next.starts_with(format.prefix(symbol)) {
      @low + @count <= leading(format.bits(next[size..]), checked_bits)
    }
}

spec fn Entry.is_right(self, symbols: Symbols, i: Int) -> Bool {
  0 <= i < symbols.all.size
    and @prefix_at == symbols.all[i].start_at
    and @prefix_size == symbols.all[i].prefix_size
    and (@count == 0 or @has_safe_limits(symbols.format, i))
}

spec fn are_entries(symbols: Symbols, entries: [Entry]) -> Bool {
  opaque

  every i, entry in entries { entry.is_right(symbols, i) }
}

// If the bits after a code pass its check, the rest of the key keeps it in that code's range.
proof fn Entry.keeps_key_in_range(self, format: Format, symbol: Int, rest: [u8]) {
  require @has_safe_limits(format, symbol)
  require @low <= leading(format.bits(rest), checked_bits) < @low + @count

  spec key = format.prefix(symbol) + rest
  claim format.bits(key) == format.code(symbol) + format.bits(rest)

  size = format.prefix_size(symbol)
  (start, next) = (format.start(symbol), format.start(symbol + 1))
  prove 0 < symbol < format.count() and key[size..] == rest
  leading_bits_keep_order(format, rest, start[size..])
  less_past(key, start, size)
  format.compare(key, symbol)
  if symbol + 1 < format.count() {
    format.compare(key, symbol + 1)
    if next.starts_with(format.prefix(symbol)) {
      leading_bits_keep_order(format, next[size..], rest)
      less_past(key, next, size)
    } else {
      format.starts_ascend(symbol, symbol + 1)
      common = ranges.common_size(start, next)
      less_past(start, next, common)
      less_past(key, next, common)
    }
  }
}
