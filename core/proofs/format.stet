// Why each key has a range, and why its bits sort as it does.

part of format

pub proof fn Format.starts_ascend(self, low: Int, high: Int) {
  require 0 <= low < high < @count()

  claim @start(low).less(@start(high))
}

pub proof fn Format.compare(self, key: [u8], symbol: Int) {
  require 0 <= symbol < @count()

  claim 0 <= @symbol_of(key) < @count()
  claim key.less(@start(symbol)) == (@symbol_of(key) < symbol)
}

// The symbol whose start is just this byte.
pub spec fn Format.single(self, byte: u8) -> Int {
  opaque

  require @is_sound()

  claim 0 < result < @count() and @start(result) == [byte]

  ranges.has_byte(@plan.starts, byte)
  1 + (@plan.starts.find_where(start => start == [byte]) else 0)
}

// A key that isn't empty is in a range, has its prefix, and begins with its code.
pub proof fn Format.first_step(self, key: [u8]) {
  require @is_sound(), key.size > 0

  spec symbol = @symbol_of(key)
  claim 0 < symbol < @count()
    and key.starts_with(@prefix(symbol))
    and @bits(key) == @code(symbol) + @bits(key[@prefix_size(symbol)..])

  @compare(key, @single(key[0]))
  ranges.range_has_prefix(@plan.starts, symbol - 1, key)
}

pub proof fn Format.number_fits(self, symbol: Int) {
  require 0 <= symbol < @count()

  spec width = 1 << (32 - @length(symbol))
  claim Int(@number(symbol)) % width == 0 and @number(0) == 0
  claim @number(symbol) + width
    == if symbol + 1 < @count() { Int(@number(symbol + 1)) } else { 1 << 32 }
}

pub proof fn Format.numbers_ascend(self, low: Int, high: Int) {
  require 0 <= low < high < @count()

  claim @number(low) + (1 << (32 - @length(low))) <= @number(high)
}

pub proof fn Format.code_bit(self, symbol: Int, at: Int) {
  require 0 <= at < @length(symbol)

  claim @code(symbol)[at] == has_bit(@number(symbol), 31 - at)
}

proof fn differ_within_codes(low: u32, high: u32, low_spare: Int, high_spare: Int, k: Int) {
  require 0 <= low_spare < 32, 0 <= high_spare < 32, 0 <= k < 32
  require low + (1 << low_spare) <= high, Int(high) % (1 << high_spare) == 0
  require has_bit(high, k), u64(low) >> (k + 1) == u64(high) >> (k + 1)

  claim k >= low_spare by bits
  claim k >= high_spare by bits
}

// Where two codes first differ, whatever follows them.
pub spec fn Format.code_difference(
  self,
  low: Int,
  high: Int,
  after_low: [Bool],
  after_high: [Bool],
) -> Int {
  opaque

  require 0 <= low < high < @count()

  claim 0 <= result < min(@length(low), @length(high))
  claim is_below(@code(low) + after_low, @code(high) + after_high, result)

  @numbers_ascend(low, high)
  @number_fits(high)
  k = streams.top_difference(@number(low), @number(high), 32)
  differ_within_codes(@number(low), @number(high), 32 - @length(low), 32 - @length(high), k)
  @code_bit(low, 31 - k)
  @code_bit(high, 31 - k)
  prove every at in 0..31 - k {
    bit(@code(low) + after_low, at) == bit(@code(high) + after_high, at)
  } by {
    @code_bit(low, at)
    @code_bit(high, at)
    streams.agree_above(@number(low), @number(high), k + 1, 31 - at)
  }

  31 - k
}

// Where a range's code has its first one. Only the end of a key has none.
pub spec fn Format.first_one(self, symbol: Int, after: [Bool]) -> Int {
  opaque

  require 0 < symbol < @count()

  claim 0 <= result < @length(symbol) and @code(symbol)[result]
  claim is_below([], @code(symbol) + after, result)

  at = @code_difference(0, symbol, [], after)
  @number_fits(0)
  prove every before in 0..at { not bit(@code(symbol) + after, before) } by {
    streams.agree_before(@code(0) + [], @code(symbol) + after, at, before)
    if before < @length(0) { @code_bit(0, before) }
  }

  at
}

// Where the bits of two keys first differ.
pub spec fn Format.difference(self, low: [u8], high: [u8]) -> Int {
  opaque

  require @is_sound(), low.less(high)
  decreases low.size

  claim is_below(@bits(low), @bits(high), result)

  @first_step(high)
  symbol = @symbol_of(high)
  size = @prefix_size(symbol)
  if low.size == 0 { return @first_one(symbol, @bits(high[size..])) }

  @first_step(low)
  other = @symbol_of(low)
  if other != symbol {
    @compare(low, other)
    @compare(high, other)
    return @code_difference(other, symbol, @bits(low[@prefix_size(other)..]), @bits(high[size..]))
  }

  less_past(low, high, size)
  later = @difference(low[size..], high[size..])
  streams.stays_below(@code(symbol), @bits(low[size..]), @bits(high[size..]), later)
  @length(symbol) + later
}

pub proof fn Format.code_is_low_bits(self, symbol: Int) {
  spec value = @number(symbol) >> (32 - @length(symbol))
  claim @code(symbol) == streams.low_bits(value, @length(symbol))
  claim u64(value) >> @length(symbol) == 0

  prove every at in 0..@length(symbol) {
    @code(symbol)[at] == streams.low_bits(value, @length(symbol))[at]
  } by {
    streams.shifted_right(@number(symbol), 32 - @length(symbol), @length(symbol) - 1 - at)
  }
}

pub proof fn Format.bits_end_soon(self, key: [u8]) {
  require @is_sound()
  decreases key.size

  claim streams.ends_soon(@bits(key))

  if key.size == 0 { return }
  prove bit(@bits(key), @late_one(key))
}

// Where the last code has a one.
pub spec fn Format.late_one(self, key: [u8]) -> Int {
  opaque

  require @is_sound(), key.size > 0
  decreases key.size

  claim bit(@bits(key), result) and result >= @bits(key).size - 32

  @first_step(key)
  symbol = @symbol_of(key)
  rest = key[@prefix_size(symbol)..]
  if rest.size == 0 { @first_one(symbol, []) } else { @length(symbol) + @late_one(rest) }
}

pub proof fn Format.range_is_next(self, key: [u8], at: Int, range: Int, size: Int) {
  require @is_sound(), 0 <= at < key.size
  require ranges.is_in_range(@plan.starts, range, key[at..]),
    ranges.has_prefix_size(@plan.starts, range, size)

  claim 0 < size <= key.size - at and @bits(key[at..]) == @code(range + 1) + @bits(key[at + size..])

  @compare(key[at..], range + 1)
  @first_step(key[at..])
}
