// Why the decoder's loop finds each key, and is only sure of bytes that are its encoding.

part of decoder

// The encoding and the end of its bits, what's been moved to the output, and whether every check
// has passed.
spec data Trail { bytes: List<u8>, end: Int, moved: List<u8> = [], is_sure: Bool = true }

// A key of any size, even one that no machine could hold.
spec data Key { bytes: List<u8> }

// Whether any key with this encoding starts with `done`, and has the bits from `at` on for the
// rest.
spec fn is_forced(format: Format, bytes: [u8], at: Int, done: [u8]) -> Bool {
  opaque

  every key: [u8] {
    if format.encodes(key, bytes) {
      key.starts_with(done) and spells(bytes, at, format.bits(key[done.size..]))
    }
  }
}

spec fn completes(format: Format, bytes: [u8], at: Int, done: [u8], rest: Key) -> Bool {
  opaque

  if spells(bytes, at, format.bits(rest.bytes)) { format.encodes(done + rest.bytes, bytes) }
}

// Whether the bytes are an encoding, as long as their bits from `at` on are.
spec fn is_confirmed(format: Format, bytes: [u8], at: Int, done: [u8]) -> Bool {
  opaque

  every rest: Key { completes(format, bytes, at, done, rest) }
}

spec fn Reader.done(self, buffer: Buffer) -> [u8] {
  @trail.moved + buffer[..min(@filled, buffer.size)]
}

spec fn Reader.is_right(self, format: Format, buffer: Buffer) -> Bool {
  @filled <= buffer.size
    and windows.is_end(@trail.bytes, @trail.end)
    and is_forced(format, @trail.bytes, @at, @done(buffer))
    and (not @trail.is_sure or is_confirmed(format, @trail.bytes, @at, @done(buffer)))
}

// Whether the bytes have these bits at `from`, whatever comes after them.
spec fn has_at(bytes: [u8], from: Int, code: [Bool]) -> Bool {
  opaque

  every k in 0..code.size { code[k] == byte_bit(bytes, from + k) }
}

proof fn code_bit_at(bytes: [u8], from: Int, code: [Bool], k: Int) {
  require has_at(bytes, from, code), 0 <= k < code.size

  claim code[k] == byte_bit(bytes, from + k)
}

proof fn spelling_goes_on(bytes: [u8], from: Int, code: [Bool], rest: [Bool]) {
  require has_at(bytes, from, code)

  claim spells(bytes, from, code + rest) == spells(bytes, from + code.size, rest)
}

proof fn window_has_code(
  format: Format,
  bytes: [u8],
  at: Int,
  window: u64,
  width: Int,
  symbol: Int,
) {
  spec length = format.length(symbol)

  require is_window(window, bytes, at, width), length <= width
  require (window >> 32) >> (32 - length) == u64(format.number(symbol)) >> (32 - length)

  claim has_at(bytes, at, format.code(symbol))

  prove every k in 0..length { format.code(symbol)[k] == byte_bit(bytes, at + k) } by {
    windows.window_bit(window, bytes, at, width, k)
    streams.agree_above(window >> 32, format.number(symbol), 32 - length, 31 - k)
  }
}

proof fn searched_code_is_next(symbols: Symbols, bytes: [u8], at: Int, window: u64, symbol: Int) {
  require is_window(window, bytes, at, window_bits), 0 <= symbol < symbols.all.size
  require symbols.all[symbol].bits <= window >> 32
  require symbol + 1 == symbols.all.size or window >> 32 < symbols.all[symbol + 1].bits

  spec format = symbols.format
  claim has_at(bytes, at, format.code(symbol))
    and symbols.all[symbol].length == format.length(symbol)

  symbols.unpack(symbol)
  if symbol + 1 < symbols.all.size { symbols.unpack(symbol + 1) }
  window_has_code(format, bytes, at, window, window_bits, symbol)
}

proof fn looked_up_bits_agree(window: u64, number: u32, length: Int) {
  spec from = Int(number >> (32 - lookup_bits))

  require 1 <= length <= lookup_bits, Int(number) % (1 << (32 - length)) == 0
  require from <= window >> (64 - lookup_bits) < from + (1 << (lookup_bits - length))

  claim (window >> 32) >> (32 - length) == u64(number) >> (32 - length)
}

proof fn looked_up_code_is_next(
  decoder: Decoder,
  symbols: Symbols,
  bytes: [u8],
  at: Int,
  window: u64,
) {
  spec high = Int(window >> (64 - lookup_bits))
  spec symbol = decoder.indexes[high]

  require decoder.suits(symbols), is_window(window, bytes, at, checked_bits)
  require decoder.entries[symbol].count > 0

  spec format = symbols.format
  claim has_at(bytes, at, format.code(symbol))
    and decoder.lengths[high] == format.length(symbol) <= lookup_bits
  claim decoder.entries[symbol].prefix_size <= block_size

  prove decoder.entries[symbol].is_right(symbols, symbol)
  looked_up_bits_agree(window, format.number(symbol), format.length(symbol))
  window_has_code(format, bytes, at, window, checked_bits, symbol)
}

// No code is a prefix of another, so only one can be at any place.
proof fn code_is_the_keys(format: Format, bytes: [u8], at: Int, symbol: Int, key: [u8]) {
  require 0 <= symbol < format.count(), has_at(bytes, at, format.code(symbol))
  require key.size > 0, spells(bytes, at, format.bits(key))

  claim format.symbol_of(key) == symbol

  own = format.symbol_of(key)
  if own == symbol { return }
  format.first_step(key)
  k = format.code_difference(min(own, symbol), max(own, symbol), [], [])
  prove format.code(own)[k] != format.code(symbol)[k]
  code_bit_at(bytes, at, format.code(symbol), k)
  streams.spells_at(bytes, at, format.bits(key), at + k)
}

proof fn prefix_is_forced(format: Format, bytes: [u8], end: Int, at: Int, done: [u8], symbol: Int) {
  require is_forced(format, bytes, at, done), windows.is_end(bytes, end), at < end
  require 0 <= symbol < format.count(), has_at(bytes, at, format.code(symbol))

  spec longer = done + format.prefix(symbol)
  spec next = at + format.length(symbol)
  claim is_forced(format, bytes, next, longer)

  prove every key: [u8] {
    if format.encodes(key, bytes) {
      key.starts_with(longer) and spells(bytes, next, format.bits(key[longer.size..]))
    }
  } by {
    rest = key[done.size..]
    code_is_the_keys(format, bytes, at, symbol, rest)
    format.first_step(rest)
    spelling_goes_on(bytes, at, format.code(symbol), format.bits(key[longer.size..]))
  }
}

proof fn prefix_is_confirmed(
  format: Format,
  bytes: [u8],
  at: Int,
  done: [u8],
  symbol: Int,
  entry: Entry,
  ahead: u64,
) {
  spec next = at + format.length(symbol)

  require is_confirmed(format, bytes, at, done), has_at(bytes, at, format.code(symbol))
  require entry.has_safe_limits(format, symbol),
    entry.surely_allows(ahead),
    is_window(ahead, bytes, next, checked_bits)

  spec longer = done + format.prefix(symbol)
  claim is_confirmed(format, bytes, next, longer)

  prove every rest: Key { completes(format, bytes, next, longer, rest) } by {
    window_has_leading_bits(ahead, bytes, next, format.bits(rest.bytes), checked_bits)
    entry.keeps_key_in_range(format, symbol, rest.bytes)
    spelling_goes_on(bytes, at, format.code(symbol), format.bits(rest.bytes))
    prove completes(format, bytes, at, done, Key { bytes: format.prefix(symbol) + rest.bytes })
  }
}

proof fn Reader.reads_code(
  self,
  symbols: Symbols,
  entries: [Entry],
  buffer: Buffer,
  symbol: Int,
  ahead: u64,
  is_sure: Bool,
) {
  spec format = symbols.format
  spec next = @at + format.length(symbol)

  require @is_right(format, buffer),
    @at < @trail.end,
    are_entries(symbols, entries),
    0 <= symbol < entries.size
  require has_at(@trail.bytes, @at, format.code(symbol)),
    is_window(ahead, @trail.bytes, next, checked_bits)

  spec entry = entries[symbol]

  require is_sure == (@trail.is_sure and entry.surely_allows(ahead))

  spec longer = @done(buffer) + format.prefix(symbol)
  claim is_forced(format, @trail.bytes, next, longer)
  claim not is_sure or is_confirmed(format, @trail.bytes, next, longer)
  claim entry.prefix_at + entry.prefix_size <= symbols.bytes.size
    and symbols.bytes[entry.prefix_at..][..entry.prefix_size] == format.prefix(symbol)

  prefix_is_forced(format, @trail.bytes, @trail.end, @at, @done(buffer), symbol)
  if is_sure {
    prefix_is_confirmed(format, @trail.bytes, @at, @done(buffer), symbol, entry, ahead)
  }
}

proof fn nothing_is_decoded(format: Format, bytes: [u8]) {
  claim is_forced(format, bytes, 0, []) and is_confirmed(format, bytes, 0, [])
}

proof fn all_is_decoded(
  format: Format,
  padded: [u8],
  bytes: [u8],
  at: Int,
  done: [u8],
  is_sure: Bool,
) {
  require format.is_sound(), streams.is_padded(padded, bytes), spells(bytes, at, [])
  require is_forced(format, bytes, at, done), not is_sure or is_confirmed(format, bytes, at, done)

  claim if is_sure { format.encodes(done, padded) } by {
    prove completes(format, bytes, at, done, Key { bytes: [] })
    prove format.bits([]) == []
    streams.padding_changes_nothing(padded, bytes, format.bits(done))
  }

  claim every key: [u8] {
    if format.encodes(key, padded) { done == key }
  } by {
    streams.padding_changes_nothing(padded, bytes, format.bits(key))
    prove key.starts_with(done) and spells(bytes, at, format.bits(key[done.size..]))
    rest = key[done.size..]
    if rest.size > 0 {
      streams.spells_at(bytes, at, format.bits(rest), at + format.late_one(rest))
      streams.spells_at(bytes, at, [], at + format.late_one(rest))
    }
  }
}
