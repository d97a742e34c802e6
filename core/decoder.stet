// Turns bits back into keys.
//
// Not every series of codes is an encoding, as a range also limits what can follow its prefix.
// Encoding keeps the order of keys, so those limits can be encoded too, and then checked by looking
// at the bits that follow a code.

import ./encoder { Encoder }
import ./format { Format }
import ./ranges
import ./streams { bit, byte_bit, spells }
import ./symbols { Symbol, Symbols, block_size }
import ./windows { first_word, is_window, window_at, window_bits, without_padding }

part proofs/decoder, proofs/limits

// Codes of up to this many bits are looked up. Longer ones are searched for.
const lookup_bits = 14

// This many bits after a code are checked. A word that's loaded from the byte where a code starts
// has at least 57 bits from there on, which is enough for two lookups and then a check.
const checked_bits = 29

// Bytes are gathered on the stack, and moved to the output once there are more than this.
internal const buffer_size = 80

type Buffer = [u8; buffer_size + block_size]

// A symbol's prefix, and the `count` values from `low` up, of the bits after its code, for which
// the rest of the key is surely in its range. A value just outside them may need more bits to tell.
data Entry { prefix_at: u32, prefix_size: u8, low: u32 = 0, count: u32 = 0 }

pub type Decoder {
  // For each value of the first lookup_bits bits, the symbol that they start with, and the length
  // of its code. Both are 0 if the code, the prefix or the symbol's number is too long for a quick
  // step. Each step waits for the last one's length, so that table is kept small.
  indexes: List<u16>,
  lengths: List<u8>,
  entries: List<Entry>,
  // The space of codes is cut into equal parts, and this has the symbol at the start of each.
  firsts: List<u32>,
  // The size of the symbols' bytes.
  prefixes_size: Size,
}
  where indexes.size == 1 << lookup_bits
    and lengths.size == indexes.size
    and indexes.all(index => index < entries.size)
    and entries.all(entry => Int(entry.prefix_at) + block_size <= prefixes_size)
    and lengths.all(length => length <= lookup_bits)

// Whether this was made for these symbols.
pub spec fn Decoder.suits(self, symbols: Symbols) -> Bool {
  is_lookup(symbols.format, @indexes, @lengths)
    and are_firsts(symbols.all, @firsts)
    and are_entries(symbols, @entries)
    and @entries.size == symbols.all.size
    and @prefixes_size == symbols.bytes.size
}

pub fn Decoder.new(symbols: Symbols, encoder: Encoder) -> Decoder {
  proved require encoder.suits(symbols)

  claim result.suits(symbols)

  (indexes, lengths) = lookup_for(symbols)
  var entries = List<Entry>(), scratch = List<u8>()
  entries.reserve_exact(symbols.all.size)
  for i in 0..symbols.all.size { entries.push(entry_for(symbols, encoder, i, edit scratch)) }

  firsts = firsts_for(symbols)
  Decoder { indexes, lengths, entries, firsts, prefixes_size: symbols.bytes.size }
}

fn lookup_for(symbols: Symbols) -> (List<u16>, List<u8>) {
  claim is_lookup(symbols.format, result.0, result.1)

  var indexes = List.filled(1 << lookup_bits, u16(0))
  var lengths = List.filled(1 << lookup_bits, u8(0))
  for i, symbol in symbols.all.first_items(1 << 16) {
    if symbol.length > lookup_bits or symbol.prefix_size > block_size { continue }
    from = Int(symbol.bits >> (32 - lookup_bits))
    to = from + (1 << (lookup_bits - Int(symbol.length)))
    indexes[from..to].fill(u16(i))
    lengths[from..to].fill(symbol.length)
  }

  (indexes, lengths)
}

fn firsts_for(symbols: Symbols) -> List<u32> {
  claim are_firsts(symbols.all, result)

  all = symbols.all
  part_count = all.size / 2
  var firsts = List.filled(part_count + 1, u32(0)), first = 0
  for part in 0..firsts.size {
    invariant 0 <= first < all.size and all[first].bits * part_count <= part << 32
    invariant every done in 0..part { is_first(all, part_count, done, firsts[done]) }

    while first + 1 < all.size and all[first + 1].bits * part_count <= part << 32 {
      invariant 0 <= first < all.size and all[first].bits * part_count <= part << 32

      first += 1
    }

    firsts[part] = u32(first)
  }

  firsts
}

fn entry_for(symbols: Symbols, encoder: Encoder, i: Size, edit scratch: List<u8>) -> Entry {
  proved require encoder.suits(symbols)

  claim result.is_right(symbols, i)

  symbol = symbols.all[i]
  never_sure = Entry { prefix_at: symbol.start_at, prefix_size: symbol.prefix_size }

  // The end of a key is never written.
  if i == 0 { return never_sure }

  start = symbols.start(i)
  (first, has_more) = leading_bits(symbols, encoder, start[symbol.prefix_size..], edit scratch)
  low = first + u32(has_more)
  var end = u32(1 << checked_bits)
  if i + 1 < symbols.all.size
      and symbols.start(i + 1).strip_prefix(start[..symbol.prefix_size]) is some(limit) {
    end = leading_bits(symbols, encoder, limit, edit scratch).0
  }

  if low < end { Entry { ..never_sure, low, count: end - low } } else { never_sure }
}

// Returns the first checked_bits bits of a key's encoding, and whether any later ones are set.
fn leading_bits(
  symbols: Symbols,
  encoder: Encoder,
  key: [u8],
  edit scratch: List<u8>,
) -> (u32, Bool) {
  proved require encoder.suits(symbols)

  claim result.0 == leading(symbols.format.bits(key), checked_bits)
  claim result.1 or is_short(symbols.format.bits(key))

  scratch.clear()
  encoder.encode_into(symbols, key, edit scratch)
  word = scratch.load_le64_padded().swap_bytes()
  proof word_has_leading_bits(word, scratch, symbols.format.bits(key))
  (u32(word >> (64 - checked_bits)), word <<% checked_bits != 0 or scratch.size > 8)
}

// Appends the prefixes that the bits stand for. Any bits stand for something. Returns true if they
// are surely that key's encoding, as it does for nearly all that are.
pub inline fn Decoder.decode_into(
  self,
  symbols: Symbols,
  encoded: [u8],
  edit out: List<u8>,
) -> Bool {
  proved require @suits(symbols)

  claim never panics
  claim terminates
  claim out.starts_with(old out)
  claim if result { symbols.format.encodes(out[old out.size..], encoded) }
  claim every key: [u8] {
    if symbols.format.encodes(key, encoded) { out[old out.size..] == key }
  }

  spec format = symbols.format
  bytes = without_padding(encoded)
  proof nothing_is_decoded(format, bytes)
  proof if bytes.size == 0 { all_is_decoded(format, encoded, bytes, 0, [], true) }
  last = bytes.last() else return true
  end = 8 * bytes.size - last.trailing_zeros()
  proof windows.end_is_found(bytes)

  // Many encodings are about a word long, so this picks their source without a branch.
  first = first_word(bytes)
  padded = first.be_bytes()
  source = [padded[..], bytes][Int(bytes.size >= 8)][..max(bytes.size, 8)]
  prefixes = symbols.bytes[..@prefixes_size]
  proof windows.bytes_make_window(first, bytes, 0, checked_bits)
  prove streams.is_padded(source, bytes) by {
    if bytes.size < 8 { windows.word_pads_bytes(first, bytes) }
  }

  var buffer: Buffer = [0; buffer_size + block_size]
  var reader = Reader { ahead: first, trail: proof_only(Trail { bytes, end }) }
  var is_sure = true
  spec var moved: [u8] = []
  while reader.at < end {
    invariant reader.is_right(format, buffer)
      and reader.trail == Trail { bytes, end, moved, is_sure }
    invariant out == old out + moved and is_window(reader.ahead, bytes, reader.at, checked_bits)
    decreases end - reader.at

    spec from = reader.at

    // This loop takes the usual steps, and makes no calls, so that its values stay in registers.
    // It looks up each code in what's left of the last window, so as not to wait for a load.
    while reader.at < end and reader.filled <= buffer_size {
      invariant reader.is_right(format, buffer)
        and reader.trail == Trail { bytes, end, moved, is_sure }
      invariant is_window(reader.ahead, bytes, reader.at, checked_bits) and reader.at >= from
      decreases end - reader.at

      if not reader.step(
        self,
        symbols,
        prefixes,
        reader.window(source),
        proof_only(window_bits),
        edit buffer,
      ) {
        break
      }

      if reader.at >= end or reader.filled > buffer_size { break }
      if not reader.step(
        self,
        symbols,
        prefixes,
        reader.ahead,
        proof_only(window_bits - lookup_bits),
        edit buffer,
      ) {
        break
      }
    }

    if reader.at >= end { break }
    window = reader.window(source)
    index = @find_code(symbols, u32(window >> 32))
    entry = @entries[index]
    proof searched_code_is_next(symbols, bytes, reader.at, window, index)
    spec before = reader
    reader.at += symbols.all[index].length
    reader.ahead = if reader.at < end { reader.window(source) } else { 0 }
    proof if reader.at >= end {
      windows.zeros_follow_end(bytes, end, reader.at, checked_bits)
    }

    is_sure &= entry.surely_allows(reader.ahead)
    proof before.reads_code(symbols, @entries, buffer, index, reader.ahead, is_sure)
    spec done = before.done(buffer) + format.prefix(index)
    if reader.filled <= buffer_size and entry.prefix_size <= block_size {
      reader.copy_prefix(entry, prefixes, edit buffer)
    } else {
      out.extend(buffer[..reader.filled])
      out.extend(prefixes[entry.prefix_at..][..entry.prefix_size])
      reader.filled = 0
      spec moved = done
    }

    reader.trail = proof_only(Trail { bytes, end, moved, is_sure })
    prove reader.done(buffer) == done
  }

  // Sizes are hard to predict, so those of a wide range are all copied in the same way.
  size = out.size + reader.filled
  if 16 < reader.filled <= 64 {
    out.extend(buffer[..64])
  } else {
    out.extend(buffer[..reader.filled])
  }

  out.truncate(size)
  proof windows.zeros_follow_end(bytes, end, reader.at, 0)
  proof all_is_decoded(format, encoded, bytes, reader.at, reader.done(buffer), is_sure)
  prove out[old out.size..] == reader.done(buffer)
  is_sure
}

// How many bits have been read, the bits that come next, and how many bytes are in the buffer.
data Reader { at: Size = 0, ahead: u64 = 0, filled: Size = 0, trail: ProofOnly<Trail> }

inline fn Reader.window(self, source: [u8]) -> u64 {
  proved require streams.is_padded(source, @trail.bytes), @at < 8 * @trail.bytes.size

  claim is_window(result, @trail.bytes, @at, window_bits)

  window = window_at(source, @at)
  proof windows.padding_is_unseen(window, source, @trail.bytes, @at, window_bits)
  window
}

// Decodes the code that the window starts with, unless it's unusual or its check fails. The window
// has `width` of the encoding's bits. Only the proof needs that, and the symbols.
inline fn Reader.step(
  edit self,
  decoder: Decoder,
  _symbols: Symbols,
  prefixes: [u8],
  window: u64,
  width: ProofOnly<Int>,
  edit buffer: Buffer,
) -> Bool {
  proved require decoder.suits(_symbols), _symbols.bytes.starts_with(prefixes)
  proved require @is_right(_symbols.format, buffer), @at < @trail.end
  proved require @filled <= buffer_size, prefixes.size == decoder.prefixes_size
  proved require is_window(@ahead, @trail.bytes, @at, checked_bits)
  proved require is_window(window, @trail.bytes, @at, width), width >= lookup_bits + checked_bits

  claim @is_right(_symbols.format, buffer) and @trail == old @trail
  claim if result { old @at < @at <= old @at + lookup_bits } else { @at == old @at }
  claim if result {
    is_window(@ahead, @trail.bytes, @at, checked_bits)
      and is_window(@ahead, @trail.bytes, @at, width - lookup_bits)
  }

  spec before = self
  high = Int(@ahead >> (64 - lookup_bits))
  index = decoder.indexes[high]
  (entry, length) = (decoder.entries[index], Int(decoder.lengths[high]))
  @ahead = window <<% length
  if not entry.surely_allows(@ahead) { return false }

  proof looked_up_code_is_next(decoder, _symbols, @trail.bytes, @at, before.ahead)
  proof windows.window_slides(window, @trail.bytes, @at, width, length, width - lookup_bits)
  proof windows.window_narrows(
    @ahead,
    @trail.bytes,
    @at + length,
    width - lookup_bits,
    checked_bits,
  )
  proof before.reads_code(_symbols, decoder.entries, buffer, index, @ahead, @trail.is_sure)
  spec done = @done(buffer) + _symbols.format.prefix(index)
  @copy_prefix(entry, prefixes, edit buffer)
  @at += length
  prove @done(buffer) == done
  true
}

inline fn Reader.copy_prefix(edit self, entry: Entry, prefixes: [u8], edit buffer: Buffer) {
  proved require entry.prefix_size <= block_size
  proved require @filled <= buffer_size, entry.prefix_at + block_size <= prefixes.size

  claim self == Reader { ..old self, filled: @filled } and @filled <= buffer.size
  claim old @filled <= @filled and entry.prefix_at + entry.prefix_size <= prefixes.size
  claim buffer[..@filled]
    == (old buffer)[..old @filled] + prefixes[entry.prefix_at..][..entry.prefix_size]

  from = Int(entry.prefix_at)
  buffer[@filled..@filled + block_size].copy_from(prefixes[from..from + block_size])
  @filled += entry.prefix_size
}

inline fn Entry.surely_allows(self, ahead: u64) -> Bool {
  u32(ahead >> (64 - checked_bits)) -% @low < @count
}

// Returns the symbol whose code these bits start with.
inline fn Decoder.find_code(self, symbols: Symbols, bits: u32) -> Int {
  proved require @suits(symbols)

  claim 0 <= result < symbols.all.size
    and symbols.all[result].bits <= bits
    and (result + 1 == symbols.all.size or bits < symbols.all[result + 1].bits)

  part = (Int(bits) * (@firsts.size - 1)) >> 32
  (first, last) = (Int(@firsts[part]), Int(@firsts[part + 1]))
  proof part_has_code(symbols, @firsts, part, bits)
  first + symbols.all[first + 1..last + 1].partition_point(later => later.bits <= bits)
}
