// Turns keys into bits and back, given the ranges and the lengths of their codes.
//
// An encoded key is the codes of its ranges, highest bit first, padded with zeros to a whole byte,
// and without any zero bytes at its end. The code that's all zeros belongs to no range. It stands
// for the end of the key, so padding sorts before anything that a longer key could have there.

import ./codes { Length }
import ./decoder { Decoder }
import ./encoder { Encoder }
import ./format { Format }
import ./plans { Plan }
import ./ranges
import ./streams
import ./symbols { Symbols }
import ./windows
import ./writer

pub type Coder { symbols: Symbols, encoder: Encoder, decoder: Decoder }
  claim @encoder.suits(@symbols) and @decoder.suits(@symbols)

// The first length is for the end of a key. Returns none unless each range has one too, and they're
// those of an alphabetic code.
pub fn Coder.new(starts: [List<u8>], lengths: [Length]) -> Coder? {
  proved require ranges.is_sound(starts)

  claim (result is not none) == (lengths.size == starts.size + 1 and codes.is_tree(lengths))
  claim if result is some(coder) { coder.format().plan == Plan { starts, lengths } }

  if lengths.size != starts.size + 1 { return none }
  symbols = try Symbols(starts, lengths)
  encoder = Encoder(starts, symbols)
  Coder { decoder: Decoder(symbols, encoder), symbols, encoder }
}

pub spec fn Coder.format(self) -> Format { @symbols.format }

pub fn Coder.range_count(self) -> Size { @symbols.all.size - 1 }

// Returns the plan that this was made from. The symbols have all of it, in far less memory.
pub fn Coder.plan(self) -> Plan {
  claim result == @format().plan

  Plan {
    starts: List.filled_by(@range_count(), range => copy @symbols.start(range + 1)),
    lengths: @symbols.all.map(symbol => symbol.length),
  }
}

pub fn Coder.encode_into(self, key: [u8], edit out: List<u8>) {
  claim writer.appends(old out, out, @format().bits(key))

  @encoder.encode_into(@symbols, key, edit out)
}

// Returns the key that has this encoding, if there is one.
pub simd fn Coder.decode(self, encoded: [u8]) -> List<u8>? {
  claim if result is some(key) { @format().encodes(key, encoded) }
  claim every key: [u8] {
    if @format().encodes(key, encoded) { result == key }
  }

  var key = List<u8>()
  is_sure = @decoder.decode_into(@symbols, encoded, edit key)
  if is_sure or @encodes(key, encoded) { key } else { none }
}

fn Coder.encodes(self, key: [u8], encoded: [u8]) -> Bool {
  claim result == @format().encodes(key, encoded)

  var expected = List<u8>()
  @encode_into(key, edit expected)
  bytes = windows.without_padding(encoded)
  spec bits = @format().bits(key)
  proof streams.padding_changes_nothing(encoded, bytes, bits)
  proof if streams.spells(bytes, 0, bits) { streams.spelling_is_unique(expected, bytes, bits) }
  expected == bytes
}

// Appends the prefixes that the bits stand for. Any bits stand for something.
pub simd fn Coder.decode_into(self, encoded: [u8], edit out: List<u8>) {
  claim out.starts_with(old out)
  claim every key: [u8] {
    if @format().encodes(key, encoded) { out == old out + key }
  }

  _ = @decoder.decode_into(@symbols, encoded, edit out)
}
